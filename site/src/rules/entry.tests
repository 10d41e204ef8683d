// The numbered cases are those of the ticket for the crew's log.
import random
import ./drawn { Drawn, Turns, draw_logged_season }
import ./evidence { Strictness }
import ./fixtures { logged, ride, shuttle }
import ./journey { Journey, minute }
import ./season { Season, analyze }
import ./stock { stocks_of }

// A stands at Pier from minute 5, and loses to B 25 times, until minute 500.
fn base(entries: [Entry], more: [Journey] = []) -> Season {
  analyze([ride("A", "Mill", 0, "Pier", 5)] + shuttle("B", "Pier", 10, 25) + more, [], entries)
}

// A bike's passes, and the points of its worst spell.
fn tally(season: Season, name: Str) -> (Int, Int) {
  bike = season.bikes.get(name) else panic("no such bike")
  (bike.passes(), bike.worst_spell()?.evidence.points() else 0)
}

// The suspects, and the minutes that only looked stocked.
fn verdict(season: Season, strictness: Strictness = :balanced) -> (Text, Int) {
  suspects = season.suspects(strictness)
  hollow_time = stocks_of(season, suspects).values().sum(stock => stock.hollow_time())
  (suspects.map(spell => "{spell.bike} {spell.outcome.label}").join(", "), hollow_time / minute)
}

fn gaps(season: Season) -> List<Text> {
  season.gaps().map(gap => {
    :gap(doubt) = gap.span.state else panic("a Gap holds a gap")
    "{gap.bike} {gap.span.start / minute} {gap.span.end / minute} {doubt.name}"
  })
}

expect tally(base([]), "A") == (25, 24) and verdict(base([])) == ("A Still out", 255)

test "case 5: a bike that the crew didn't find was in a gap for that whole stay" {
  season = base([logged("A", :absent, each(5, 200, 500, 540), "Pier")])
  expect gaps(season) == ["A 5 500 absent"]
  expect tally(season, "A") == (0, 0) and verdict(season) == ("", 0)
}

test "case 5: nothing changes if it wasn't standing there at the time" {
  (at, station) = each((540, "Mill"), (3, "Pier"), (3, "Mill"), (-10, "Mill"))
  season = base([logged("A", :absent, at, station)])
  expect gaps(season).is_empty()
  expect tally(season, "A") == (25, 24) and verdict(season) == ("A Still out", 255)
}

test "a bike isn't standing as its ride starts, but is as it ends, even at the season's end" {
  expect gaps(base([logged("B", :absent, 30, "Pier")])).is_empty()
  expect gaps(base([logged("B", :absent, 40, "Pier")])) == ["B 40 50 absent"]
  expect gaps(base([logged("B", :absent, 540, "Pier")])) == ["B 500 500 absent"]
}

test "a wait that's already a gap keeps its reason" {
  season = base([logged("A", :absent, 200, "Pier")], [ride("A", "Zoo", 400, "Mill", 410)])
  expect gaps(season) == ["A 5 400 moved"]
}

test "an entry for a bike with no journey is set aside, and none makes a station or a depot" {
  (stray, late) = (logged("Z", :locked, 180, "Zoo"), logged("A", :absent, 9000, "Shop"))
  season = base([late, stray])
  expect season.strays == [stray] and season.entries == [late]
  expect season.bikes.keys() == ["A", "B"] and season.stations.keys() == ["Mill", "Pier"]
  expect season.end == 500 * minute and season.depots.size == 0
}

test "the order of a log's rows changes nothing" (seed: Int, turns: Turns) {
  drawn = draw_logged_season(seed, turns)
  var rng = random.new(seed), entries = copy drawn.entries
  rng.shuffle(edit entries)
  expect Drawn { ..drawn, entries }.season() == drawn.season()
}
