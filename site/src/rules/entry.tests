import random
import ./drawn { Drawn, Turns, draw_logged_season }
import ./fixtures { logged, pier_trips, place, ride, van }
import ./journey { Journey, minute }
import ./readings { tally, verdict }
import ./season { Season, analyze }
import ./strays { Stray }

fn base(entries: [Entry], more: [Journey] = []) -> Season {
  analyze(pier_trips() + more, [], entries)
}

fn gaps(season: Season) -> List<Text> {
  season.gaps().map(gap => {
    :gap(doubt) = gap.span.state else panic("a Gap holds a gap")
    "{gap.bike} {gap.span.start / minute} {gap.span.end / minute} {doubt.name}"
  })
}

expect tally(base([]), "A") == (25, 24) and verdict(base([])) == ("A Still out", 255)

test "a bike isn't passed over while it's locked, or in the instant of either entry" {
  (from, until, minutes) = each((120, 240, 195), (130, 230, 205))
  season = base([logged("A", :locked, from), logged("A", :unlocked, until)])
  expect tally(season, "A") == (19, 18) and verdict(season) == ("", 0)
  expect verdict(season, :eager) == ("A Still out", minutes)
}

test "a locked bike isn't one of the choices, and isn't stock" {
  second = [ride("C", "Mill", 0, "Pier", 5)]
  expect tally(base([], second), each("A", "C")) == (25, 14) and verdict(base([], second)).0 == ""
  season = base([logged("C", :locked, 5)], second)
  expect tally(season, "C") == (0, 0) and tally(season, "A") == (25, 24)
  expect verdict(season) == ("A Still out", 255)
}

test "a suspect that's locked at the end isn't still out" {
  log = [logged("A", :locked, 420)]
  expect tally(base(log), "A") == (21, 20) and verdict(base(log)) == ("A Locked", 215)
  expect verdict(base(log, [van("A", "Pier", 540, "Shop", 570)])) == ("A Collected", 215)
}

fn times(season: Season) -> List<(Int, Int, Int, Int)> {
  season.suspects(:balanced).map(
    spell => (
      spell.start / minute,
      spell.end / minute,
      spell.evidence.passes,
      spell.evidence.points(),
    )
  )
}

test "a suspect that's checked stays listed, and counts in the hours unless it was sound" {
  (mended, sound) = (logged("A", :mended, 420), logged("A", :sound, 420))
  (log, expected): (List<Entry>, (Text, Int)) = each(
    ([mended], ("A Mended", 215)),
    ([sound], ("A Found sound", 0)),
    ([mended, sound], ("A Mended", 215)),
    ([sound, mended], ("A Mended", 215)),
  )
  season = base(log)
  expect verdict(season) == expected and times(season) == [(5, 420, 21, 20)]
  expect tally(season, "A") == (25, 20) and gaps(season).is_empty()
}

test "points start over at a check, which also ends a lock" {
  season = base([logged("A", :locked, 20), logged("A", each(Event.mended, :sound), 60)])
  expect times(season) == [(60, 500, 22, 22)] and verdict(season) == ("A Still out", 220)
}

test "a check in a gap ends the spell at its own time, and leaves the gap whole" {
  moves = [van("A", "Pier", 420, "Zoo", 430), ride("A", "Mill", 480, "Zoo", 490)]
  season = base([logged("A", :mended, 450)], moves)
  expect verdict(season) == ("A Mended", 215) and times(season) == [(5, 450, 21, 20)]
  expect gaps(season) == ["A 430 480 moved"]
}

test "a bike that's checked in a van is listed where the van leaves it" {
  season = base([logged("A", :mended, each(420, 425))], [van("A", "Pier", 420, "Mill/4", 430)])
  expect times(season) == [(5, 430, 21, 20)]
  expect season.suspects(:balanced)[0].last_place() == place("Mill/4")
}

test "a check that's made as a proper ride starts comes too late to end the spell" {
  season = base([logged("A", :sound, 420)], [ride("A", "Pier", 420, "Mill", 430)])
  expect verdict(season).0 == "A Ridden again"
}

test "a bike that the crew didn't find was in a gap for that whole stay" {
  season = base([logged("A", :absent, each(5, 200, 500, 540), "Pier")])
  expect gaps(season) == ["A 5 500 absent"]
  expect tally(season, "A") == (0, 0) and verdict(season) == ("", 0)
}

test "an absent changes nothing if the bike wasn't standing there at the time" {
  (at, station) = each((540, "Mill"), (3, "Pier"), (3, "Mill"), (-10, "Mill"))
  season = base([logged("A", :absent, at, station)])
  expect gaps(season).is_empty()
  expect tally(season, "A") == (25, 24) and verdict(season) == ("A Still out", 255)
}

test "a lock begins as the journey ends, and a ride on a locked bike is worth no points" {
  season = base([logged("B", :locked, each(10, 15, 20))])
  locks = season.bikes.get("B")?.course.spans.filter(span => span.state == :locked) else []
  expect locks.map(span => (span.start / minute, span.end / minute)) == [(20, 30)]
  expect tally(season, "A") == (25, 23) and verdict(season) == ("A Still out", 265)
}

test "leaving a depot frees a bike, and a van move between stations doesn't" {
  (place, expected) = each(("Shop", (19, 19)), ("Mill", (0, 0)))
  moves = [van("A", "Pier", 60, place, 80), van("A", place, 100, "Pier", 120)]
  expect tally(base([logged("A", :locked, 5)], moves), "A") == expected
}

test "leaving a depot with no record frees a bike, unless it was locked during that gap" {
  (at, expected) = each((5, (19, 19)), (70, (19, 19)), (90, (0, 0)))
  moves = [van("A", "Pier", 6, "Shop", 80), van("A", "Mill", 100, "Pier", 120)]
  expect tally(base([logged("A", :locked, at)], moves), "A") == expected
}

test "a lock from before a bike's first record lasts through a van move, but not a trip" {
  log = [logged("A", :locked, -60), logged("C", :locked, -60)]
  season = base(log, [van("C", "Mill", 0, "Pier", 5)])
  expect tally(season, "A") == (25, 24) and tally(season, "C") == (0, 0)
}

test "a bike is a choice in the instant that it's locked, and not in the one that it's freed" {
  second = [ride("C", "Mill", 0, "Pier", 5)]

  // One of A's 24 points is only 0.58 if C is a choice for that rider.
  expect tally(base([logged("C", :locked, 30)], second), "A") == (25, 23)
  expect tally(base([logged("C", :locked, 5), logged("C", :unlocked, 490)], second), "A")
    == (25, 24)
}

test "locking a locked bike, or unlocking a free one, changes nothing, even as a rider comes" {
  expect base([logged("A", :unlocked, 130)]).bikes == base([]).bikes
  lock = logged("A", :locked, 420)
  expect base([lock, logged("A", :locked, 430)]).bikes == base([lock]).bikes
}

test "entries go by their own times, even after the end, and at one time a lock is last" {
  expect verdict(base([logged("A", :unlocked, 700), logged("A", :locked, 600)])).0 == "A Still out"
  expect verdict(base([logged("A", :locked, 700), logged("A", :unlocked, each(600, 700))]))
    == ("A Locked", 255)
}

test "a locked bike can be absent too" {
  expect gaps(base([logged("A", :locked, 420), logged("A", :absent, 450, "Pier")]))
    == ["A 5 500 absent"]
}

test "a bike isn't standing as its ride starts, but is as it ends, even at the season's end" {
  expect gaps(base([logged("B", :absent, 30, "Pier")])).is_empty()
  expect gaps(base([logged("B", :absent, 40, "Pier")])) == ["B 40 50 absent"]
  expect gaps(base([logged("B", :absent, 540, "Pier")])) == ["B 500 500 absent"]
}

test "a wait that's already a gap keeps its reason" {
  season = base([logged("A", :absent, 200, "Pier")], [ride("A", "Zoo", 400, "Mill", 410)])
  expect gaps(season) == ["A 5 400 moved"]
}

test "an entry for a bike with no journey is set aside, and none makes a station or a depot" {
  (stray, late) = (logged("Z", :locked, 180, "Zoo"), logged("A", :absent, 9000, "Shop"))
  season = base([late, stray])
  expect season.strays == [Stray { entry: stray, flaw: :unknown_bike }] and season.entries == [late]
  expect season.bikes.keys() == ["A", "B"] and season.stations.keys() == ["Mill", "Pier"]
  expect season.end == 500 * minute and season.depots.size == 0
}

test "the order of a log's rows changes nothing" (seed: Int, turns: Turns) {
  drawn = draw_logged_season(seed, turns)
  var rng = random.new(seed), entries = copy drawn.entries
  rng.shuffle(edit entries)
  expect Drawn { ..drawn, entries }.season() == drawn.season()
}

test "no entry but absent or seen changes where a bike was, or any gap" (seed: Int, turns: Turns) {
  drawn = draw_logged_season(seed, turns)
  season = Drawn {
    ..drawn,
    entries: drawn.entries.filter(one => one.event is not :absent | :seen),
  }.season()

  unlogged = Drawn { ..drawn, entries: [] }.season()
  expect season.bikes.map((_, bike) => bike.history)
    == unlogged.bikes.map((_, bike) => bike.history)
  expect season.gaps() == unlogged.gaps()
}

test "locks and checks change no history, even in a log that has absent and seen too" (
  seed: Int,
  turns: Turns,
) {
  drawn = draw_logged_season(seed, turns)
  fewer = Drawn { ..drawn, entries: drawn.entries.filter(one => one.event is :absent | :seen) }
  expect drawn.season().bikes.map((_, bike) => bike.history)
    == fewer.season().bikes.map((_, bike) => bike.history)
}

test "a bike's entries change no other bike's history" (seed: Int, turns: Turns) {
  drawn = draw_logged_season(seed, turns)
  alone = Drawn { ..drawn, entries: drawn.entries.filter(one => one.bike == "A") }
  expect drawn.season().bikes.get("A")?.history == alone.season().bikes.get("A")?.history
}

test "no entry changes the season's length, its silences, its stations or its depots" (
  seed: Int,
  turns: Turns,
) {
  drawn = draw_logged_season(seed, turns)
  later = ride("Z", "Mill", 5000, "Pier", 5010)
  entries = drawn.entries + [logged("Z", :mended, 3000, "Zoo"), logged("Z", :locked, 9000)]
  (one, other) = (analyze(drawn.journeys + [later], [], entries), analyze(drawn.journeys + [later]))
  expect (one.start, one.end, one.silences) == (other.start, other.end, other.silences)
  expect one.stations.keys().sorted() == other.stations.keys().sorted()
    and one.depots == other.depots
}
