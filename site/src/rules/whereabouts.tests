import ./entry { Event }
import ./fixtures { logged, pier_trips, ride, van }
import ./journey { Journey, minute }
import ./readings { tally, verdict }
import ./season { Season, analyze }

// A rides to `left_at` by minute 5. B comes and goes at Pier 25 times, until minute 500.
fn base(
  entries: [Entry],
  more: [Journey] = [],
  left_at: Str = "Lido",
  away_at: [Int] = [],
) -> Season {
  analyze(
    pier_trips(left_at) + more,
    away_at.map(at => Fragment { bike: "A", at: at * minute }),
    entries,
  )
}

fn seen(at: Int, station: Str = "Pier") -> Entry { logged("A", :seen, at, "{station}") }

fn absent(at: Int, station: Str = "Lido") -> Entry { logged("A", :absent, at, "{station}") }

// Each of A's waits, from the minute that it begins, as a place or as the reason for a gap.
fn waits(season: Season) -> Text {
  spans = season.bikes.get("A")?.history.spans else panic("A is a bike")
  spans
    .filter(span => span.state is not :moving(_))
    .map(span => {
      if span.state is :gap(doubt) { return "{span.start / minute} {doubt.name}" }
      dock = span.dock().map(name => "/{name}") else ""
      "{span.start / minute} {span.from.station}{dock}"
    })
    .join(", ")
}

test "a bike that's seen stands there, and isn't passed over in that instant" {
  (missed_at, at, passes) = each((30, 60, 22), (30, 70, 21), (60, 60, 22))
  log = [absent(missed_at), seen(at)]
  season = base(each(log, log.reversed()))
  expect waits(season) == "5 absent, {at} Pier" and season.gaps().size == 1
  expect tally(season, "A") == (passes, passes) and verdict(season) == ("A Still out", 220)
  expect season.bikes.values().sum(bike => bike.rides()) == 26
}

test "a sighting ends the gap before an unexplained move" {
  more = [ride("A", "Pier", 540, "Mill", 550)]
  expect waits(base([], more)) == "5 moved, 550 Mill" and tally(base([], more), "A") == (0, 0)
  season = base([seen(60)], more)
  expect waits(season) == "5 moved, 60 Pier, 550 Mill" and season.gaps().size == 1
  expect tally(season, "A") == (22, 22) and verdict(season) == ("A Ridden again", 210)
}

test "a bike that's seen keeps its lock" {
  season = base([absent(30), seen(60), logged("A", :locked, 20), logged("A", :unlocked, 180)])
  expect tally(season, "A") == (16, 16) and verdict(season) == ("", 0)
}

test "a bike that's seen where it stood goes on standing, and can be missed only since then" {
  season = base([seen(420)], left_at: "Pier")
  expect tally(season, "A") == (25, 24) and verdict(season) == ("A Still out", 255)
  expect season.gaps().is_empty()
  missed = base([seen(420), absent(480, "Pier")], left_at: "Pier")
  expect waits(missed) == "5 Pier, 420 absent" and missed.gaps().size == 1
  expect tally(missed, "A") == (21, 20) and verdict(missed) == ("A Missing", 215)
}

test "a sighting after the season's end takes effect at its end" {
  season = base([absent(30), seen(6300)])
  expect waits(season) == "5 absent, 500 Pier" and tally(season, "A") == (0, 0)
  expect season.end == 500 * minute and season.silences.all.is_empty()
}

test "entries after the end go by their own times, and at one time absent is first" {
  expect waits(base([seen(700), absent(800, "Pier")], left_at: "Pier")) == "5 Pier, 500 absent"
  at = each(700, 800)
  expect waits(base([seen(800), absent(at, "Pier")], left_at: "Pier")) == "5 absent, 500 Pier"
}

test "a ride in the instant of a sighting doesn't pass over a bike that was already there" {
  expect tally(base([seen(430)], left_at: "Pier"), "A") == (24, 23)
}

test "a bike that's seen keeps its points across the gap" {
  log = [seen(200), absent(220, "Pier"), seen(240)]
  expect tally(base(log, left_at: "Pier"), "A") == (23, 22)
}

test "a bike that's seen keeps its dock only if it was standing there" {
  expect waits(base([seen(60)], left_at: "Pier/1")) == "5 Pier/1, 60 Pier/1"
  expect waits(base([absent(30, "Pier"), seen(60)], left_at: "Pier/1")) == "5 absent, 60 Pier"
  expect waits(base([seen(60)], left_at: "Lido/1")) == "5 moved, 60 Pier"
}

test "a stay is a gap back to the last sighting, if the bike next leaves from elsewhere" {
  more = [ride("A", "Lido", 540, "Mill", 550)]
  expect waits(base([seen(60)], more)) == "5 moved, 60 moved, 550 Mill"
  expect waits(base([seen(60), seen(200)], more)) == "5 moved, 60 Pier, 200 moved, 550 Mill"
}

test "a wait that the records make a gap stays one until the first sighting" {
  more = [ride("A", "Pier/2", 540, "Mill", 550)]
  expect waits(base([seen(60)], more, left_at: "Pier/1")) == "5 moved, 60 Pier/2, 550 Mill"
}

test "a seen bike takes the dock that it leaves from, unless another has that, and displaces nobody" {
  (other, expected): (List<Journey>, Text) = each(
    ([ride("C", "Mill", 0, "Pier/2", 9), ride("C", "Pier/2", 60, "Mill", 70)], "60 Pier/2"),
    ([ride("C", "Mill", 500, "Pier/2", 540)], "60 Pier/2"),
    ([ride("C", "Mill", 0, "Pier/2", 9), ride("C", "Pier", 61, "Mill", 70)], "60 displaced"),
    ([ride("C", "Mill", 0, "Pier/2", 90), ride("C", "Mill", 95, "Mill", 99)], "60 displaced"),
    ([ride("C", "Zoo", 0, "Mill", 9), ride("C", "Pier/2", 540, "Mill", 550)], "60 displaced"),
  )
  more = other + [ride("A", "Pier/2", 540, "Mill", 550)]
  season = base([seen(60)], more)
  expect waits(season) == "5 moved, {expected}, 550 Mill"
  expect season.bikes.get("C")?.history == base([], more).bikes.get("C")?.history
}

test "two bikes that are seen aren't both put in the dock that they leave from in turn" {
  more = [
    ride("A", "Pier/2", 540, "Mill", 550), ride("C", "Mill", 0, "Lido", 9),
    ride("C", "Pier/2", 300, "Mill", 310),
  ]
  log = [logged("C", :seen, 50, "Pier"), seen(60), seen(200)]
  expect waits(base(log, more)) == "5 moved, 60 Pier, 200 displaced, 550 Mill"
  expect waits(base(log + [seen(400)], more)) == "5 moved, 60 Pier, 200 Pier, 400 Pier/2, 550 Mill"
}

test "a bike whose dock another took can be seen, with no dock" {
  more = [ride("C", "Mill", 0, "Pier/1", 30)]
  expect waits(base([seen(60)], more, left_at: "Pier/1")) == "5 displaced, 60 Pier"
}

test "a sighting undoes an incomplete row only if it comes after it" {
  expect waits(base([seen(60)], away_at: [each(2, 30)])) == "5 unreadable, 60 Pier"
  expect waits(base([seen(60)], away_at: [each(60, 90)])) == "5 unreadable, 60 unreadable"
  expect waits(base([seen(5)], away_at: [2])) == "5 unreadable, 5 unreadable"
  expect waits(base([seen(60), seen(80), seen(99, "Mill")], away_at: [90]))
    == "5 unreadable, 60 Pier, 80 unreadable, 99 Mill"
}

test "a sighting undoes a record that was left out only if it comes after it" {
  more = [ride("A", "Mill", 3, "Zoo", 100)]
  expect waits(base([seen(100)], more)) == "5 disputed, 100 Pier"
  expect waits(base([seen(60)], more)) == "5 disputed, 60 disputed"
}

test "an incomplete row at the season's end or after it makes a gap of the last stay" {
  season = base([], left_at: "Pier", away_at: [each(499, 500, 501, 600)])
  expect waits(season) == "5 unreadable" and season.gaps().size == 1
  expect tally(season, "A") == (0, 0) and verdict(season) == ("", 0)
  expect season.end == 500 * minute
}

test "an incomplete row makes a gap of a last stay that began just as the season ended" {
  tries = List.filled_by(4, i => ride("A", "Lido", 569 + 10 * i, "Lido", 571 + 10 * i))
  expect verdict(base([], tries)).0 == "A Still out"
  expect verdict(base([], tries, away_at: [each(600, 601, 700)])).0 == "A Missing"
}

test "after the season's end, a sighting undoes an incomplete row only if it comes after it" {
  expect waits(base([seen(60)], away_at: [600])) == "5 unreadable, 60 unreadable"
  expect waits(base([seen(each(550, 600))], away_at: [600])) == "5 unreadable, 500 unreadable"
  expect waits(base([seen(601)], away_at: [600])) == "5 unreadable, 500 Pier"
  expect waits(base([seen(60), seen(550)], away_at: [600]))
    == "5 unreadable, 60 Pier, 500 unreadable"
  expect waits(base([seen(60), seen(650)], away_at: [600]))
    == "5 unreadable, 60 unreadable, 500 Pier"
}

test "a repeated sighting changes nothing, nor does one on the way to that station" {
  expect base([seen(60), seen(60)]).bikes == base([seen(60)]).bikes
  expect base([seen(each(0, 2, 5), "Lido")]).bikes == base([]).bikes
}

test "a bike that's seen to have left a depot is freed, unless it was locked since" {
  (at, expected) = each((10, (22, 22)), (40, (0, 0)))
  season = base([logged("A", :locked, at), seen(60)], [van("A", "Lido", 20, "Shop", 30)])
  expect tally(season, "A") == expected
}
