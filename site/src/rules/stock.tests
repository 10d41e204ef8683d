import ./drawn { Drawn, Turns, draw_logged_season, draw_season }
import ./fixtures { Jotting, Sketch, entries_of, journeys_of, ride, shuttle, slowed, van }
import ./history { Span }
import ./journey { Journey, hour, minute }
import ./model { plain_locks }
import ./season { analyze }

fn stock_at_pier(journeys: List<Journey>) -> Stock {
  season = analyze(journeys + [ride("A", "Mill", 0, "Pier", 5), ride("B", "Mill", 0, "Pier", 5)])
  stocks_of(season, season.suspects(:balanced)).get("Pier") else panic("Pier is a station")
}

test "a station only looks stocked while its one good bike is out" {
  stock = stock_at_pier(shuttle("B", "Pier", 10, 20) + [van("A", "Pier", 395, "Shop", 500)])
  minutes = stock.hollows.map(hollow => (hollow.start / minute, hollow.end / minute))
  expect minutes.size == 20
  expect [minutes[0], minutes[1], minutes[19]] == [(10, 20), (30, 40), (390, 395)]
  expect stock.hollow_time() == 195 * minute
  expect stock.bikes_during(stock.hollows[0]) == ["A"]
}

test "a bike that isn't suspect is real stock" {
  expect stock_at_pier(shuttle("B", "Pier", 10, 19)).hollows.is_empty()
}

test "a log of van moves that runs on for months after the trips adds no hours" {
  trips = shuttle("B", "Pier", 10, 20) + [ride("B", "Pier", 500, "Mill", 510)]
  moves = [van("C", "Zoo", 86_400, "Mill", 86_410)]
  expect stock_at_pier(trips + moves).hollow_time() == stock_at_pier(trips).hollow_time()
}

test "the hours match those from looking at each minute" (sketches: List<Sketch>) {
  season = analyze(journeys_of(sketches))

  // So few rides seldom make a suspect, and so every spell is treated as one.
  expect_each_minute(
    journeys_of(sketches),
    season,
    season.bikes.values().flat_map(bike => bike.spells),
  )
}

test "the hours match those from looking at each minute, in a season with real suspects" (
  seed: Int,
  turns: Turns,
) {
  drawn = draw_season(seed, turns)
  season = analyze(drawn.journeys, drawn.fragments)
  expect_each_minute(drawn.journeys, season, season.suspects(:eager))
}

test "the hours match those from looking at each minute, in a season with a log" (
  seed: Int,
  turns: Turns,
) {
  drawn = draw_logged_season(seed, turns)
  season = drawn.season()
  expect_each_minute(drawn.journeys, season, season.suspects(:eager), locks: plain_locks(drawn))
}

test "the hours match those from looking at each minute, with a log that's full of ties" (
  sketches: List<Sketch>,
  jottings: List<Jotting>,
) {
  drawn = Drawn { journeys: journeys_of(sketches), entries: entries_of(jottings) }
  season = drawn.season()
  spells = season.bikes.values().flat_map(bike => bike.spells)
  expect_each_minute(drawn.journeys, season, spells, locks: plain_locks(drawn))
}

test "the hours all fall within the trips, however far the van log runs either way" (
  seed: Int,
  turns: Turns,
  days: u8,
) {
  journeys = draw_season(seed, turns).journeys
  beyond = (Int(days) + 1) * 1440
  early = journeys
    .filter(one => one.start == 0)
    .map(one => van(one.bike, "Shop", -beyond, "Mill", -beyond))
  season = analyze(journeys + early + [van("Z", "Shop", 10 * beyond, "Mill", 10 * beyond)])
  trips = journeys.filter(one => one.carrier == :rider)
  for _, stock in stocks_of(season, season.bikes.values().flat_map(bike => bike.spells)) {
    for hollow in stock.hollows {
      expect trips.any(trip => trip.start <= hollow.start)
        and trips.any(trip => hollow.end <= trip.end)
    }
  }
}

// Each step divides a day, so that some lulls are exactly a day long. The last makes most trips
// longer than that.
test "the hours match those from looking at each minute, in a town that falls silent" (
  sketches: List<Sketch>,
) {
  step = each(4 * hour, 12 * hour, 24 * hour)
  journeys = slowed(journeys_of(sketches), step)
  season = analyze(journeys)
  expect_each_minute(journeys, season, season.bikes.values().flat_map(bike => bike.spells), step)
}

test "the hours match those from looking at each minute, when real suspects meet silences" (
  seed: Int,
  turns: Turns,
) {
  step = each(12 * minute, 6 * hour)
  journeys = slowed(draw_season(seed, turns).journeys, step)
  season = analyze(journeys)
  expect_each_minute(journeys, season, season.suspects(:eager), step)
}

// Whether the trips say which bikes came and went at this moment.
fn is_covered(at: Int, trips: [Journey]) -> Bool {
  times = trips.flat_map(trip => [trip.start, trip.end])
  before = times.filter(time => time <= at).max() else return false
  after = times.filter(time => at < time).min() else return false
  after - before <= 86_400 and trips.any(trip => at < trip.start + 86_400)
}

// `step` is how long a minute has been made to last.
fn expect_each_minute(
  journeys: [Journey],
  season: Season,
  suspects: [Spell],
  step: Int = minute,
  locks: Map<Text, List<Span>> = Map(),
) {
  trips = journeys.filter(one => one.carrier == :rider)
  for name, stock in stocks_of(season, suspects) {
    // A stretch is never split in two, and names just the bikes that stood there during it.
    for i, hollow in stock.hollows {
      expect i == 0 or stock.hollows[i - 1].end < hollow.start
      expect stock.bikes_during(hollow) == standing_during(hollow, name, season, locks)
    }

    for at in 0..season.end + 50 * step by step {
      here = season.bikes.values().filter(
        bike => bike.history.spans.any(
          span => span.state == :parked and span.from.station == name and span.covers(at)
        ) and not (locks.get(bike.name)?.any(span => span.covers(at)) else false)
      )
      are_suspect = here.all(
        bike => suspects.any(
          spell => spell.bike == bike.name
            and spell.outcome != :sound
            and spell.start <= at < spell.end
        )
      )
      expected = if are_suspect and not here.is_empty() and is_covered(at, trips) { 1 } else { 0 }
      expect stock.hollows.count(hollow => hollow.start <= at < hollow.end) == expected
      expect (stock.levels.last_where(level => level.at <= at)?.standing else 0) == here.size
      expect (stock.levels.last_where(level => level.at <= at)?.locked else 0) == locks.count(
        (_, spans) => spans.any(span => span.from.station == name and span.covers(at))
      )
    }
  }
}

fn standing_during(
  hollow: Hollow,
  station: Str,
  season: Season,
  locks: Map<Text, List<Span>>,
) -> List<Text> {
  bikes = season.bikes.values().filter(bike => {
    stays =
      bike.history.spans.filter(span => span.state == :parked and span.from.station == station)
    time_during(hollow, stays) > time_during(
      hollow,
      (locks.get(bike.name) else List<Span>()).filter(span => span.from.station == station),
    )
  })

  bikes.map(bike => bike.name).sorted()
}

fn time_during(hollow: Hollow, spans: [Span]) -> Int {
  spans.sum(span => max(min(span.end, hollow.end) - max(span.start, hollow.start), 0))
}
