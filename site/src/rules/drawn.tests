// Seasons that are drawn at random for tests. Unlike a list of sketches, one of these follows its
// bikes from place to place, so most waits are stays, and spells run long enough to make suspects.
import random { Rng }
import ./bike { Outcome }
import ./entry { Entry, Event }
import ./fixtures { logged, place, ride, van }
import ./history { Doubt }
import ./journey { Fragment, Journey, minute }
import ./season { Season, analyze }

pub data Drawn {
  journeys: List<Journey> = [],
  fragments: List<Fragment> = [],
  entries: List<Entry> = [],
}

pub fn Drawn.season(self) -> Season { analyze(@journeys, @fragments, @entries) }

pub type Turns = Int where 0 <= it <= 40

const bikes = ["A", "B", "C", "D"]
const stations = ["Pier", "Pier", "Pier", "Pier/1", "Pier/2", "Pier/3", "Mill", "Mill/1"]

// Sightings are drawn apart from these, so that they don't crowd out the locks and checks.
const events = [Event.mended, :sound, :unlocked, :locked, :absent]
const nudges = [0, 0, 0, 0, -1, 1, 1, 30, 500]

table Turn        | weight: F64 {
  proper_ride     | 2.0
  run_of_rides    | 2.0
  run_of_returns  | 1.5
  van_move        | 1.0
  van_to_depot    | 0.7
  unlogged_move   | 0.5
  incomplete_row  | 0.7
  repeated_row    | 0.3
  overlapping_row | 0.5
  quiet_hours     | 0.5
}

// `now` is in minutes, and `places` says where each of the bikes is.
data Play { rng: Rng, places: List<Text>, now: Int = 0, drawn: Drawn = Drawn {} }

pub fn draw_season(seed: Int, turns: Turns) -> Drawn {
  var play = Play { rng: random.new(seed), places: bikes.map(_ => "Mill") }
  for bike in 0..bikes.size { play.ride_to(bike, play.any_station(), 5) }
  for _ in 0..turns {
    turn = play.rng.weighted(Turn.all.map(one => one.weight)) else panic("turns have weights")
    play.take_turn(Turn.all[turn], play.rng.below(bikes.size))
  }

  play.rng.shuffle(edit play.drawn.journeys)
  play.drawn
}

// The same season, with a log. Most entries are in the instant that some journey starts or ends, or
// a minute from it, and a few are before the season or after it.
pub fn draw_logged_season(seed: Int, turns: Turns) -> Drawn {
  var drawn = draw_season(seed, turns), rng = random.new(~seed)
  times = drawn.journeys.flat_map(one => [one.start / minute, one.end / minute])
  for _ in 0..rng.below(turns + 1) {
    nudge = nudges[rng.below(nudges.size)]
    at = times[rng.below(times.size)] + nudge
    station = place(stations[rng.below(stations.size)]).station
    for _ in 0..=rng.below(4) / 3 {
      event = events[rng.below(events.size)]
      drawn.entries.push(logged(bikes[rng.below(bikes.size)], event, at, station))
    }
  }

  // The crew may go round once the season is over.
  for bike in bikes {
    event = events[rng.below(events.size)]
    if rng.chance(0.3) { drawn.entries.push(logged(bike, event, 100_000, "Pier")) }
  }

  for _ in 0..if rng.chance(0.3) { 0 } else { rng.below(turns + 1) } {
    at = times[rng.below(times.size)] + nudges[rng.below(nudges.size)]
    station = ["Pier", "Pier", "Pier", "Mill", "Mill", "Shop"][rng.below(6)]
    bike = bikes[rng.below(bikes.size)]
    if rng.chance(0.3) {
      drawn.entries.push(logged(bike, :absent, at - rng.below(3), "Pier"))
    }

    drawn.entries.push(logged(bike, :seen, at, station))
  }

  drawn
}

fn Play.take_turn(edit self, turn: Turn, bike: Int) {
  here = @places[bike]

  // Riders never come to the depot, or it would stop being one.
  if here == "Shop" and turn != :unlogged_move {
    @van_to(bike, @any_station())
    return
  }

  match turn {
    :proper_ride => @ride_to(bike, @any_station(), @rng.below(8))
    :run_of_rides => for _ in 0..@rng.below(25) { @ride_to(bike, here, 4) }
    :run_of_returns => for _ in 0..=@rng.below(4) { @ride_to(bike, here, @rng.below(4)) }
    :van_move => @van_to(bike, @any_station())
    :van_to_depot => @van_to(bike, "Shop")
    :unlogged_move => @places[bike] = if @rng.chance(0.3) { "Shop" } else { @any_station() }
    :incomplete_row => @drawn.fragments.push(Fragment { bike: bikes[bike], at: @now * minute })
    :repeated_row => @drawn.journeys.push(@drawn.journeys[@rng.below(@drawn.journeys.size)])
    :overlapping_row => {
      @drawn.journeys.push(van(bikes[bike], here, @now + 1, @any_station(), @now + 3))
      @van_to(bike, @any_station())
    }
    :quiet_hours => @now += 120
  }
}

fn Play.any_station(edit self) -> Text { stations[@rng.below(stations.size)] }

fn Play.ride_to(edit self, bike: Int, to: Text, minutes: Int) {
  @record(bike, to, ride(bikes[bike], @places[bike], @now, to, @now + minutes))
}

fn Play.van_to(edit self, bike: Int, to: Text) {
  @record(bike, to, van(bikes[bike], @places[bike], @now, to, @now + 2))
}

// The next journey often starts in the instant that this one ends.
fn Play.record(edit self, bike: Int, to: Text, journey: Journey) {
  @drawn.journeys.push(journey)
  @places[bike] = to
  @now = journey.end / minute + @rng.below(3)
}

// The tests that use these seasons would pass on empty ones too.
test "most drawn seasons have a suspect, and between them have every outcome and kind of gap" {
  seasons = List.filled_by(100, seed => draw_season(seed, 30).season())
  with_logs = List.filled_by(100, seed => draw_logged_season(seed, 30).season())

  expect seasons.count(season => not season.suspects(:balanced).is_empty()) > 50
  expect seasons.count(season => not season.suspects(:cautious).is_empty()) >= 5
  for outcome in Outcome.all {
    among = if outcome is :locked | :mended | :sound { with_logs } else { seasons }
    expect among.count(season => season.suspects(:eager).any(one => one.outcome == outcome)) >= 5
  }

  for doubt in Doubt.all {
    expect with_logs.count(season => has_gap_that_a_sighting_ends(season, doubt)) >= 5
    among = if doubt == :absent { with_logs } else { seasons }
    expect among.count(season => season.gaps().any(gap => gap.span.state == :gap(doubt))) >= 5
  }
}

fn has_gap_that_a_sighting_ends(season: Season, doubt: Doubt) -> Bool {
  season.bikes.any((_, bike) => {
    spans = bike.history.spans
    spans.any(
      gap => gap.state == :gap(doubt)
        and spans.any(
          stay => stay.state == :parked and stay.start == gap.end and stay.start < stay.end
        )
    )
  })
}
