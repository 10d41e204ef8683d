import ../rules/drawn { Turns, draw_logged_season, draw_season }
import ../rules/fixtures { Sketch, journeys_of, logged, ride }
import ../rules/journey { minute }
import ../rules/model { plain_locks }
import ../rules/season { Season, analyze }
import ./berths { layout_of }

test "a bike is drawn at the one station where it's parked, or nowhere" (
  sketches: List<Sketch>,
  when: u8,
) {
  expect_each_bike_once(analyze(journeys_of(sketches)), Int(when % 45) * minute)
}

test "a bike is drawn at one station at most, in a long season with incomplete rows" (
  seed: Int,
  turns: Turns,
) {
  records = draw_season(seed, turns)
  season = analyze(records.journeys, records.fragments)
  for tenth in 0..10 { expect_each_bike_once(season, season.end * tenth / 10) }
}

test "a bike is drawn at one station at most, in a season with a log" (seed: Int, turns: Turns) {
  season = draw_logged_season(seed, turns).season()
  for tenth in 0..10 { expect_each_bike_once(season, season.end * tenth / 10) }
}

test "a bike that's locked as a rider comes is shown so, with no chance, and isn't passed over" (
  seed: Int,
  turns: Turns,
) {
  drawn = draw_logged_season(seed, turns)
  locks = plain_locks(drawn)
  for name, station in drawn.season().stations {
    for position, pickup in station.pickups.all {
      shown =
        slots_at(station, layout_of(station), pickup.at, position).filter_map(slot => slot.racked)
      chances = shown.filter_map(one => one.chance)
      expect chances.is_empty() or chances.sum().is_near(1.0, 1e-9)
      for one in shown {
        own = locks.get(one.bike) else panic("no such bike")
        if own.any(span => span.from.station == name and span.start < pickup.at < span.end) {
          expect one.is_locked and one.chance is none and one.fate == :standing
        }
      }
    }
  }
}

test "a bike with no dock keeps its place when it's locked, though an earlier one has come free" {
  journeys = [
    ride("A", "Mill", 0, "Pier", 5), ride("B", "Mill", 0, "Pier", 6),
    ride("A", "Pier", 10, "Mill", 60),
  ]
  season = analyze(journeys, [], [logged("B", :locked, 20), logged("B", :sound, 40)])
  pier = season.stations.get("Pier") else panic("Pier is a station")
  expect layout_of(pier).berths.map(berth => berth.stays.map(stay => stay.bike).join(""))
    == ["A", "BBB"]
}

fn expect_each_bike_once(season: Season, at: Int) {
  for name, bike in season.bikes {
    drawn = season.stations.values().flat_map(
      station => slots_at(station, layout_of(station), at, none)
        .filter(slot => slot.racked?.bike == name)
        .map(_ => station.name)
    )
    parked = bike.history.spans.filter(span => span.state == :parked and span.covers(at))
    expect drawn == parked.map(span => span.from.station) and drawn.size <= 1
  }
}

test "the chances that a rider is shown add up to one, if the choices are known" (
  sketches: List<Sketch>,
) {
  for _, station in analyze(journeys_of(sketches)).stations {
    for position, pickup in station.pickups.all {
      shown =
        slots_at(station, layout_of(station), pickup.at, position).filter_map(slot => slot.racked)
      expect shown.all(one => shown.count(other => other.bike == one.bike) == 1)
      chances = shown.filter_map(one => one.chance)
      if pickup.stay is some(stay) and station.stays[stay].start < pickup.at {
        expect chances.sum().is_near(1.0, 1e-9)
      } else {
        expect chances.is_empty()
      }
    }
  }
}

// Files that give only minutes have many rides like this.
test "a bike that's back in the same instant is drawn once" {
  season = analyze([
    ride("A", "Mill", 0, "Pier", 5), ride("A", "Pier", 9, "Pier", 9),
    ride("A", "Pier", 20, "Mill", 30),
  ])
  pier = season.stations.get("Pier") else panic("Pier is a station")
  drawn = slots_at(pier, layout_of(pier), 9 * minute, 0).filter_map(slot => slot.racked)
  expect drawn == [RackedBike { bike: "A", fate: :taken, chance: 1.0 }]
}
