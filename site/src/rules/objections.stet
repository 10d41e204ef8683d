// What the records say against a stay that only the crew's sighting begins. `rebuild` has already
// held these against every other stay.
import ./dock_log { DockDiary, dock_logs }
import ./fleet { Fleet }
import ./history { Span }
import ./journey { Fragment, Journey, Place }

pub type Objections {
  // For each bike, the first and last moments that each of its left-out records has it away.
  left_out: Map<Text, List<(Int, Int)>>,
  // For each bike, the moment that each of its incomplete rows has it away.
  incomplete: Map<Text, List<Int>>,
  docks: Map<Place, DockDiary>,
}

// They're gathered only for these bikes.
pub fn Objections.new(fleet: Fleet, fragments: [Fragment], bikes: Set<Text>) -> Objections {
  claim every clash in fleet.clashes {
    every moment in clash.journey.start..=clash.journey.end - 60 {
      if bikes.has(clash.journey.bike) { result.is_away(clash.journey.bike, moment) }
    }
  }

  claim every one in fragments {
    if bikes.has(one.bike) { result.is_away(one.bike, fleet.time_away(one)) }
  }

  claim every one in fragments {
    every since: Int {
      if bikes.has(one.bike) and since <= one.at { result.sets_off(one.bike, since, none) }
    }
  }

  var left_out = Map<Text, List<(Int, Int)>>()
  for index, clash in fleet.clashes {
    invariant every one in fleet.clashes[..index] {
      Journey { bike, start, end, .. } = one.journey
      if bikes.has(bike) {
        left_out.get(bike) is some(own)
          and any away in own { away.0 == start and away.1 == end - 60 }
      }
    }

    if not bikes.has(clash.journey.bike) { continue }
    left_out.get_or_insert(clash.journey.bike, []).push(clash.time_away())
  }

  var incomplete = Map<Text, List<Int>>()
  for index, fragment in fragments {
    invariant every one in fragments[..index] {
      if bikes.has(one.bike) {
        incomplete.get(one.bike) is some(own) and own.has(fleet.time_away(one))
      }
    }

    if not bikes.has(fragment.bike) { continue }
    incomplete.get_or_insert(fragment.bike, []).push(fleet.time_away(fragment))
  }

  Objections { left_out, incomplete, docks: docks_in_question(fleet, bikes) }
}

// A sighting gives no dock, so the only ones in question are those that end these bikes' gaps.
fn docks_in_question(fleet: Fleet, bikes: Set<Text>) -> Map<Place, DockDiary> {
  var docks = Set<Place>()
  for bike, history in fleet.histories {
    if not bikes.has(bike) { continue }
    for span in history.spans {
      if span.state is :gap(_) and span.to.dock is not none { docks.add(span.to) }
    }
  }

  var diaries = Map<Place, DockDiary>()
  if docks.size == 0 { return diaries }
  for dock, log in dock_logs(fleet.histories, place => docks.has(place)) {
    diaries[dock] = DockDiary(log)
  }

  diaries
}

// Whether a record that was left out has the bike away for any of a stay.
pub fn Objections.disputes(self, bike: Str, stay: Span) -> Bool {
  own = @left_out.get(bike) else return false
  own.any(((first, last)) => max(stay.start, first) <= min(stay.end - 1, last))
}

// Whether an incomplete row has the bike away at `since`, or later but before any `until`. It takes
// the sightings' own times, and not a stay's, since such a row counts even after the season's end.
pub fn Objections.sets_off(self, bike: Str, since: Int, until: Int?) -> Bool {
  own = @incomplete.get(bike) else return false
  own.any(at => since <= at and not (until is some(end) and end <= at))
}

pub fn Objections.is_dock_taken(self, bike: Str, stay: Span) -> Bool {
  diary = @docks.get(stay.place()) else return false
  diary.is_taken_during(stay, bike)
}

pub spec fn Objections.is_away(self, bike: Str, moment: Int) -> Bool {
  (@left_out.get(bike) is some(records) and any away in records { away.0 <= moment <= away.1 })
    or (@incomplete.get(bike) is some(rows) and rows.has(moment))
}
