// What the records say against a stay that only the crew's sighting begins. `rebuild` has already
// held these against every other stay.
import ./dock_log { DockLog, dock_logs }
import ./fleet { Clash, Fleet }
import ./history { Doubt, Span }
import ./journey { Fragment, Journey, Place, minute }

// A row that isn't in its bike's history has it away from `first` to `last`.
data Away { first: Int, last: Int, doubt: Doubt }

pub type Objections { aways: Map<Text, List<Away>>, docks: Map<Place, DockLog> }

// They're gathered only for these bikes.
pub fn Objections.new(fleet: Fleet, fragments: [Fragment], bikes: Set<Text>) -> Objections {
  claim every clash in fleet.clashes {
    every moment in clash.journey.start..=clash.journey.end - 60 {
      if bikes.has(clash.journey.bike) { result.is_away(clash.journey.bike, moment) }
    }
  }

  claim every one in fragments {
    if bikes.has(one.bike) { result.is_away(one.bike, fleet.time_away(one)) }
  }

  claim every one in fragments {
    every since: Int {
      if bikes.has(one.bike) and since <= one.at { result.sets_off(one.bike, since, none) }
    }
  }

  var aways = Map<Text, List<Away>>()
  for index, clash in fleet.clashes {
    invariant lists_clashes(aways, fleet.clashes[..index], bikes)

    Journey { bike, start, end, .. } = clash.journey
    if not bikes.has(bike) { continue }
    aways.get_or_insert(bike, []).push(Away { first: start, last: end - minute, doubt: :disputed })
  }

  for index, fragment in fragments {
    invariant lists_clashes(aways, fleet.clashes, bikes)
    invariant every one in fragments[..index] {
      if bikes.has(one.bike) {
        aways.get(one.bike) is some(own) and own.has(Away {
          first: fleet.time_away(one),
          last: fleet.time_away(one),
          doubt: :unreadable,
        })
      }
    }

    if not bikes.has(fragment.bike) { continue }
    at = fleet.time_away(fragment)
    aways.get_or_insert(fragment.bike, []).push(Away { first: at, last: at, doubt: :unreadable })
  }

  Objections { aways, docks: docks_in_question(fleet, bikes) }
}

// A sighting gives no dock, so the only ones in question are those that end these bikes' gaps.
fn docks_in_question(fleet: Fleet, bikes: Set<Text>) -> Map<Place, DockLog> {
  var docks = Set<Place>()
  for bike, history in fleet.histories {
    if not bikes.has(bike) { continue }
    for span in history.spans {
      if span.state is :gap(_) and span.to.dock is not none { docks.add(span.to) }
    }
  }

  if docks.size == 0 { Map() } else { dock_logs(fleet.histories, dock => docks.has(dock)) }
}

pub fn Objections.doubt_about(self, bike: Str, stay: Span) -> Doubt? {
  claim if result is none {
    every moment in stay.start..stay.end { not @is_away(bike, moment) }
  }

  own = try @aways.get(bike)
  own.first_where(away => max(stay.start, away.first) <= min(stay.end - 1, away.last))?.doubt
}

// Whether an incomplete row has the bike away at `since`, or later but before any `until`.
pub fn Objections.sets_off(self, bike: Str, since: Int, until: Int?) -> Bool {
  own = @aways.get(bike) else return false
  own.any(
    away => away.doubt == :unreadable
      and since <= away.first
      and not (until is some(end) and end <= away.first)
  )
}

pub fn Objections.is_dock_taken(self, bike: Str, stay: Span) -> Bool {
  log = @docks.get(stay.place()) else return false
  log.is_taken_during(stay, bike)
}

pub spec fn Objections.is_away(self, bike: Str, moment: Int) -> Bool {
  own = @aways.get(bike) else return false
  any away in own { away.first <= moment <= away.last }
}

spec fn lists(aways: Map<Text, List<Away>>, bike: Text, first: Int, last: Int) -> Bool {
  aways.get(bike) is some(own) and any away in own { away.first == first and away.last == last }
}

spec fn lists_clashes(aways: Map<Text, List<Away>>, clashes: [Clash], bikes: Set<Text>) -> Bool {
  every clash in clashes {
    one = clash.journey
    if bikes.has(one.bike) { lists(aways, one.bike, one.start, one.end - 60) }
  }
}
