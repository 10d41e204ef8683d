// What the records say against a stay that only the crew's sighting begins. `rebuild` has already
// held these against every other stay.
import ./fleet { Clash, Fleet }
import ./history { Doubt, Span }
import ./journey { Fragment, Journey, Place, minute }

// A row that isn't in its bike's history has it away from `first` to `last`.
data Away { first: Int, last: Int, doubt: Doubt }

// A bike stood in a dock, or arrived there, or was there for the second before it left.
data Hold { bike: Text, start: Int, end: Int }

pub type Objections { aways: Map<Text, List<Away>>, holds: Map<Place, List<Hold>> }

// They're gathered only for these bikes.
pub fn Objections.new(fleet: Fleet, fragments: [Fragment], bikes: Set<Text>) -> Objections {
  claim every clash in fleet.clashes {
    every moment in clash.journey.start..=clash.journey.end - 60 {
      if bikes.has(clash.journey.bike) { result.is_away(clash.journey.bike, moment) }
    }
  }

  claim every one in fragments {
    if bikes.has(one.bike) { result.is_away(one.bike, fleet.time_away(one)) }
  }

  claim every one in fragments {
    every since: Int {
      if bikes.has(one.bike) and since <= one.at { result.sets_off(one.bike, since, none) }
    }
  }

  var aways = Map<Text, List<Away>>()
  for index, clash in fleet.clashes {
    invariant lists_clashes(aways, fleet.clashes[..index], bikes)

    Journey { bike, start, end, .. } = clash.journey
    if not bikes.has(bike) { continue }
    aways.get_or_insert(bike, []).push(Away { first: start, last: end - minute, doubt: :disputed })
  }

  for index, fragment in fragments {
    invariant lists_clashes(aways, fleet.clashes, bikes)
    invariant every one in fragments[..index] {
      if bikes.has(one.bike) {
        aways.get(one.bike) is some(own) and own.has(Away {
          first: fleet.time_away(one),
          last: fleet.time_away(one),
          doubt: :unreadable,
        })
      }
    }

    if not bikes.has(fragment.bike) { continue }
    at = fleet.time_away(fragment)
    aways.get_or_insert(fragment.bike, []).push(Away { first: at, last: at, doubt: :unreadable })
  }

  Objections { aways, holds: holds_of(fleet, bikes) }
}

// A sighting gives no dock, so the only ones in question are those that end these bikes' gaps.
fn holds_of(fleet: Fleet, bikes: Set<Text>) -> Map<Place, List<Hold>> {
  var holds = Map<Place, List<Hold>>()
  for bike, history in fleet.histories {
    if not bikes.has(bike) { continue }
    for span in history.spans {
      if span.state is :gap(_) and span.to.dock is not none { holds[span.to] = [] }
    }
  }

  if holds.size == 0 { return holds }
  for bike, history in fleet.histories {
    for span in history.spans {
      if span.state == :parked { hold(edit holds, span.place(), bike, span.start, span.end) }
      if span.state is not :moving(_) { continue }
      hold(edit holds, span.from, bike, span.start - 1, span.start)
      hold(edit holds, span.to, bike, span.end, span.end)
    }
  }

  for _, edit own in holds { own.sort_by(one => (one.end, one.start)) }
  holds
}

fn hold(edit holds: Map<Place, List<Hold>>, dock: Place, bike: Str, start: Int, end: Int) {
  if edit holds.get(dock) is some(own) { own.push(Hold { bike, start, end }) }
}

pub fn Objections.doubt_about(self, bike: Str, stay: Span) -> Doubt? {
  claim if result is none {
    every moment in stay.start..stay.end { not @is_away(bike, moment) }
  }

  own = try @aways.get(bike)
  own.first_where(away => max(stay.start, away.first) <= min(stay.end - 1, away.last))?.doubt
}

// Whether an incomplete row has the bike away at `since`, or later but before any `until`.
pub fn Objections.sets_off(self, bike: Str, since: Int, until: Int?) -> Bool {
  own = @aways.get(bike) else return false
  own.any(
    away => away.doubt == :unreadable
      and since <= away.first
      and not (until is some(end) and end <= away.first)
  )
}

pub fn Objections.is_dock_taken(self, bike: Str, stay: Span) -> Bool {
  holds = @holds.get(stay.place()) else return false

  // No hold lies inside another bike's stay, so the next to end is also the next to start.
  later = holds[holds.partition_point(one => one.end <= stay.start)..]
  next = later.first_where(one => one.bike != bike) else return false
  stay.start < stay.end and next.start < stay.end
}

pub spec fn Objections.is_away(self, bike: Str, moment: Int) -> Bool {
  own = @aways.get(bike) else return false
  any away in own { away.first <= moment <= away.last }
}

spec fn lists(aways: Map<Text, List<Away>>, bike: Text, first: Int, last: Int) -> Bool {
  aways.get(bike) is some(own) and any away in own { away.first == first and away.last == last }
}

spec fn lists_clashes(aways: Map<Text, List<Away>>, clashes: [Clash], bikes: Set<Text>) -> Bool {
  every clash in clashes {
    one = clash.journey
    if bikes.has(one.bike) { lists(aways, one.bike, one.start, one.end - 60) }
  }
}
