// Rebuilds every bike's history from records that may be unsorted, repeated or contradictory.
import ./history { History }
import ./journey { Fragment, Journey, Place, day }

// A record that was left out, because it repeats an earlier one or began before that had ended.
pub data Clash { journey: Journey, earlier: Journey }

pub data Fleet {
  histories: Map<Text, History> = Map(),
  clashes: List<Clash> = [],
  start: Int,
  end: Int,
}

pub fn rebuild(journeys: [Journey], fragments: [Fragment] = []) -> Fleet {
  var by_bike = Map<Text, List<Journey>>()
  for journey in journeys { by_bike.get_or_insert(journey.bike, []).push(journey) }

  (start, end) = bounds(journeys)
  var fleet = Fleet { start, end }
  for bike, own in by_bike { fleet.trace_bike(bike, own) }
  for fragment in fragments { fleet.doubt_stay(fragment) }
  fleet.doubt_shared_docks()
  fleet
}

// A bike that's found weeks after the records stop mustn't add those weeks to the season.
fn bounds(journeys: [Journey]) -> (Int, Int) {
  first = journeys.min_by(journey => journey.start) else return (0, 0)
  last_to_leave = journeys.max_by(journey => journey.start) else return (0, 0)
  last_to_arrive = journeys.max_by(journey => journey.end) else return (0, 0)
  (first.start, min(last_to_arrive.end, last_to_leave.start + day))
}

fn Fleet.trace_bike(edit self, bike: Str, journeys: [Journey]) {
  in_order = journeys.sorted_by(journey => (journey.start, journey.end))
  var history = History(), latest = 0, first_tie = 0, is_disputed = false
  for index, journey in in_order {
    // A repeat sorts among the records that have the same times, but maybe not beside its twin.
    tied = in_order[first_tie]
    if (journey.start, journey.end) != (tied.start, tied.end) { first_tie = index }
    if in_order[first_tie..index].has(journey) {
      @clashes.push(Clash { journey, earlier: journey })
    } else if history.add(journey) {
      latest = index
      is_disputed = false
    } else {
      @clashes.push(Clash { journey, earlier: in_order[latest] })
      if not journey.to.matches(in_order[latest].to) { is_disputed = true }
    }
  }

  // The next departure usually settles where a bike was left, but its last stay has none.
  history.park_until(@end)
  if is_disputed { history.doubt(history.spans.size - 1, :disputed) }
  @histories[bike] = history
}

// A bike that was ridden off and never docked mustn't seem to be standing where it was.
fn Fleet.doubt_stay(edit self, fragment: Fragment) {
  if edit @histories.get(fragment.bike) is some(history) {
    index = history.spans.find_where(span => span.state == :parked and span.covers(fragment.at))
      else return
    history.doubt(index, :unreadable)
  }
}

data Occupant { bike: Text, span_index: Size, start: Int, end: Int }

// A dock holds one bike. If a second uses it, the first must have gone without a record.
fn Fleet.doubt_shared_docks(edit self) {
  uses_by_dock = @uses_by_dock()
  for dock, occupants in @occupants_by_dock() {
    uses = (uses_by_dock.get(dock) else panic("a stay's dock comes from a record")).sorted()
    arrivals = occupants.map(occupant => occupant.start).sorted()
    for occupant in occupants {
      // One bike may take a dock in the instant that another leaves it.
      was_used = count_between(uses, occupant.start + 1, occupant.end) > 0
      was_shared = count_between(arrivals, occupant.start, occupant.end) > 1
      if (was_used or was_shared) and edit @histories.get(occupant.bike) is some(history) {
        history.doubt(occupant.span_index, :displaced)
      }
    }
  }
}

// How many of these sorted times are from `start` up to, but not including, `end`.
fn count_between(times: [Int], start: Int, end: Int) -> Int {
  times.partition_point(at => at < end) - times.partition_point(at => at < start)
}

// When any bike left each dock, or arrived at it.
fn Fleet.uses_by_dock(self) -> Map<Place, List<Int>> {
  var docks = Map<Place, List<Int>>()
  for _, history in @histories {
    for span in history.spans {
      if span.state is not :moving(_) { continue }
      if span.from.dock is not none { docks.get_or_insert(span.from, []).push(span.start) }
      if span.to.dock is not none { docks.get_or_insert(span.to, []).push(span.end) }
    }
  }

  docks
}

fn Fleet.occupants_by_dock(self) -> Map<Place, List<Occupant>> {
  var docks = Map<Place, List<Occupant>>()
  for bike, history in @histories {
    for span_index, span in history.spans {
      if span.state != :parked or span.start == span.end or span.dock() is none { continue }
      dock = Place { station: span.from.station, dock: span.dock() }
      docks.get_or_insert(dock, [])
        .push(Occupant { bike, span_index, start: span.start, end: span.end })
    }
  }

  docks
}
