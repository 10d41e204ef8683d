// Who used each dock, and when. A dock holds one bike, so a second one can contradict a stay.
import ./history { History, Span }
import ./journey { Place }

// A stay comes with its position in the bike's history. An arrival is one that begins no stay.
type Kind = stay(Size) | arrival | departure

// An arrival takes no time, and a bike that left was in the dock for at least the second before.
data Use { bike: Text, kind: Kind, start: Int, end: Int }

// The uses are in the order in which they end.
pub type DockLog { uses: List<Use> = [] }

pub fn dock_logs(
  histories: Map<Text, History>,
  is_wanted: fn(Place) -> Bool,
) -> Map<Place, DockLog> {
  var logs = Map<Place, DockLog>()
  for bike, history in histories {
    for index, span in history.spans {
      Span { state, start, end, .. } = span
      (place, one) = match state {
        :moving(_) => (span.from, Use { bike, kind: :departure, start: start - 1, end: start })
        :parked if start < end => (span.place(), Use { bike, kind: :stay(index), start, end })
        else => (span.from, Use { bike, kind: :arrival, start, end: start })
      }

      if place.dock is not none and is_wanted(place) {
        logs.get_or_insert(place, DockLog {}).uses.push(one)
      }
    }
  }

  for _, edit log in logs { log.uses.sort_by(one => (one.end, one.start)) }
  logs
}

// Finds the stays that the records give, and that another bike cut short by arriving or leaving
// during them. The first bike must have gone without a record, so the second keeps its stay, unless
// they arrived together. Each comes as a bike and a position in its history.
pub fn DockLog.displaced_stays(self) -> List<(Text, Size)> {
  stays_begun =
    @uses.filter_map(one => if one.kind is :stay(_) { some(one.start) } else { none }).sorted()
  other_times = @uses.filter_map(one => if one.kind is :stay(_) { none } else { some(one.end) })
  @uses.filter_map(one => {
    :stay(index) = one.kind else return none

    // One bike may take a dock in the instant that another leaves it.
    was_used = count_between(other_times, one.start + 1, one.end) > 0
    was_shared = count_between(stays_begun, one.start, one.end) > 1
    if was_used or was_shared { some((one.bike, index)) } else { none }
  })
}

// How many of these sorted times are from `start` up to, but not including, `end`.
fn count_between(times: [Int], start: Int, end: Int) -> Int {
  times.partition_point(at => at < end) - times.partition_point(at => at < start)
}

// Whether another bike has the dock for any of a stay that only a sighting gives. That's a stricter
// test, since a sighting never displaces a bike: it yields even to one that was there first.
pub fn DockLog.is_taken_during(self, stay: Span, bike: Str) -> Bool {
  // The displaced stays are gaps by now, so the next use to end is also the next to start.
  later = @uses[@uses.partition_point(one => one.end <= stay.start)..]
  next = later.first_where(one => one.bike != bike) else return false
  stay.start < stay.end and next.start < stay.end
}
