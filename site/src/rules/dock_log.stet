// Who used each dock, and when. A dock holds one bike, so a second one can contradict a stay.
import ./history { History, Span }
import ./journey { Place }

// A use is a stay, or else an arrival or a departure that isn't part of one. An arrival takes no
// time, and a bike that left was in the dock for at least the second before.
data Use {
  bike: Text,
  start: Int,
  end: Int,
  stay: Size? = none,            // The stay's position in the bike's history.
  is_end_recorded: Bool = true,  // The journey that ends a stay may not say which dock it left.
}

pub type DockLog { uses: List<Use> = [] }

pub fn dock_logs(
  histories: Map<Text, History>,
  is_wanted: fn(Place) -> Bool,
) -> Map<Place, DockLog> {
  var logs = Map<Place, DockLog>()
  for bike, history in histories {
    for index, span in history.spans {
      place = if is_stay(span) { span.place() } else { span.from }
      ends_a_stay = span.state is :moving(_) and index > 0 and is_stay(history.spans[index - 1])
      if ends_a_stay or place.dock is none or not is_wanted(place) { continue }
      logs.get_or_insert(place, DockLog {}).uses.push(use_in(bike, index, span))
    }
  }

  logs
}

fn is_stay(span: Span) -> Bool { span.state == :parked and span.start < span.end }

// A journey begins with a departure, and a wait that's a gap or takes no time with just an arrival.
fn use_in(bike: Str, index: Size, span: Span) -> Use {
  Span { start, end, .. } = span
  if span.state is :moving(_) { return Use { bike, start: start - 1, end: start } }
  if not is_stay(span) { return Use { bike, start, end: start } }
  Use { bike, start, end, stay: index, is_end_recorded: span.to.dock is not none }
}

// Finds the stays that the records give, and that another bike cut short by arriving or leaving
// during them. The first bike must have gone without a record, so the second keeps its stay, unless
// they arrived together. Each comes as a bike and a position in its history.
pub fn DockLog.displaced_stays(self) -> List<(Text, Size)> {
  stay_starts = @uses.filter_map(one => one.stay.map(_ => one.start)).sorted()
  end_times =
    @uses.filter_map(one => if one.is_end_recorded { some(one.end) } else { none }).sorted()
  @uses.filter_map(one => {
    index = try one.stay

    // One bike may take a dock in the instant that another leaves it.
    was_used = count_between(end_times, one.start + 1, one.end) > 0
    was_shared = count_between(stay_starts, one.start, one.end) > 1
    if was_used or was_shared { some((one.bike, index)) } else { none }
  })
}

// How many of these sorted times are from `start` up to, but not including, `end`.
fn count_between(times: [Int], start: Int, end: Int) -> Int {
  times.partition_point(at => at < end) - times.partition_point(at => at < start)
}

// A dock's uses in the order in which they end, to be searched by time.
pub type DockDiary { uses: List<Use> }

pub fn DockDiary.new(log: DockLog) -> DockDiary {
  DockDiary { uses: log.uses.sorted_by(one => (one.end, one.start)) }
}

// Whether another bike has the dock for any of a stay that only a sighting gives. That's a stricter
// test, since a sighting never displaces a bike: it yields even to one that was there first.
pub fn DockDiary.is_taken_during(self, stay: Span, bike: Str) -> Bool {
  // The displaced stays are gaps by now, so the next use to end is also the next to start.
  later = @uses[@uses.partition_point(one => one.end <= stay.start)..]
  next = later.first_where(one => one.bike != bike) else return false
  stay.start < stay.end and next.start < stay.end
}
