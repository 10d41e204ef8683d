// Corrects the histories by where the crew saw a bike, and where it didn't find one. This comes
// after all else is settled, so an entry changes no history but its own bike's.
import ./entry { Entry }
import ./fleet { Fleet }
import ./history { History, Span, State }
import ./journey { Fragment, Place }
import ./objections { Objections }

// `entries` are those that say `absent` or `seen`, in order.
pub fn heed_crew(edit fleet: Fleet, fragments: [Fragment], entries: [Entry]) {
  var by_bike = Map<Text, List<Entry>>(), sighted = Set<Text>()
  for entry in entries {
    by_bike.get_or_insert(entry.bike, []).push(entry)
    if entry.event == :seen { sighted.add(entry.bike) }
  }

  objections = Objections(fleet, fragments, sighted)
  for bike, own in by_bike {
    history = fleet.histories.get(bike) else continue
    fleet.histories[bike] =
      retraced(history, own, Inquiry { bike, season_end: fleet.end, objections })
  }
}

type Inquiry { bike: Str, season_end: Int, objections: read Objections }

fn Inquiry.time_of(self, entry: Entry) -> Int { min(entry.at, @season_end) }

fn retraced(history: History, entries: [Entry], inquiry: Inquiry) -> History {
  var traced = History()
  for index, span in history.spans {
    if span.state is :moving(_) {
      traced.append(span)
      continue
    }

    is_last = index == history.spans.size - 1
    first = entries.partition_point(entry => inquiry.time_of(entry) < span.start)
    past = entries.partition_point(entry => is_last or inquiry.time_of(entry) < span.end)
    divide(edit traced, span, is_last, entries[first..past], inquiry)
  }

  traced
}

// Adds a wait in pieces, each of which runs to the next sighting. A piece that begins with one is
// taken for a stay, until its end shows whether anything contradicts that.
fn divide(edit traced: History, wait: Span, is_last: Bool, entries: [Entry], inquiry: Inquiry) {
  var piece = wait, was_missed = false
  for entry in entries {
    station = entry.station else continue
    is_here = station == piece.from.station
    if entry.event == :absent {
      if is_here { was_missed = true }
      continue
    }

    // A stay that ends with a sighting does without the next journey's dock, if that's in doubt.
    at = inquiry.time_of(entry)
    left_from = if inquiry.is_displaced(piece, wait) { piece.from } else { piece.to }
    ended = Span { ..piece, to: left_from, end: at }
    found = inquiry.judge(ended, wait, was_missed)
    has_stayed = found == :parked and is_here
    if has_stayed and at == piece.start { continue }
    here = if has_stayed { ended.place() } else { Place { station } }
    state: State = if found == :parked and not is_here { :gap(:moved) } else { found }
    traced.append(Span { ..ended, state, to: here })
    to = if not is_last and here.matches(wait.to) { wait.to } else { here }
    piece = Span { state: :parked, from: here, to, start: at, end: wait.end }
    was_missed = false
  }

  if is_last or piece.to == wait.to {
    traced.append(Span { ..piece, state: inquiry.judge(piece, wait, was_missed) })
  } else {
    traced.append(Span { ..piece, state: :gap(:moved), to: wait.to })
  }
}

// The records have nothing against any part of a wait that they leave as a stay.
fn Inquiry.judge(self, piece: Span, wait: Span, was_missed: Bool) -> State {
  if piece.state != :parked { return piece.state }
  if wait.state != :parked and @objections.doubt_about(@bike, piece) is some(doubt) {
    return :gap(doubt)
  }

  if @is_displaced(piece, wait) { return :gap(:displaced) }
  if was_missed { :gap(:absent) } else { :parked }
}

fn Inquiry.is_displaced(self, piece: Span, wait: Span) -> Bool {
  wait.state != :parked and @objections.is_dock_taken(@bike, piece)
}
