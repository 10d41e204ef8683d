// Corrects the histories by where the crew saw a bike, and where it didn't find one. This comes
// after all else is settled, so an entry changes no history but its own bike's.
import ./entry { Entry, is_in_order }
import ./fleet { Fleet }
import ./history { History, Span, State }
import ./journey { Fragment, Place }
import ./objections { Objections }
import ./terms {
  begins_at, has_sighting, heeds_entries, heeds_wait, is_journey, is_parked_at, is_seen_after,
  is_standing_at, stands_during, stands_with_cause, was_missed,
}

part proofs/whereabouts

pub fn heed_crew(edit fleet: Fleet, fragments: [Fragment], entries: [Entry]) {
  proved require is_in_order(entries)
  proved require heeds_rows(fleet, fragments)
  spec before = old fleet
  claim heeds_rows(fleet, fragments)
  claim every one in fragments {
    if fleet.leaves_standing(one) {
      before.leaves_standing(one) or is_seen_after(one.at, one.bike, entries)
    }
  }

  claim (fleet.start, fleet.end, fleet.clashes) == (before.start, before.end, before.clashes)
  claim every bike: Text {
    fleet.histories.has(bike) == before.histories.has(bike)
      and heeds_entries(bike, before.spans_of(bike), fleet.spans_of(bike), entries, fleet.end)
  }

  var by_bike = Map<Text, List<Entry>>(), sighted = Set<Text>()
  for index, entry in entries {
    invariant every bike: Text {
      listed(bike, by_bike)
          == entries[..index].filter(one => one.bike == bike and one.event.is_about_place())
        and sighted.has(bike) == has_sighting(bike, entries[..index])
    }

    if entry.event.is_about_place() { by_bike.get_or_insert(entry.bike, []).push(entry) }
    if entry.event == :seen { sighted.add(entry.bike) }
  }

  objections = Objections(fleet, fragments, sighted)
  for bike, own in by_bike {
    invariant (fleet.start, fleet.end, fleet.clashes) == (before.start, before.end, before.clashes)
    invariant every other: Text { fleet.histories.has(other) == before.histories.has(other) }
    invariant every other: Text {
      if _rest.has(other) or not by_bike.has(other) {
        fleet.spans_of(other) == before.spans_of(other)
      }
    }

    invariant every other: Text {
      if not _rest.has(other) {
        heeds_entries(other, before.spans_of(other), fleet.spans_of(other), entries, fleet.end)
          and heeds_objections(
            other,
            before.spans_of(other),
            fleet.spans_of(other),
            entries,
            objections,
          )
      }
    }

    invariant every other: Text {
      if not _rest.has(other) {
        ends_with_cause(other, before.spans_of(other), fleet.spans_of(other), entries, objections)
      }
    }

    history = fleet.histories.get(bike) else continue
    proof own_entries_are_in_order(bike, own, entries)
    traced = retraced(history, own, Inquiry { bike, season_end: fleet.end, objections })
    proof only_own_entries_count(
      bike, history.spans, traced.spans, own, entries, fleet.end, objections,
    )
    fleet.histories[bike] = traced
  }

  prove every one in fragments { fleet.heeds(one) } by {
    fragment_is_still_heeded(one, before, fleet, entries, objections)
  }

  prove every one in fragments {
    if fleet.leaves_standing(one) {
      before.leaves_standing(one) or is_seen_after(one.at, one.bike, entries)
    }
  } by {
    only_a_later_sighting_leaves_it_standing(one, before, fleet, entries, objections)
  }
}

type Inquiry { bike: Str, season_end: Int, objections: read Objections }

fn Inquiry.time_of(self, entry: Entry) -> Int { min(entry.at, @season_end) }

fn retraced(history: History, entries: [Entry], inquiry: Inquiry) -> History {
  proved require is_own_log(inquiry.bike, entries)
  claim heeds_entries(inquiry.bike, history.spans, result.spans, entries, inquiry.season_end)
  claim heeds_objections(inquiry.bike, history.spans, result.spans, entries, inquiry.objections)
  claim ends_with_cause(inquiry.bike, history.spans, result.spans, entries, inquiry.objections)

  spec (bike, season_end) = (inquiry.bike, inquiry.season_end)
  var traced = History()
  for index, span in history.spans {
    invariant traced.spans.filter(is_journey) == history.spans[..index].filter(is_journey)
    invariant stands_with_cause(bike, history.spans, traced.spans, entries, season_end)
    invariant heeds_objections(bike, history.spans, traced.spans, entries, inquiry.objections)
    invariant if index == history.spans.size {
      ends_with_cause(bike, history.spans, traced.spans, entries, inquiry.objections)
    }

    invariant every i in 0..index {
      heeds_wait(bike, history.spans, i, traced.spans, entries, season_end)
    }

    invariant if not has_sighting(bike, entries) {
      traced.spans.size == index and every i in 0..index {
        traced.spans[i]
          == if was_missed(bike, history.spans, i, entries, season_end) {
            Span { ..history.spans[i], state: :gap(:absent) }
          } else {
            history.spans[i]
          }
      }
    }

    if span.state is :moving(_) {
      traced.append(span)
      continue
    }

    is_last = index == history.spans.size - 1
    first = entries.partition_point(entry => inquiry.time_of(entry) < span.start)
    past = entries.partition_point(entry => is_last or inquiry.time_of(entry) < span.end)
    prove every i, entry in entries {
      (first <= i < past)
        == (span.start <= inquiry.time_of(entry) and (is_last or inquiry.time_of(entry) < span.end))
    }

    divide(edit traced, span, is_last, entries[first..past], inquiry)
  }

  traced
}

// Adds a wait in pieces, each of which runs to the next sighting. A piece that begins with one is
// taken for a stay, until its end shows whether anything contradicts that.
fn divide(edit traced: History, wait: Span, is_last: Bool, entries: [Entry], inquiry: Inquiry) {
  proved require not is_journey(wait) and every one in entries { one.event is :absent | :seen }
  spec before = old traced.spans
  claim traced.spans.filter(is_journey) == before.filter(is_journey)
  claim adds_stays_with_cause(before, traced.spans, wait, entries, inquiry)
  claim every span in before { traced.spans.has(span) }
  claim every one in entries {
    one.event == :absent or begins_at(one, traced.spans, inquiry.season_end)
  }

  claim if is_last {
    traced.spans.last() is some(last)
      and wait.start <= last.start
      and (last.state != :parked or wait.state == :parked or any one in entries {
        one.event == :seen and not inquiry.objections.sets_off(inquiry.bike, one.at, none)
      })
  }

  claim if entries.all(one => one.event == :absent) {
    is_gap = wait.state == :parked and entries.any(one => one.station == wait.from.station)
    traced.spans == before + [if is_gap { Span { ..wait, state: :gap(:absent) } } else { wait }]
  }

  // `since` is the time of the sighting that began the piece, even if that's after the season's
  // end.
  var piece = wait, since = wait.start, is_missed = false
  for index, entry in entries {
    invariant adds_stays_with_cause(before, traced.spans, wait, entries, inquiry)
    invariant wait.start <= piece.start and piece.end == wait.end and not is_journey(piece)
    invariant piece == wait or is_seen_by(piece.start, piece.from.station, entries, inquiry)
    invariant piece == wait or any one in entries { one.event == :seen and one.at == since }
    invariant every one in entries[..index] {
      one.event == :absent
        or begins_at(one, traced.spans, inquiry.season_end)
        or (piece.start == inquiry.time_of(one) and one.station == piece.from.station)
    }

    invariant if entries.all(one => one.event == :absent) {
      traced.spans == before
        and piece == wait
        and is_missed == entries[..index].any(one => one.station == wait.from.station)
    }

    station = entry.station else continue
    is_here = station == piece.from.station
    if entry.event == :absent {
      if is_here { is_missed = true }
      continue
    }

    // A stay that ends with a sighting does without the next journey's dock, if that's in doubt.
    at = inquiry.time_of(entry)
    left_from = if inquiry.is_displaced(piece, wait) { piece.from } else { piece.to }
    ended = Span { ..piece, to: left_from, end: at }
    found = inquiry.judge(ended, wait, since, entry.at, is_missed)
    since = entry.at
    has_stayed = found == :parked and is_here
    if has_stayed and at == piece.start { continue }
    here = if has_stayed { ended.place() } else { Place { station } }
    state: State = if found == :parked and not is_here { :gap(:moved) } else { found }
    traced.append(Span { ..ended, state, to: here })
    to = if not is_last and here.matches(wait.to) { wait.to } else { here }
    piece = Span { state: :parked, from: here, to, start: at, end: wait.end }
    is_missed = false
  }

  if is_last or piece.to == wait.to {
    until = if is_last { none } else { some(wait.end) }
    traced.append(Span { ..piece, state: inquiry.judge(piece, wait, since, until, is_missed) })
  } else {
    traced.append(Span { ..piece, state: :gap(:moved), to: wait.to })
  }
}

// The records have nothing against any part of a wait that they leave as a stay.
fn Inquiry.judge(self, piece: Span, wait: Span, since: Int, until: Int?, is_missed: Bool) -> State {
  if piece.state != :parked { return piece.state }
  if wait.state != :parked and @objections.disputes(@bike, piece) { return :gap(:disputed) }
  if wait.state != :parked and @objections.sets_off(@bike, since, until) {
    return :gap(:unreadable)
  }

  if @is_displaced(piece, wait) { return :gap(:displaced) }
  if is_missed { :gap(:absent) } else { :parked }
}

fn Inquiry.is_displaced(self, piece: Span, wait: Span) -> Bool {
  wait.state != :parked and @objections.is_dock_taken(@bike, piece)
}
