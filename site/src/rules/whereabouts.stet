// Corrects the histories by where the crew saw a bike, and where it didn't find one. This comes
// after all else is settled, so an entry changes no history but its own bike's.
import ./entry { Entry, is_in_order }
import ./fleet { Fleet }
import ./history { History, Span, State }
import ./journey { Fragment, Place }
import ./objections { Objections }
import ./pieces { Piece, pieces_of }
import ./terms {
  begins_at, has_sighting, heeds_entries, heeds_wait, is_journey, is_parked_at, is_seen_after,
  is_standing_at, stands_during, stands_with_cause, waits_end_by, was_missed,
}

part proofs/whereabouts

pub fn heed_crew(edit fleet: Fleet, fragments: [Fragment], entries: [Entry]) {
  proved require is_in_order(entries)
  proved require heeds_rows(fleet, fragments) and fleet.keeps_to_the_season()
  spec before = old fleet
  claim heeds_rows(fleet, fragments)
  claim every one in fragments {
    if fleet.leaves_standing(one) {
      before.leaves_standing(one) or is_seen_after(one.at, one.bike, entries)
    }
  }

  claim (fleet.start, fleet.end, fleet.clashes) == (before.start, before.end, before.clashes)
  claim every bike: Text {
    fleet.histories.has(bike) == before.histories.has(bike)
      and heeds_entries(bike, before.spans_of(bike), fleet.spans_of(bike), entries, fleet.end)
  }

  var by_bike = Map<Text, List<Entry>>(), sighted = Set<Text>()
  for index, entry in entries {
    invariant every bike: Text {
      listed(bike, by_bike)
          == entries[..index].filter(one => one.bike == bike and one.event.is_about_place())
        and sighted.has(bike) == has_sighting(bike, entries[..index])
    }

    if entry.event.is_about_place() { by_bike.get_or_insert(entry.bike, []).push(entry) }
    if entry.event == :seen { sighted.add(entry.bike) }
  }

  objections = Objections(fleet, fragments, sighted)
  for bike, own in by_bike {
    invariant (fleet.start, fleet.end, fleet.clashes) == (before.start, before.end, before.clashes)
    invariant every other: Text { fleet.histories.has(other) == before.histories.has(other) }
    invariant every other: Text {
      if _rest.has(other) or not by_bike.has(other) {
        fleet.spans_of(other) == before.spans_of(other)
      }
    }

    invariant every other: Text {
      if not _rest.has(other) {
        heeds_entries(other, before.spans_of(other), fleet.spans_of(other), entries, fleet.end)
          and heeds_objections(
            other,
            before.spans_of(other),
            fleet.spans_of(other),
            entries,
            objections,
          )
      }
    }

    invariant every other: Text {
      if not _rest.has(other) {
        ends_with_cause(other, before.spans_of(other), fleet.spans_of(other), entries, objections)
      }
    }

    history = fleet.histories.get(bike) else continue
    proof own_entries_are_in_order(bike, own, entries)
    traced = retraced(history, own, Inquiry { bike, season_end: fleet.end, objections })
    proof only_own_entries_count(
      bike, history.spans, traced.spans, own, entries, fleet.end, objections,
    )
    fleet.histories[bike] = traced
  }

  prove every one in fragments { fleet.heeds(one) } by {
    fragment_is_still_heeded(one, before, fleet, entries, objections)
  }

  prove every one in fragments {
    if fleet.leaves_standing(one) {
      before.leaves_standing(one) or is_seen_after(one.at, one.bike, entries)
    }
  } by {
    only_a_later_sighting_leaves_it_standing(one, before, fleet, entries, objections)
  }
}

type Inquiry { bike: Str, season_end: Int, objections: read Objections }

fn Inquiry.time_of(self, entry: Entry) -> Int { min(entry.at, @season_end) }

fn retraced(history: History, entries: [Entry], inquiry: Inquiry) -> History {
  proved require is_own_log(inquiry.bike, entries)
    and waits_end_by(inquiry.season_end, history.spans)
  claim heeds_entries(inquiry.bike, history.spans, result.spans, entries, inquiry.season_end)
  claim heeds_objections(inquiry.bike, history.spans, result.spans, entries, inquiry.objections)
  claim ends_with_cause(inquiry.bike, history.spans, result.spans, entries, inquiry.objections)

  spec (bike, season_end) = (inquiry.bike, inquiry.season_end)
  var traced = History()
  for index, span in history.spans {
    invariant traced.spans.filter(is_journey) == history.spans[..index].filter(is_journey)
    invariant stands_with_cause(bike, history.spans, traced.spans, entries, season_end)
    invariant heeds_objections(bike, history.spans, traced.spans, entries, inquiry.objections)
    invariant if index == history.spans.size {
      ends_with_cause(bike, history.spans, traced.spans, entries, inquiry.objections)
    }

    invariant every i in 0..index {
      heeds_wait(bike, history.spans, i, traced.spans, entries, season_end)
    }

    invariant if not has_sighting(bike, entries) {
      traced.spans.size == index and every i in 0..index {
        traced.spans[i]
          == if was_missed(bike, history.spans, i, entries, season_end) {
            Span { ..history.spans[i], state: :gap(:absent) }
          } else {
            history.spans[i]
          }
      }
    }

    if span.state is :moving(_) {
      traced.append(span)
      continue
    }

    is_last = index == history.spans.size - 1
    first = entries.partition_point(entry => inquiry.time_of(entry) < span.start)
    past = entries.partition_point(entry => is_last or inquiry.time_of(entry) < span.end)
    prove every i, entry in entries {
      (first <= i < past)
        == (span.start <= inquiry.time_of(entry) and (is_last or inquiry.time_of(entry) < span.end))
    }

    // Most waits have no entry, and needn't be cut up.
    if first == past {
      traced.append(span)
    } else {
      divide(edit traced, span, is_last, entries[first..past], inquiry)
    }
  }

  traced
}

// Adds a wait, as the stays and gaps that these entries make of it.
fn divide(edit traced: History, wait: Span, is_last: Bool, entries: [Entry], inquiry: Inquiry) {
  proved require not is_journey(wait) and every one in entries { one.event is :absent | :seen }
  proved require wait.end <= max(wait.start, inquiry.season_end)
  proved require every one in entries { wait.start <= inquiry.time_of(one) }
  spec before = old traced.spans
  claim traced.spans.filter(is_journey) == before.filter(is_journey)
  claim adds_stays_with_cause(before, traced.spans, wait, entries, inquiry)
  claim every span in before { traced.spans.has(span) }
  claim every one in entries {
    one.event == :absent or begins_at(one, traced.spans, inquiry.season_end)
  }

  claim if is_last {
    traced.spans.last() is some(last)
      and wait.start <= last.start
      and (last.state != :parked or wait.state == :parked or any one in entries {
        one.event == :seen and not inquiry.objections.sets_off(inquiry.bike, one.at, none)
      })
  }

  claim if entries.all(one => one.event == :absent) {
    is_gap = wait.state == :parked and entries.any(one => one.station == wait.from.station)
    traced.spans == before + [if is_gap { Span { ..wait, state: :gap(:absent) } } else { wait }]
  }

  // `rest` is what's left of the wait. After a sighting it's taken for a stay, until it's judged.
  pieces = pieces_of(wait, entries)
  var rest = wait
  for index, next in pieces[1..] {
    invariant traced.spans.filter(is_journey) == before.filter(is_journey)
    invariant adds_stays_with_cause(before, traced.spans, wait, entries, inquiry)
    invariant wait.start <= rest.start and rest.end == wait.end and not is_journey(rest)
    invariant rest.from.station == pieces[index].station
    invariant if index == 0 {
      rest == wait and traced.spans == before
    } else {
      rest.start == min(pieces[index].since, inquiry.season_end)
    }

    invariant every i in 1..=index {
      start = min(pieces[i].since, inquiry.season_end)
      (start == rest.start and pieces[i].station == rest.from.station) or any span in traced.spans {
        not is_journey(span) and span.start == start and span.from.station == pieces[i].station
      }
    }

    span = inquiry.until_seen(rest, pieces[index], next, wait)

    // A sighting adds nothing if the bike has only just begun to stand there.
    if span.state == :parked and span.start == span.end { continue }
    traced.append(span)
    rest = stay_after(span, wait, is_last)
  }

  traced.append(inquiry.until_the_end(rest, pieces[pieces.size - 1], wait, is_last))
}

// A stay from a sighting to the end of the wait. It takes the dock that the bike next leaves from.
fn stay_after(seen: Span, wait: Span, is_last: Bool) -> Span {
  to = if not is_last and seen.to.matches(wait.to) { wait.to } else { seen.to }
  Span { state: :parked, from: seen.to, to, start: seen.end, end: wait.end }
}

// The part of `rest` that comes before the next sighting, which either confirms it or makes it a
// gap.
fn Inquiry.until_seen(self, rest: Span, piece: Piece, next: Piece, wait: Span) -> Span {
  // It does without the next journey's dock, if that's in doubt.
  is_dock_in_doubt = wait.state != :parked and @objections.is_dock_taken(@bike, rest)
  here = if is_dock_in_doubt { rest.from } else { rest.place() }
  stay = Span { ..rest, to: here, end: min(next.since, @season_end) }
  state = @judge(stay, piece, next.since, wait)
  if state == :parked and next.station == piece.station { return stay }
  gap: State = if state == :parked { :gap(:moved) } else { state }
  Span { ..stay, state: gap, to: Place { station: next.station } }
}

// All of `rest`, when no sighting is left. Only the bike's next journey can confirm it.
fn Inquiry.until_the_end(self, rest: Span, piece: Piece, wait: Span, is_last: Bool) -> Span {
  if is_last {
    return Span { ..rest, state: @judge(rest, piece, none, wait) }
  }

  if rest.to != wait.to { return Span { ..rest, state: :gap(:moved), to: wait.to } }
  Span { ..rest, state: @judge(rest, piece, wait.end, wait) }
}

// Gives the first reason, if there's any, why a piece is a gap. It lasts until `until`, which is
// none at the end of a bike's last wait.
fn Inquiry.judge(self, stay: Span, piece: Piece, until: Int?, wait: Span) -> State {
  // No row has the bike away during a stay that only a sighting gives.
  spec is_covered = piece.since <= stay.start and not (until is some(end) and end < stay.end)
  claim if result == :parked and wait.state != :parked and is_covered {
    every moment in stay.start..stay.end { not @objections.is_away(@bike, moment) }
  }

  // A wait that the records make a gap stays one until the bike is first seen.
  if stay.state != :parked { return stay.state }

  // The records have nothing against any part of a wait that they leave as a stay.
  if wait.state != :parked {
    if @objections.disputes(@bike, stay) { return :gap(:disputed) }
    if @objections.sets_off(@bike, piece.since, until) { return :gap(:unreadable) }
    if @objections.is_dock_taken(@bike, stay) { return :gap(:displaced) }
  }

  if piece.is_missed { :gap(:absent) } else { :parked }
}
