// A bike's course is its history, with each wait cut wherever the crew's log changes something.
// The history says where the bike was, and the course says whether riders could take it.
import ./bike { Bike }
import ./entry { Entry, is_in_order }
import ./history { Check, History, Span, State }
import ./terms { ends_a_lock, follows_log, is_journey, is_locked_at, is_parked_at }

part proofs/course

// Gives each bike its course, but no spells yet.
pub fn bikes_of(
  histories: Map<Text, History>,
  log: [Entry],
  trip_places: Set<Text>,
) -> Map<Text, Bike> {
  proved require is_in_order(log)
  claim every name: Text {
    result.get(name)?.history.spans == histories.get(name)?.spans
  }

  claim every name, bike in result { bike.name == name and follows_log(bike, log, trip_places) }

  var by_bike = Map<Text, List<Entry>>()
  for index, entry in log {
    invariant every name: Text {
      listed(name, by_bike)
        == log[..index].filter(one => one.bike == name and not one.event.is_about_place())
    }

    invariant every _, own in by_bike { not own.is_empty() }

    if not entry.event.is_about_place() { by_bike.get_or_insert(entry.bike, []).push(entry) }
  }

  var bikes = Map<Text, Bike>()
  for name, own in histories {
    invariant every other: Text {
      bikes.get(other)?.history.spans
        == if _rest.has(other) { none } else { histories.get(other)?.spans }
    }

    invariant every other, bike in bikes {
      bike.name == other and follows_log(bike, log, trip_places)
    }

    proof own_entries_decide(name, listed(name, by_bike), log, own.spans, trip_places)
    history = Frozen.of(own)
    course = if by_bike.get(name) is some(entries) {
      Frozen.of(course_of(own, entries, trip_places))
    } else {
      history
    }

    bikes[name] = Bike { name, history, course }
  }

  bikes
}

fn course_of(history: History, entries: [Entry], trip_places: Set<Text>) -> History {
  proved require is_own_log(entries)
  claim result.spans.filter(is_journey) == history.spans.filter(is_journey)
  claim every moment: Int {
    every station: Text {
      is_parked_at(moment, station, result.spans)
        == (is_parked_at(moment, station, history.spans)
          and not is_held(moment, entries, history.spans, trip_places))
    }
  }

  first = history.spans.first() else return history
  var course = History(), freed_at: Int? = none
  var done = entries.partition_point(entry => entry.at < first.start)
  for index, span in history.spans {
    invariant 0 <= done <= entries.size
    invariant if index < history.spans.size {
      every entry in entries[..done] { entry.at < history.spans[index].start }
    }

    invariant is_last_freed(freed_at, history.spans[..index], trip_places)
    invariant course.spans.filter(is_journey) == history.spans[..index].filter(is_journey)
    invariant every moment: Int {
      every station: Text {
        is_parked_at(moment, station, course.spans)
          == (is_parked_at(moment, station, history.spans[..index])
            and not is_held(moment, entries, history.spans, trip_places))
      }
    }

    if frees(span, trip_places) { freed_at = span.start }
    if span.state is :moving(_) {
      course.append(span)
      continue
    }

    // A wait takes the entries from the journey before it, and the last takes all that are left.
    is_last = index == history.spans.size - 1
    due = entries.partition_point(entry => is_last or entry.at < span.end)
    proof last_freeing_decides(entries, history, index, freed_at, trip_places)
    cut(edit course, span, entries, done, due, freed_at)
    done = due
  }

  course
}

fn frees(span: Span, trip_places: Set<Text>) -> Bool {
  span.state == :moving(:rider)
    or (span.from.station != span.to.station and not trip_places.has(span.from.station))
}

// Adds a wait in pieces. The entries from position `done` up to `due` take effect in it.
fn cut(edit course: History, wait: Span, entries: [Entry], done: Size, due: Size, freed_at: Int?) {
  proved require is_own_log(entries) and done <= due <= entries.size and not is_journey(wait)
  proved require every i, entry in entries {
    (if i < done { entry.at <= wait.start }) and (if i >= due { wait.end <= entry.at })
  }

  claim course.spans.filter(is_journey) == (old course.spans).filter(is_journey)
  claim every moment: Int {
    every station: Text {
      is_parked_at(moment, station, course.spans)
        == (is_parked_at(moment, station, old course.spans)
          or is_free_in(wait, moment, station, entries, freed_at))
    }
  }

  here = wait.place()
  var rest = Span { ..wait, state: state_of(wait, entries[..done].last(), freed_at) }
  for next in done..due {
    invariant rest.end == wait.end
      and rest.from.station == wait.from.station
      and wait.start <= rest.start
    invariant rest.state == state_of(wait, entries[..next].last(), freed_at)
    invariant course.spans.filter(is_journey) == (old course.spans).filter(is_journey)
    invariant every moment in rest.start..wait.end {
      if next == entries.size or moment < entries[next].at {
        (rest.state == :parked)
          == (wait.state == :parked and not is_held_since(moment, entries, freed_at))
      }
    }

    invariant every moment: Int {
      every station: Text {
        is_parked_at(moment, station, course.spans)
          == (is_parked_at(moment, station, old course.spans)
            or (moment < rest.start and is_free_in(wait, moment, station, entries, freed_at)))
      }
    }

    // Until the next entry, this one alone says whether the bike is locked.
    proof latest_entry_decides(entries, next + 1, wait, freed_at)
    entry = entries[next]
    state = state_of(wait, entry, freed_at)
    check = check_of(entry)
    if state == rest.state and check is none { continue }
    at = entry.at.clamp(wait.start, wait.end)
    course.append(Span { ..rest, to: here, end: at })
    if check is some(kind) {
      course.append(Span { state: :checked(kind), from: here, to: here, start: at, end: at })
    }

    rest = Span { ..wait, state, from: here, start: at }
  }

  course.append(rest)
}

fn check_of(entry: Entry) -> Check? {
  match entry.event {
    :mended => :mended
    :sound => :sound
    else => none
  }
}

// Every other event ends a lock, so only the latest entry matters.
fn state_of(wait: Span, latest: Entry?, freed_at: Int?) -> State {
  entry = latest else return wait.state
  was_freed = freed_at is some(at) and entry.at < at
  if wait.state == :parked and entry.event == :locked and not was_freed {
    :locked
  } else {
    wait.state
  }
}
