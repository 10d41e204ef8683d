// A bike's course is its history, with each wait cut wherever the crew's log changes something.
// The history says where the bike was, and the course says whether riders could take it.
import ./bike { Bike }
import ./entry { Entry }
import ./history { Finding, History, Span, State }

// Gives each bike its course, but no spells yet. `public` has the places that trips use.
pub fn bikes_of(histories: Map<Text, History>, log: [Entry], public: Set<Text>) -> Map<Text, Bike> {
  var by_bike = Map<Text, List<Entry>>()
  for entry in log {
    if entry.event != :absent { by_bike.get_or_insert(entry.bike, []).push(entry) }
  }

  var bikes = Map<Text, Bike>()
  for name, own in histories {
    history = Frozen.of(own)
    course = if by_bike.get(name) is some(entries) {
      Frozen.of(course_of(own, entries, public))
    } else {
      history
    }

    bikes[name] = Bike { name, history, course }
  }

  bikes
}

fn course_of(history: History, entries: [Entry], public: Set<Text>) -> History {
  first = history.spans.first() else return history
  var course = History(), freed_at: Int? = none
  var done = entries.partition_point(entry => entry.at < first.start)
  for index, span in history.spans {
    if frees(span, public) { freed_at = span.start }
    if span.state is :moving(_) {
      course.append(span)
      continue
    }

    // A wait takes the entries from the journey before it, and the last takes all that are left.
    is_last = index == history.spans.size - 1
    due = entries.partition_point(entry => is_last or entry.at < span.end)
    cut(edit course, span, entries[..due], done, freed_at)
    done = due
  }

  course
}

fn frees(span: Span, public: Set<Text>) -> Bool {
  span.state == :moving(:rider)
    or (span.from.station != span.to.station and not public.has(span.from.station))
}

// Adds a wait in pieces. The entries before position `done` took effect before it.
fn cut(edit course: History, wait: Span, entries: [Entry], done: Size, freed_at: Int?) {
  here = wait.place()
  var rest = Span { ..wait, state: state_of(wait, entries[..done].last(), freed_at) }
  for entry in entries[done..] {
    state = state_of(wait, entry, freed_at)
    check = finding_of(entry)
    if state == rest.state and check is none { continue }
    at = entry.at.clamp(wait.start, wait.end)
    course.append(Span { ..rest, to: here, end: at })
    if check is some(finding) {
      course.append(Span { state: :checked(finding), from: here, to: here, start: at, end: at })
    }

    rest = Span { ..wait, state, from: here, start: at }
  }

  course.append(rest)
}

fn finding_of(entry: Entry) -> Finding? {
  match entry.event {
    :mended => :mended
    :sound => :sound
    else => none
  }
}

// Every other event ends a lock, so only the latest entry matters.
fn state_of(wait: Span, latest: Entry?, freed_at: Int?) -> State {
  entry = latest else return wait.state
  was_freed = freed_at is some(at) and entry.at < at
  if wait.state == :parked and entry.event == :locked and not was_freed {
    :locked
  } else {
    wait.state
  }
}
