// A slow, plain version of the analysis, written from README.md. It shares only records with the
// real one, and calls none of its functions, so that a slip there isn't repeated here.
import ./bike { Outcome }
import ./drawn { Drawn, Turns, draw_logged_season, draw_season }
import ./entry { Entry, Event }
import ./evidence { Strictness }
import ./fixtures { Jotting, Sketch, entries_of, journeys_of }
import ./history { Span, State }
import ./journey { Fragment, Journey, Place }
import ./season { Season }

fn kept_journeys(records: Drawn, bike: Str) -> List<Journey> {
  var kept = List<Journey>(), here: Place? = none
  var left = records.journeys.filter(one => one.bike == bike)
  while not left.is_empty() {
    next = left
      .sorted_by(
        one => (one.from.station, one.from.dock else "", one.to.station, one.to.dock else "")
      )
      .sorted_by(
        one => (
          one.start,
          one.end,
          here is some(place) and differ(place, one.from),
          differ(one.from, one.to),
          one.from.station != one.to.station,
          one.carrier == :rider,
        )
      )[0]
    if kept.all(earlier => earlier.end <= next.start) { kept.push(next) }
    left.retain(one => one != next)
    here = next.to
  }

  kept
}

fn differ(one: Place, other: Place) -> Bool {
  one.station != other.station or (one.dock is not none and other.dock is not none and one != other)
}

fn place_of(stay: Span) -> Place {
  if stay.state == :parked and stay.from.dock is none { stay.to } else { stay.from }
}

// Whether the row starts in the middle of a journey that ends as this stay begins.
fn set_off_early(row: Fragment, kept: [Journey], start: Int, end: Int) -> Bool {
  start < end and kept.any(one => one.start < row.at < one.end and one.end == start)
}

// To an incomplete row, a bike's last wait doesn't end with the season.
const forever = Int.max_value()

fn has_incomplete_row(records: Drawn, bike: Str, kept: [Journey], start: Int, end: Int) -> Bool {
  records.fragments.any(
    row => row.bike == bike and (start <= row.at < end or set_off_early(row, kept, start, end))
  )
}

fn is_contradicted(records: Drawn, bike: Str, start: Int, end: Int) -> Bool {
  records.journeys.any(
    other => other.bike == bike and max(other.start, start) <= min(other.end - 60, end - 1)
  )
}

fn end_of(records: Drawn) -> Int {
  last_start = records.journeys.map(one => one.start).max() else 0
  min(records.journeys.map(one => one.end).max() else 0, last_start + 86_400)
}

// A bike's history, going by its own rows alone.
fn own_spans(records: Drawn, bike: Str) -> List<Span> {
  season_end = end_of(records)
  kept = kept_journeys(records, bike)
  var spans = List<Span>()
  for i, one in kept {
    Journey { carrier, from, to, start, end, .. } = one
    spans.push(Span { state: :moving(carrier), from, to, start, end })

    next = kept.get(i + 1)
    (found_in, found_at) = (next?.from else to, next?.start else max(end, season_end))
    is_disputed = records.journeys.any(
      other => other.bike == bike
        and not kept.has(other)
        and start <= other.start < end
        and differ(other.to, to)
    )
    state: State = if differ(to, found_in) {
      :gap(:moved)
    } else if (next is none and is_disputed) or is_contradicted(records, bike, end, found_at) {
      :gap(:disputed)
    } else if has_incomplete_row(records, bike, kept, end, next?.start else forever) {
      :gap(:unreadable)
    } else {
      :parked
    }

    spans.push(Span { state, from: to, to: found_in, start: end, end: found_at })
  }

  spans
}

fn intrudes(other: Span, stay: Span) -> Bool {
  dock = place_of(stay)
  if dock.dock is none { return false }
  match other.state {
    :parked =>
      place_of(other) == dock and other.start < other.end and stay.start <= other.start < stay.end
    :moving(_) => (other.from == dock and stay.start < other.start < stay.end)
      or (other.to == dock and stay.start < other.end < stay.end)
    else => false
  }
}

fn unlogged_histories(records: Drawn) -> Map<Text, List<Span>> {
  var own = Map<Text, List<Span>>()
  for one in records.journeys {
    if not own.has(one.bike) { own[one.bike] = own_spans(records, one.bike) }
  }

  var histories = Map<Text, List<Span>>()
  for bike, spans in own {
    others = spans_of_others(own, bike)
    histories[bike] = spans.map(span => {
      is_displaced = span.state == :parked and others.any(other => intrudes(other, span))
      if is_displaced { Span { ..span, state: :gap(:displaced) } } else { span }
    })
  }

  histories
}

fn histories_of(records: Drawn) -> Map<Text, List<Span>> {
  var histories = Map<Text, List<Span>>()
  unlogged = unlogged_histories(records)
  for bike, spans in unlogged {
    for i, span in spans {
      found = if span.state is :moving(_) {
        [span]
      } else {
        logged_wait(records, unlogged, bike, i)
      }

      histories.get_or_insert(bike, []).extend(found)
    }
  }

  histories
}

// The position of the span that a bike is in when an entry is made, or when the season ends.
fn position_at(entry: Entry, spans: [Span], season_end: Int) -> Int? {
  spans.find_last_where(span => span.start <= min(entry.at, season_end))
}

fn is_credible(entry: Entry, records: Drawn, unlogged: Map<Text, List<Span>>) -> Bool {
  spans = unlogged.get(entry.bike) else return false
  span = spans[position_at(entry, spans, end_of(records)) else return false]
  station = entry.station else return false
  entry.event == :seen
    and not is_depot(records, Place { station })
    and unlogged.any(
      (_, other) => other.any(one => [one.from.station, one.to.station].has(station))
    )
    and (span.state is not :moving(_) or span.to.station == station)
}

fn is_used(entry: Entry, records: Drawn, unlogged: Map<Text, List<Span>>) -> Bool {
  if entry.event != :seen { return unlogged.has(entry.bike) }
  is_credible(entry, records, unlogged)
    and not records.entries.any(
      other => (other.bike, other.at) == (entry.bike, entry.at)
        and other.station != entry.station
        and is_credible(other, records, unlogged)
    )
}

// The stays and gaps that the log makes of the wait at this position.
fn logged_wait(
  records: Drawn,
  unlogged: Map<Text, List<Span>>,
  bike: Str,
  position: Int,
) -> List<Span> {
  spans = unlogged.get(bike) else panic("no such bike")
  (wait, season_end) = (spans[position], end_of(records))
  departure = spans.get(position + 1)?.from
  own = records.entries
    .filter(one => one.bike == bike and position_at(one, spans, season_end) == position)
    .sorted_by(one => one.at)
  if own.is_empty() { return [wait] }
  sightings = own.filter(one => one.event == :seen and is_used(one, records, unlogged))
  var found = List<Span>(), from = wait.from
  for i in 0..=sightings.size {
    (since, until) = (sightings.get(i - 1), sightings.get(i))
    start = since.map(one => min(one.at, season_end)) else wait.start
    end = until.map(one => min(one.at, season_end)) else wait.end
    is_missed = own.any(
      one => one.event == :absent
        and one.station == from.station
        and not (since is some(last) and one.at <= last.at)
        and one.at <= (until?.at else one.at)
    )
    left_from = departure else if since is none { wait.to } else { from }
    leaves_here = not differ(from, left_from)
    place = if from.dock is none and leaves_here { left_from } else { from }
    is_shared = wait.state != :parked
      and spans_of_others(unlogged, bike).any(other => shares(other, place, start, wait.end))
    is_ridden_off = has_incomplete_row(
      records,
      bike,
      kept_journeys(records, bike),
      since?.at else wait.start,
      until?.at else spans.get(position + 1)?.start else forever,
    )
    state: State = if since is none and wait.state != :parked {
      wait.state
    } else if until is none and not leaves_here {
      :gap(:moved)
    } else if is_contradicted(records, bike, start, end) {
      :gap(:disputed)
    } else if is_ridden_off {
      :gap(:unreadable)
    } else if until is none and is_shared {
      :gap(:displaced)
    } else if is_missed {
      :gap(:absent)
    } else if until is some(next) and next.station != from.station {
      :gap(:moved)
    } else {
      :parked
    }

    to = match until?.station {
      some(station) => if state == :parked and not is_shared { place } else { Place { station } }
      none => left_from
    }

    if until is not none and state == :parked and start == end { continue }
    found.push(Span { state, from, to, start, end })
    from = to
  }

  found
}

// Whether another bike has this dock at some time from `start` to `end`.
fn shares(other: Span, dock: Place, start: Int, end: Int) -> Bool {
  if dock.dock is none or start == end { return false }
  match other.state {
    :parked => place_of(other) == dock and other.start < end and start < other.end
    :moving(_) => (other.from == dock and start < other.start <= end)
      or (other.to == dock and start < other.end < end)
    else => false
  }
}

fn spans_of_others(histories: Map<Text, List<Span>>, bike: Str) -> List<Span> {
  var spans = List<Span>()
  for name, history in histories {
    if name != bike { spans.extend(history) }
  }

  spans
}

// A bike's entries, other than `absent` and `seen`, in the order in which they apply.
fn log_of(records: Drawn, bike: Str) -> List<Entry> {
  events = [Event.mended, :sound, :unlocked, :locked]
  events
    .flat_map(event => records.entries.filter(one => one.bike == bike and one.event == event))
    .sorted_by(one => one.at)
}

// The position of the wait in which an entry takes effect. It's 0 for one before the first record.
fn wait_for(entry: Entry, spans: [Span], season_end: Int) -> Int {
  at = min(entry.at, season_end)
  position = spans.find_last_where(span => span.start <= at) else return 0
  if spans[position].state is :moving(_) { position + 1 } else { position }
}

// A part of a bike's history in which the crew's log changes nothing. A check may end it.
data Piece { span: Span, is_locked: Bool, check: Outcome? = none }

fn pieces_of(records: Drawn, bike: Str, spans: [Span]) -> List<Piece> {
  (log, season_end) = (log_of(records, bike), end_of(records))
  var pieces = List<Piece>(), is_locked = false
  for i, span in spans {
    own = log.filter(one => wait_for(one, spans, season_end) == i)
    leaves_depot = is_depot(records, span.from) and span.to.station != span.from.station
    if span.state is :moving(_) {
      for entry in own { is_locked = entry.event == :locked }
      pieces.push(Piece { span, is_locked })
      if span.state == :moving(:rider) or leaves_depot { is_locked = false }
      continue
    }

    var start = span.start
    if leaves_depot { is_locked = false }
    for entry in own {
      locks = entry.event == :locked and not (leaves_depot and entry.at < span.start)
      check: Outcome? = match entry.event {
        :mended => :mended
        :sound => :sound
        else => none
      }

      if locks == is_locked and check is none { continue }
      at = max(min(entry.at, season_end), span.start)
      pieces.push(Piece { span: Span { ..span, start, end: at }, is_locked, check })
      start = at
      is_locked = locks
    }

    pieces.push(Piece { span: Span { ..span, start }, is_locked })
  }

  pieces
}

fn pieces_by_bike(records: Drawn) -> Map<Text, List<Piece>> {
  var pieces = Map<Text, List<Piece>>()
  for bike, spans in histories_of(records) { pieces[bike] = pieces_of(records, bike, spans) }
  pieces
}

// The times when each bike stands locked.
pub fn plain_locks(records: Drawn) -> Map<Text, List<Span>> {
  var locks = Map<Text, List<Span>>()
  for bike, pieces in pieces_by_bike(records) {
    locks[bike] = pieces
      .filter(piece => piece.is_locked and piece.span.state == :parked)
      .map(piece => piece.span)
  }

  locks
}

// A spell, as the page and the crew's list give it.
pub data Case {
  bike: Text,
  outcome: Outcome = :waiting,
  place: Place,
  start: Int,
  end: Int = 0,
  refusal: (Int, Text)? = none,
  passes: Int = 0,
  quick_returns: Int = 0,
  points: Int = 0,
}

// The docks' appeal is the one thing that's taken from the real analysis. appeal.tests checks it.
fn appeal_at(season: Season, place: Place) -> F64 {
  docks = season.stations.get(place.station)?.docks else panic("no such station")
  docks.first_where(dock => dock.name == place.dock)?.appeal else panic("no such dock")
}

// In thousandths of a point. The ride at `index` of `rider` passes over `stay`.
fn surprise_of(stay: Span, rider: [Piece], index: Int, all: [Piece], season: Season) -> Int {
  ride = rider[index].span
  if index == 0 or not is_a_choice(ride, rider[index - 1]) { return 0 }
  var offered = 0.0
  for other in all {
    if is_a_choice(ride, other) { offered += appeal_at(season, place_of(other.span)) }
  }

  chance = appeal_at(season, place_of(stay)) / offered
  min((-1000.0 * (1.0 - chance).log2()).round(), 5000.0).to_int() else panic("it's a number")
}

fn is_a_choice(ride: Span, piece: Piece) -> Bool {
  stay = piece.span
  stay.state == :parked
    and not piece.is_locked
    and ride.from.station == stay.from.station
    and stay.start < ride.start <= stay.end
}

fn passes_over(ride: Span, stay: Span) -> Bool {
  ride.state == :moving(:rider)
    and stay.state == :parked
    and ride.from.station == stay.from.station
    and stay.start < ride.start < stay.end
}

fn cases_of(
  records: Drawn,
  bike: Str,
  histories: Map<Text, List<Piece>>,
  season: Season,
) -> List<Case> {
  all = histories.values().flat_map(spans => spans)
  var cases = List<Case>(), open: Case? = none, thousandths = 0
  for piece in histories.get(bike) else panic("no such bike") {
    span = piece.span
    var case = open.take() else Case { bike, place: span.from, start: span.start }
    is_quick = span.from.station == span.to.station and span.end - span.start <= 180
    if span.state == :moving(:rider) and not is_quick {
      cases.push(Case { ..case, outcome: :ridden, end: case.refusal?.0 else 0 })
      thousandths = 0
      continue
    }

    if span.state == :moving(:van)
        and (is_depot(records, span.from) or is_depot(records, span.to)) {
      cases.push(Case { ..case, outcome: :collected })
      thousandths = 0
      continue
    }

    if span.state == :moving(:rider) {
      case.quick_returns += 1
      case.refusal = (span.end, span.from.station)
    }

    for other, rider in histories {
      for index, taken in rider {
        ride = taken.span
        if other == bike or piece.is_locked or not passes_over(ride, span) { continue }
        case.passes += 1
        case.refusal = (max(ride.start, case.refusal?.0 else 0), span.from.station)
        thousandths += surprise_of(span, rider, index, all, season)
      }
    }

    outcome: Outcome = match span.state {
      :parked if piece.is_locked => :locked
      :parked => :waiting
      else => :missing
    }

    points = thousandths / 1000 + 5 * case.quick_returns
    open = Case { ..case, outcome, points, place: place_of(span), end: span.end }
    if piece.check is some(found) and open.take() is some(checked) {
      cases.push(Case { ..checked, outcome: found })
      thousandths = 0
    }
  }

  if open is some(case) { cases.push(case) }
  cases.filter(case => case.refusal is not none)
}

fn is_depot(records: Drawn, place: Place) -> Bool {
  not records.journeys.any(
    one => one.carrier == :rider
      and (one.from.station == place.station or one.to.station == place.station)
  )
}

// The bikes come in the order of their first rows, which settles ties.
pub fn plain_suspects(records: Drawn, least_points: Int) -> List<Case> {
  histories = pieces_by_bike(records)
  season = records.season()
  cases = histories.keys()
    .flat_map(bike => cases_of(records, bike, histories, season))
    .filter(case => case.points >= least_points)
    .sorted_by(case => -case.points)
  cases.filter(case => case.outcome == :waiting) + cases.filter(case => case.outcome != :waiting)
}

fn case_of(spell: bike.Spell) -> Case {
  Case {
    bike: spell.bike,
    outcome: spell.outcome,
    place: spell.last_place(),
    start: spell.start,
    end: spell.end,
    refusal: (spell.refused_at, spell.refused_in),
    passes: spell.evidence.passes,
    quick_returns: spell.evidence.quick_returns,
    points: spell.evidence.points(),
  }
}

fn expect_agreement(records: Drawn) {
  season = records.season()
  (histories, pieces) = (histories_of(records), pieces_by_bike(records))
  expect season.bikes.keys() == histories.keys()
  unlogged = unlogged_histories(records)
  for entry in records.entries {
    expect season.entries.has(entry) == is_used(entry, records, unlogged)
  }

  for name, found in season.bikes {
    expect found.history.spans == histories.get(name)
    expect found.spells.map(case_of) == cases_of(records, name, pieces, season)
  }

  for (strictness, points) in [(Strictness.eager, 15), (:balanced, 20), (:cautious, 40)] {
    expect season.suspects(strictness).map(case_of) == plain_suspects(records, points)
  }
}

test "the histories, spells and suspects of a drawn season match the plain version's" (
  seed: Int,
  turns: Turns,
) {
  expect_agreement(draw_season(seed, turns))
}

test "the analysis matches the plain version on rows that are full of ties and clashes" (
  whole: List<Sketch>,
  broken: List<Sketch>,
) {
  fragments = journeys_of(broken).map(one => Fragment { bike: one.bike, at: one.start })
  expect_agreement(Drawn { journeys: journeys_of(whole), fragments })
}

test "the analysis matches the plain version on a drawn season with a crew's log" (
  seed: Int,
  turns: Turns,
) {
  expect_agreement(draw_logged_season(seed, turns))
}

test "the analysis matches the plain version on a log that's full of ties" (
  whole: List<Sketch>,
  jottings: List<Jotting>,
) {
  expect_agreement(Drawn { journeys: journeys_of(whole), entries: entries_of(jottings) })
}

test "the analysis matches the plain version with rows and entries on both sides of the season's end" (
  whole: List<Sketch>,
  broken: List<Sketch>,
  jottings: List<Jotting>,
) {
  // The journeys end by minute 14, and the rest go on until minute 19.
  expect_agreement(Drawn {
    journeys: journeys_of(whole.map(one => Sketch { ..one, start: one.start % 10 })),
    fragments: journeys_of(broken.map(one => Sketch { ..one, start: one.start % 20 }))
      .map(one => Fragment { bike: one.bike, at: one.start }),
    entries: entries_of(jottings.map(one => Jotting {
      ..one,
      event: if one.at % 3 == 0 { one.event } else { :seen },
      at: one.at % 20,
    })),
  })
}
