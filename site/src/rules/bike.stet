// Cuts a bike's course into spells, and weighs the evidence in each.
import ./evidence { Evidence, is_quick_return }
import ./history { History, Span }
import ./journey { Place }
import ./station { Station, pickups_beside }
import ./terms { is_spell_of, is_straight_back, starts_over }

pub table Outcome | label: Str {
  waiting         | "Still out"
  locked          | "Locked"
  missing         | "Missing"
  collected       | "Collected"
  ridden          | "Ridden again"
  mended          | "Mended"
  sound           | "Found sound"
}

// A stretch in which nobody rode a bike properly or checked it. A fault lasts days, and would be
// lost in a whole season's average, so each spell is judged by itself.
pub data Spell {
  bike: Text,
  // It's made of the course's spans from here up to, but not including, `past_span`.
  first_span: Size,
  past_span: Size,
  start: Int,
  end: Int,
  evidence: Evidence,
  outcome: Outcome,
  last_seen: Span,  // The stay or the gap that it ended with.
  refused_at: Int,  // When and where a rider last passed it over or brought it back.
  refused_in: Text,
}

// A bike that the crew found sound stays on the list, but riders could have taken it.
pub fn Spell.is_cleared(self) -> Bool { @outcome == :sound }

pub fn Spell.last_place(self) -> Place {
  claim result.station == @last_seen.from.station

  @last_seen.place()
}

// A bike with no entries has one value as both its history and its course. `spells` has those in
// which anything counted against it.
pub data Bike {
  name: Text,
  history: Frozen<History>,
  course: Frozen<History>,
  spells: List<Spell> = [],
}

pub fn Bike.rides(self) -> Int { @history.spans.count(span => span.state == :moving(:rider)) }

pub fn Bike.gaps(self) -> List<Span> { @history.spans.filter(span => span.state is :gap(_)) }

pub fn Bike.passes(self) -> Int { @spells.sum(spell => spell.evidence.passes) }

pub fn Bike.quick_returns(self) -> Int { @spells.sum(spell => spell.evidence.quick_returns) }

pub fn Bike.worst_spell(self) -> Spell? { @spells.max_by(spell => spell.evidence.points()) }

// Finds a bike's spells. `depots` are the places that only vans go to.
pub fn examine(bike: Bike, stations: Map<Text, Station>, depots: Set<Text>) -> Bike {
  spec spans = bike.course.spans
  claim identical(result, Bike { ..bike, spells: result.spells })
  claim every spell in result.spells {
    spell.bike == bike.name
      and is_spell_of(spell, spans, depots)
      and is_tallied(spell, spans, stations)
  }

  // No pass or quick return is left out of the spells, or is in two of them.
  claim result.spells.sum(spell => spell.evidence.passes) == pickups_during(spans, stations)
  claim result.spells.sum(spell => spell.evidence.quick_returns) == spans.count(is_straight_back)

  Bike { name, history, course, .. } = bike
  var spells = List<Spell>(), first = 0
  for index, span in course.spans {
    invariant 0 <= first <= index
    invariant first == 0 or starts_over(spans[first - 1], depots)
    invariant every i in first..index { not starts_over(spans[i], depots) }
    invariant every spell in spells {
      spell.bike == name
        and is_spell_of(spell, spans, depots)
        and is_tallied(spell, spans, stations)
    }

    invariant spells.sum(spell => spell.evidence.passes) == pickups_during(spans[..first], stations)
    invariant spells.sum(spell => spell.evidence.quick_returns)
      == spans[..first].count(is_straight_back)

    outcome = ending(span, depots) else continue
    if weigh(name, course.spans[first..index], first, stations, outcome) is some(spell) {
      spells.push(spell)
    }

    first = index + 1
  }

  unended: Outcome = match course.spans.last()?.state {
    some(:gap(_)) => :missing
    some(:locked) => :locked
    else => :waiting
  }

  if weigh(name, course.spans[first..], first, stations, unended) is some(spell) {
    spells.push(spell)
  }

  Bike { name, history, course, spells }
}

// A van that only moves a bike to another station hasn't mended it, so its spell goes on.
fn ending(span: Span, depots: Set<Text>) -> Outcome? {
  match span.state {
    :moving(:rider) if not is_quick_return(span) => :ridden
    :moving(:van) if depots.has(span.to.station) or depots.has(span.from.station) => :collected
    :checked(:mended) => :mended
    :checked(:sound) => :sound
    else => none
  }
}

// `spans` are those of the bike's course from position `first_span` on.
fn weigh(
  bike: Str,
  spans: [Span],
  first_span: Size,
  stations: Map<Text, Station>,
  outcome: Outcome,
) -> Spell? {
  first = try spans.first()
  last_seen = try spans.last()
  var evidence = Evidence(), refusal: (Int, Text)? = none
  for index, span in spans {
    invariant evidence.passes == pickups_during(spans[..index], stations)
    invariant evidence.quick_returns == spans[..index].count(is_straight_back)
    invariant if refusal is none { evidence.passes == 0 and evidence.quick_returns == 0 }

    station = stations.get(span.from.station) else panic("every span starts at a station")
    evidence.observe(span, station)
    if last_refusal(span, station) is some(at) { refusal = (at, station.name) }
  }

  (refused_at, refused_in) = try refusal

  // A bike that was ridden away in the end may have been mended at any time after its last refusal.
  end = if outcome == :ridden { refused_at } else { last_seen.end }
  Spell {
    bike,
    first_span,
    past_span: first_span + spans.size,
    start: first.start,
    end,
    evidence,
    outcome,
    last_seen,
    refused_at,
    refused_in,
  }
}

fn last_refusal(span: Span, station: Station) -> Int? {
  if is_quick_return(span) { return span.end }
  if span.state != :parked { return none }
  run = station.pickups.passing(span.start, span.end)
  if run.size() == 0 { none } else { station.pickups.all[run.past - 1].at }
}

// The spell's counts are those of its own spans, going by the stations' lists of pickups.
pub spec fn is_tallied(spell: Spell, spans: [Span], stations: Map<Text, Station>) -> Bool {
  if not (spell.first_span <= spell.past_span <= spans.size) { return false }
  own = spans[spell.first_span..spell.past_span]
  spell.evidence.passes == pickups_during(own, stations)
    and spell.evidence.quick_returns == own.count(is_straight_back)
}

pub spec fn pickups_during(spans: [Span], stations: Map<Text, Station>) -> Int {
  spans.sum(span => pickups_beside(span, stations))
}
