// Why a sighting never has a bike standing where, or while, the records rule that out.
part of whereabouts

spec fn listed(name: Text, by_bike: Map<Text, List<Entry>>) -> [Entry] {
  if by_bike.get(name) is some(own) { own } else { [] }
}

spec fn is_own_log(name: Text, entries: [Entry]) -> Bool {
  is_in_order(entries)
    and every one in entries { one.bike == name and one.event is :absent | :seen }
}

// No bike is standing during a record that was left out, or at the time of an incomplete one.
spec fn heeds_rows(fleet: Fleet, fragments: [Fragment]) -> Bool {
  (every clash in fleet.clashes {
    not stands_during(clash.journey, fleet.spans_of(clash.journey.bike))
  }) and every one in fragments { fleet.heeds(one) }
}

// The only new times when the bike stands are in its gaps, where no row has it away.
spec fn heeds_objections(
  name: Text,
  before: [Span],
  after: [Span],
  entries: [Entry],
  objections: Objections,
) -> Bool {
  every moment: Int {
    if is_standing_at(moment, after) and not is_standing_at(moment, before) {
      has_sighting(name, entries)
        and not objections.is_away(name, moment)
        and any wait in before { not is_journey(wait) and wait.start <= moment < wait.end }
    }
  }
}

// The bike ends up standing only if its records leave it so, or no incomplete row follows a
// sighting.
spec fn ends_with_cause(
  name: Text,
  before: [Span],
  after: [Span],
  entries: [Entry],
  objections: Objections,
) -> Bool {
  last = after.last() else return true
  last.state != :parked
    or (before.last() is some(wait) and wait.state == :parked and wait.start <= last.start)
    or any one in entries {
      one.bike == name and one.event == :seen and not objections.sets_off(name, one.at, none)
    }
}

spec fn is_seen_by(moment: Int, station: Text, entries: [Entry], inquiry: Inquiry) -> Bool {
  any one in entries {
    one.event == :seen and one.station == station and inquiry.time_of(one) <= moment
  }
}

spec fn adds_stays_with_cause(
  before: [Span],
  after: [Span],
  wait: Span,
  entries: [Entry],
  inquiry: Inquiry,
) -> Bool {
  every stay in after {
    if stay.state == :parked and not before.has(stay) {
      wait.start <= stay.start
        and stay.end <= wait.end
        and ((wait.state == :parked and wait.from.station == stay.from.station)
          or is_seen_by(stay.start, stay.from.station, entries, inquiry))
        and (wait.state == :parked or every moment in stay.start..stay.end {
          not inquiry.objections.is_away(inquiry.bike, moment)
        })
    }
  }
}

proof fn own_entries_are_in_order(name: Text, own: [Entry], entries: [Entry]) {
  require is_in_order(entries)
  require own == entries.filter(one => one.bike == name and one.event.is_about_place())
  claim is_own_log(name, own)
}

proof fn only_own_entries_count(
  name: Text,
  before: [Span],
  after: [Span],
  own: [Entry],
  entries: [Entry],
  end: Int,
  objections: Objections,
) {
  require own == entries.filter(one => one.bike == name and one.event.is_about_place())
  require heeds_entries(name, before, after, own, end)
    and heeds_objections(name, before, after, own, objections)
    and ends_with_cause(name, before, after, own, objections)
  claim heeds_entries(name, before, after, entries, end)
    and heeds_objections(name, before, after, entries, objections)
    and ends_with_cause(name, before, after, entries, objections)
}

proof fn fragment_is_still_heeded(
  fragment: Fragment,
  before: Fleet,
  after: Fleet,
  entries: [Entry],
  objections: Objections,
) {
  spec (name, spans) = (fragment.bike, before.spans_of(fragment.bike))

  require before.heeds(fragment)
  require after.spans_of(name).filter(is_journey) == spans.filter(is_journey)
  require heeds_objections(name, spans, after.spans_of(name), entries, objections)
  require if has_sighting(name, entries) { objections.is_away(name, before.time_away(fragment)) }

  claim after.heeds(fragment)
}

proof fn only_a_later_sighting_leaves_it_standing(
  fragment: Fragment,
  before: Fleet,
  after: Fleet,
  entries: [Entry],
  objections: Objections,
) {
  spec (name, spans) = (fragment.bike, before.spans_of(fragment.bike))

  require after.spans_of(name).filter(is_journey) == spans.filter(is_journey)
  require ends_with_cause(name, spans, after.spans_of(name), entries, objections)
  require every since: Int {
    if has_sighting(name, entries) and since <= fragment.at {
      objections.sets_off(name, since, none)
    }
  }

  claim if after.leaves_standing(fragment) {
    before.leaves_standing(fragment) or is_seen_after(fragment.at, name, entries)
  }
}
