// Why counting a station's pickups gives the number of times that a bike was passed over.
part of season

spec fn lists_the_rides(stations: Map<Text, Station>, bikes: [Bike]) -> Bool {
  every stay: Span {
    pickups_beside(stay, stations)
      == bikes.sum(other => other.course.spans.count(ride => passes_over(ride, stay)))
  }
}

// What `examine` claims.
spec fn is_examined(one: Bike, stations: Map<Text, Station>, depots: Set<Text>) -> Bool {
  spans = one.course.spans
  one.spells.sum(spell => spell.evidence.passes) == pickups_during(spans, stations)
    and one.spells.sum(spell => spell.evidence.quick_returns) == spans.count(is_straight_back)
    and every spell in one.spells {
      spell.bike == one.name
        and is_spell_of(spell, spans, depots)
        and is_tallied(spell, spans, stations)
    }
}

proof fn spells_are_founded(
  one: Bike,
  bikes: Map<Text, Bike>,
  stations: Map<Text, Station>,
  depots: Set<Text>,
) {
  spec spans = one.course.spans

  require every name, other in bikes { other.name == name }
  require bikes.get(one.name) is some(found) and identical(found, one)
  require lists_the_rides(stations, bikes.values())
  require is_examined(one, stations, depots)

  claim every spell in one.spells { is_founded(spell, one, bikes.values(), depots) }
  claim pickups_during(spans, stations) == times_passed_over(one.name, spans, bikes.values())

  only_others_pass(one, bikes.values(), stations, 0, spans.size)
  prove every spell in one.spells { is_founded(spell, one, bikes.values(), depots) } by {
    only_others_pass(one, bikes.values(), stations, spell.first_span, spell.past_span)
  }
}

// A bike's own rides never start during its stays, so the pickups beside it are all of other bikes.
proof fn only_others_pass(
  one: Bike,
  bikes: [Bike],
  stations: Map<Text, Station>,
  first: Size,
  past: Size,
) {
  require first <= past <= one.course.spans.size
  require every other in bikes {
    if other.name == one.name { other.course.spans == one.course.spans }
  }

  require lists_the_rides(stations, bikes)

  spec own = one.course.spans[first..past]
  claim pickups_during(own, stations) == times_passed_over(one.name, own, bikes)

  prove every stay in own { one.course.spans.count(ride => passes_over(ride, stay)) == 0 }
}

spec fn spans_in(bikes: Map<Text, Bike>, name: Text) -> [Span] {
  if bikes.get(name) is some(one) { one.history.spans } else { [] }
}

proof fn same_journeys_are_shown(journey: Journey, before: [Span], after: [Span]) {
  require after.filter(is_journey) == before.filter(is_journey)
  claim times_shown(journey, after) == times_shown(journey, before)
}

proof fn locks_ignore_order(one: Bike, log: [Entry], entries: [Entry], trip_places: Set<Text>) {
  require follows_log(one, log, trip_places) and every entry in log { entries.has(entry) }
  require every entry in entries {
    if entry.bike == one.name and entry.event != :seen { log.has(entry) }
  }

  claim follows_log(one, entries, trip_places)
}
