// Everything that can be worked out from the records, before choosing how strict to be.
import ./bike { Bike, Spell, is_tallied, pickups_during }
import ./course
import ./entry { Entry }
import ./evidence { Strictness }
import ./fleet { Clash }
import ./history { Span }
import ./journey { Fragment, Journey }
import ./overhangs { Overhang, Overhangs, overhangs_of }
import ./silences { Silence, Silences }
import ./station { Station, pickups_beside }
import ./strays { Stray, sift }
import ./terms {
  can_be_used, follows_log, heeds_entries, is_founded, is_journey, is_left_standing,
  is_overhang_after, is_overhang_before, is_real_clash, is_seen_after, is_silence, is_spell_of,
  is_standing_at, is_straight_back, passes_over, rides_at, stands_after, stands_during,
  times_passed_over, times_refused, times_shown,
}
import ./trip_times { TripTimes }
import ./whereabouts

part proofs/season

// Only this file can make or change a Season, so these claims hold of whichever one the page shows.
pub type Season {
  pub readonly start: Int,
  pub readonly end: Int,
  // The part of it that the trips cover. A log of van moves may run longer.
  pub readonly trips_start: Int,
  pub readonly trips_end: Int,
  pub readonly silences: Silences,
  pub readonly overhangs: Overhangs,
  pub readonly bikes: Map<Text, Bike>,
  pub readonly stations: Map<Text, Station>,
  pub readonly depots: Set<Text>,
  pub readonly clashes: List<Clash>,
  // The crew's entries, in order. A stray is one that can't be used.
  pub readonly entries: List<Entry>,
  pub readonly strays: List<Stray>,
}
  claim every name, one in @bikes { one.name == name }
  claim every _, one in @bikes {
    every spell in one.spells { is_founded(spell, one, @bikes.values(), @depots) }
  }
  // Every pass and quick return is in a spell.
  claim every name, one in @bikes {
    one.spells.sum(spell => spell.evidence.passes)
        == times_passed_over(name, one.course.spans, @bikes.values())
      and one.spells.sum(spell => spell.evidence.quick_returns)
        == one.course.spans.count(is_straight_back)
  }

pub fn analyze(journeys: [Journey], fragments: [Fragment] = [], entries: [Entry] = []) -> Season {
  // Each record is in its own bike's history or is reported, and no other journey is in a history.
  claim every journey: Journey {
    times_shown(journey, result.spans_of(journey.bike))
        + result.clashes.count(clash => clash.journey == journey)
      == journeys.count(one => one == journey)
  }

  claim every clash in result.clashes { is_real_clash(clash, journeys) }

  // A bike is never standing while a row says that it's away, even one that was left out.
  claim every journey in journeys { not stands_during(journey, result.spans_of(journey.bike)) }
  claim every fragment in fragments {
    not is_standing_at(fragment.at, result.spans_of(fragment.bike))
      and not stands_after(fragment.at, result.spans_of(fragment.bike))
  }

  // Nor is the crew sent for one that has since been ridden away, however late that row is.
  claim every fragment in fragments {
    if is_left_standing(fragment.at, result.spans_of(fragment.bike)) {
      is_seen_after(fragment.at, fragment.bike, result.entries)
    }
  }

  // A bike stands only where its records have it, or where it was seen. If it was never seen, the
  // log changes nothing in its history, except that a stay in which it was absent is a gap.
  spec unlogged = fleet.rebuild(journeys, fragments)
  claim result.start == unlogged.start and result.end == unlogged.end
  claim every name: Text {
    heeds_entries(name, unlogged.spans_of(name), result.spans_of(name), result.entries, result.end)
  }

  // A bike can be passed over just while it's standing and isn't locked.
  claim every _, one in result.bikes { follows_log(one, entries, places_ridden(journeys)) }

  // Each entry is listed, or is left out because it can't be used.
  spec ridden = places_ridden(journeys)
  claim is_permutation(result.entries + result.strays.map(one => one.entry), entries)
  claim every one in result.entries { can_be_used(one, entries, unlogged, ridden) }
  claim every one in result.strays { not can_be_used(one.entry, entries, unlogged, ridden) }

  claim every place: Text {
    result.depots.has(place)
      == (result.stations.has(place) and not journeys.any(one => rides_at(one, place)))
  }

  claim every one: Silence {
    result.silences.all.has(one) == is_silence(one.start, one.end, journeys)
  }

  claim every one: Overhang {
    (result.overhangs.before == one) == is_overhang_before(one, journeys, result.bikes)
      and (result.overhangs.after == one) == is_overhang_after(one, journeys, result.bikes)
  }

  var rebuilt = fleet.rebuild(journeys, fragments)
  trip_places = places_ridden(journeys)
  (log, strays) = sift(entries, rebuilt, trip_places)
  whereabouts.heed_crew(edit rebuilt, fragments, log)
  unexamined = course.bikes_of(rebuilt.histories, log, trip_places)
  stations = station.stations_of(unexamined)
  depots = depots_of(stations.keys(), trip_places)
  bikes = examine_all(unexamined, stations, depots)
  prove every name: Text { spans_in(bikes, name) == rebuilt.spans_of(name) }
  prove every _, one in bikes { follows_log(one, log, trip_places) }
  prove every _, one in bikes { follows_log(one, entries, trip_places) } by {
    locks_ignore_order(one, log, entries, trip_places)
  }

  prove every journey: Journey { rebuilt.times_used(journey) == unlogged.times_used(journey) } by {
    same_journeys_are_shown(
      journey,
      unlogged.spans_of(journey.bike),
      rebuilt.spans_of(journey.bike),
    )
  }

  prove every clash in rebuilt.clashes {
    not stands_during(clash.journey, rebuilt.spans_of(clash.journey.bike))
  }

  prove every journey in journeys { not stands_during(journey, rebuilt.spans_of(journey.bike)) }
  prove every fragment in fragments { rebuilt.heeds(fragment) }

  trip_times = TripTimes(journeys)
  (trips_start, trips_end) = fleet.bounds(journeys.filter_map(one => if one.carrier == :rider {
    some((one.start, one.end))
  } else {
    none
  }))

  Season {
    start: rebuilt.start,
    end: rebuilt.end,
    trips_start,
    trips_end,
    silences: Silences(trip_times),
    overhangs: overhangs_of(trip_times, bikes),
    bikes,
    stations,
    depots,
    clashes: rebuilt.clashes,
    entries: log,
    strays,
  }
}

fn examine_all(
  unexamined: Map<Text, Bike>,
  stations: Map<Text, Station>,
  depots: Set<Text>,
) -> Map<Text, Bike> {
  proved require every name, one in unexamined { one.name == name }
  proved require lists_the_rides(stations, unexamined.values())
  claim every name: Text {
    result.get(name).map(one => (one.history, one.course))
      == unexamined.get(name).map(one => (one.history, one.course))
  }

  claim every name, one in result {
    one.name == name
      and (every spell in one.spells { is_founded(spell, one, result.values(), depots) })
      and one.spells.sum(spell => spell.evidence.passes)
        == times_passed_over(name, one.course.spans, result.values())
      and one.spells.sum(spell => spell.evidence.quick_returns)
        == one.course.spans.count(is_straight_back)
  }

  var bikes = Map<Text, Bike>()
  for name, next in unexamined {
    invariant bikes.values().map(one => one.course)
        + _rest.entry_list().map(item => item.value.course)
      == unexamined.values().map(one => one.course)
    invariant every other, _ in bikes { not _rest.has(other) }

    invariant every other, one in bikes { one.name == other and is_examined(one, stations, depots) }

    invariant every other: Text {
      bikes.get(other).map(one => (one.history, one.course))
        == if _rest.has(other) {
          none
        } else {
          unexamined.get(other).map(one => (one.history, one.course))
        }
    }

    bikes[name] = bike.examine(next, stations, depots)
  }

  prove bikes.values().map(one => one.course) == unexamined.values().map(one => one.course)
  prove lists_the_rides(stations, bikes.values())
  prove every name, one in bikes {
    (every spell in one.spells { is_founded(spell, one, bikes.values(), depots) })
      and pickups_during(one.course.spans, stations)
        == times_passed_over(name, one.course.spans, bikes.values())
  } by {
    spells_are_founded(one, bikes, stations, depots)
  }

  bikes
}

pub spec fn Season.spans_of(self, name: Text) -> [Span] { spans_in(@bikes, name) }

fn depots_of(places: [Text], trip_places: Set<Text>) -> Set<Text> {
  claim every place: Text {
    result.has(place) == (places.has(place) and not trip_places.has(place))
  }

  Set.of(places.filter(place => not trip_places.has(place)))
}

fn places_ridden(journeys: [Journey]) -> Set<Text> {
  claim every place: Text {
    result.has(place) == journeys.any(one => rides_at(one, place))
  }

  var trip_places = Set<Text>()
  for index, journey in journeys {
    invariant every place: Text {
      trip_places.has(place) == journeys[..index].any(one => rides_at(one, place))
    }

    if journey.carrier != :rider { continue }
    trip_places.add(journey.from.station)
    trip_places.add(journey.to.station)
  }

  trip_places
}

// Those that a mechanic could still go and fetch come first, and then the strongest cases.
pub fn Season.suspects(self, strictness: Strictness) -> List<Spell> {
  claim every spell in result { spell.evidence.is_suspect(strictness) }

  // Quiet hours alone never make a bike suspect: riders refused it at least three times.
  claim every spell in result { @bears_out(spell) }

  // Every spell with enough points is listed, just once.
  spec spells = @bikes.values().flat_map(examined => examined.spells)
  claim is_permutation(result, spells.filter(spell => spell.evidence.is_suspect(strictness)))
  claim every later in 0..result.size {
    every earlier in 0..later { may_precede(result[earlier], result[later]) }
  }

  var found = List<Spell>()
  for _, examined in @bikes {
    invariant every spell in found { @bears_out(spell) }

    prove every spell in examined.spells {
      if spell.evidence.is_suspect(strictness) { @bears_out(spell) }
    }

    found.append(examined.spells.filter(spell => spell.evidence.is_suspect(strictness)))
  }

  found.sorted_by(spell => (spell.outcome != :waiting, -spell.evidence.points()))
}

pub spec fn Season.bears_out(self, spell: Spell) -> Bool {
  one = @bikes.get(spell.bike) else return false
  is_founded(spell, one, @bikes.values(), @depots)
    and times_refused(
      one.name,
      one.course.spans[spell.first_span..spell.past_span],
      @bikes.values(),
    ) >= 3
}

spec fn may_precede(one: Spell, other: Spell) -> Bool {
  if (one.outcome == :waiting) != (other.outcome == :waiting) { return one.outcome == :waiting }
  one.evidence.points() >= other.evidence.points()
}

pub data Gap { bike: Text, span: Span }

pub fn Season.gaps(self) -> List<Gap> {
  claim every name, examined in @bikes {
    every span in examined.history.spans {
      if span.state is :gap(_) { result.has(Gap { bike: name, span }) }
    }
  }

  claim every gap in result {
    gap.span.state is :gap(_)
      and @bikes.get(gap.bike) is some(examined)
      and examined.history.spans.has(gap.span)
  }

  var found = List<Gap>()
  for name, examined in @bikes {
    found.append(examined.gaps().map(span => Gap { bike: name, span }))
  }

  found.sorted_by(gap => gap.span.start)
}
