// Sets aside the crew's entries that can't be used.
import ./entry { Entry, in_order, is_in_order }
import ./fleet { Fleet }
import ./history { Span }
import ./journey { Journey }
import ./terms { can_be_used, fits_the_records, is_station }

pub type Flaw = unknown_bike | unknown_station | too_early | under_way(Journey) | contradicted

pub data Stray { entry: Entry, flaw: Flaw }

// Gives the entries that can be used, and then the rest, each in order.
pub fn sift(entries: [Entry], fleet: Fleet, trip_places: Set<Text>) -> (List<Entry>, List<Stray>) {
  claim is_in_order(result.0) and is_permutation(result.0 + result.1.map(one => one.entry), entries)
  claim every one in result.0 { can_be_used(one, entries, fleet, trip_places) }
  claim every one in result.1 { not can_be_used(one.entry, entries, fleet, trip_places) }
  claim every one in entries {
    result.0.has(one) == can_be_used(one, entries, fleet, trip_places)
  }

  log = in_order(entries)
  stations = if log.any(one => one.event == :seen) {
    visited(fleet, trip_places)
  } else {
    Set<Text>()
  }

  prove every one in log {
    if one.event == :seen {
      (flaw_of(one, fleet, stations) is none) == fits_the_records(one, fleet, trip_places)
    }
  }

  sightings = log.filter(one => one.event == :seen and flaw_of(one, fleet, stations) is none)
  prove every one: Entry {
    sightings.has(one)
      == (entries.has(one) and one.event == :seen and fits_the_records(one, fleet, trip_places))
  }

  disputed = contradictions(sightings)
  var kept = List<Entry>(), strays = List<Stray>()
  for index, entry in log {
    invariant kept == log[..index].filter(one => can_be_used(one, entries, fleet, trip_places))
    invariant strays.map(one => one.entry)
      == log[..index].filter(one => not can_be_used(one, entries, fleet, trip_places))

    proof rivals_decide(entry, sightings, entries, fleet, trip_places)
    if flaw_of(entry, fleet, stations) is some(flaw) {
      strays.push(Stray { entry, flaw })
    } else if entry.event == :seen and disputed.has((entry.bike, entry.at)) {
      strays.push(Stray { entry, flaw: :contradicted })
    } else {
      kept.push(entry)
    }
  }

  (kept, strays)
}

// The bikes and times for which these sightings give more than one station.
fn contradictions(sightings: [Entry]) -> Set<(Text, Int)> {
  claim every one in sightings { result.has((one.bike, one.at)) == has_rival(one, sightings) }

  var firsts = Map<(Text, Int), Entry>(), found = Set<(Text, Int)>()
  for index, sighting in sightings {
    invariant every when, first in firsts {
      when == (first.bike, first.at) and sightings.has(first)
    }

    invariant every one in sightings[..index] {
      found.has((one.bike, one.at))
        or (firsts.get((one.bike, one.at)) is some(first) and first.station == one.station)
    }

    invariant every when: (Text, Int) {
      if found.has(when) {
        firsts.get(when) is some(first) and any other in sightings {
          when == (other.bike, other.at) and other.station != first.station
        }
      }
    }

    first = firsts.get_or_insert((sighting.bike, sighting.at), sighting)
    if first.station != sighting.station { found.add((sighting.bike, sighting.at)) }
  }

  found
}

// A place that only a left-out trip names isn't a station, and an entry mustn't make it one.
fn visited(fleet: Fleet, trip_places: Set<Text>) -> Set<Text> {
  claim every place: Text { result.has(place) == is_station(place, fleet, trip_places) }

  var stations = Set<Text>()
  for _, history in fleet.histories {
    spec earlier = stations
    for index, span in history.spans {
      invariant every place: Text {
        stations.has(place)
          == (earlier.has(place)
            or (trip_places.has(place)
              and history.spans[..index].any(one => one.from.station == place)))
      }

      if trip_places.has(span.from.station) { stations.add(span.from.station) }
    }
  }

  stations
}

fn flaw_of(entry: Entry, fleet: Fleet, stations: Set<Text>) -> Flaw? {
  history = fleet.histories.get(entry.bike) else return :unknown_bike
  if entry.event != :seen { return none }
  station = entry.station else return :unknown_station
  if not stations.has(station) { return :unknown_station }
  span = history.span_at(min(entry.at, fleet.end)) else return :too_early
  :moving(carrier) = span.state else return none

  // It takes effect as the journey ends, when the records have the bike at the journey's station.
  Span { from, to, start, end, .. } = span
  if to.station == station { return none }
  :under_way(Journey { bike: entry.bike, carrier, from, to, start, end })
}

proof fn rivals_decide(
  entry: Entry,
  sightings: [Entry],
  entries: [Entry],
  fleet: Fleet,
  trip_places: Set<Text>,
) {
  require every one: Entry {
    sightings.has(one)
      == (entries.has(one) and one.event == :seen and fits_the_records(one, fleet, trip_places))
  }

  claim if sightings.has(entry) {
    can_be_used(entry, entries, fleet, trip_places) == not has_rival(entry, sightings)
  }
}

spec fn has_rival(one: Entry, sightings: [Entry]) -> Bool {
  any other in sightings {
    other.bike == one.bike and other.at == one.at and other.station != one.station
  }
}
