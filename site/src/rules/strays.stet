// Sets aside the crew's entries that can't be used.
import ./entry { Entry }
import ./fleet { Fleet }
import ./history { Span }
import ./journey { Journey }

pub type Flaw = unknown_bike | unknown_station | too_early | under_way(Journey) | contradicted

pub data Stray { entry: Entry, flaw: Flaw }

// Gives the entries that can be used, in the same order, and then the rest. `public` has the places
// that trips use.
pub fn sift(log: [Entry], fleet: Fleet, public: Set<Text>) -> (List<Entry>, List<Stray>) {
  stations = if log.any(one => one.event == :seen) { visited(fleet, public) } else { Set<Text>() }
  var seen_at = Map<(Text, Int), Set<Text?>>()
  for entry in log {
    if entry.event == :seen and flaw_of(entry, fleet, stations) is none {
      seen_at.get_or_insert((entry.bike, entry.at), Set()).add(entry.station)
    }
  }

  var kept = List<Entry>(), strays = List<Stray>()
  for entry in log {
    if flaw_of(entry, fleet, stations) is some(flaw) {
      strays.push(Stray { entry, flaw })
    } else if entry.event == :seen and seen_at.get((entry.bike, entry.at))?.size != 1 {
      strays.push(Stray { entry, flaw: :contradicted })
    } else {
      kept.push(entry)
    }
  }

  (kept, strays)
}

// A place that only a left-out trip names isn't a station, and an entry mustn't make it one.
fn visited(fleet: Fleet, public: Set<Text>) -> Set<Text> {
  var stations = Set<Text>()
  for _, history in fleet.histories {
    for span in history.spans {
      if public.has(span.from.station) { stations.add(span.from.station) }
    }
  }

  stations
}

fn flaw_of(entry: Entry, fleet: Fleet, stations: Set<Text>) -> Flaw? {
  history = fleet.histories.get(entry.bike) else return :unknown_bike
  if entry.event != :seen { return none }
  station = entry.station else return :unknown_station
  if not stations.has(station) { return :unknown_station }
  span = history.span_at(min(entry.at, fleet.end)) else return :too_early
  :moving(carrier) = span.state else return none

  // It takes effect as the journey ends, when the records have the bike at the journey's station.
  Span { from, to, start, end, .. } = span
  if to.station == station { return none }
  :under_way(Journey { bike: entry.bike, carrier, from, to, start, end })
}
