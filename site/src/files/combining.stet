// Combines the files that were read into one season's records, on one clock.
import ../rules/entry { Entry, Event }
import ../rules/journey { Carrier, Fragment, Journey, Place }
import ./names { Names }
import ./sheet { LogRows, Sheet, TripRows }
import ./stamp

// The logs come last, so that adding one never moves a trip or a van move.
fn first_clock_of(sheets: [Sheet]) -> Int? {
  sheets.filter_map(sheet => if sheet.rows is :log(_) { none } else { sheet.clock }).first()
    else sheets.filter_map(sheet => sheet.clock).first()
}

// The offset from UTC that a file's times are given, where they have none.
pub data ClockGuess { key file: Text, offset: Int }

// There's nothing to guess if all the times have offsets, or none do.
pub fn clock_guesses(sheets: [Sheet]) -> List<ClockGuess> {
  clock = first_clock_of(sheets) else return []
  sheets
    .filter(sheet => sheet.has_bare_time)
    .map(sheet => ClockGuess { file: sheet.name, offset: sheet.clock else clock })
}

pub data Records {
  journeys: List<Journey> = [],
  fragments: List<Fragment> = [],
  entries: List<Entry> = [],
}

// Puts the sheets' records on one clock. Each takes its sheet's carrier, which may have been
// corrected since it was guessed, and an entry takes the names that the other files use.
pub fn combine(sheets: [Sheet]) -> Records {
  // No row is lost, whether it's whole or not, and each is on the first clock that any file has,
  // where the logs come last.
  spec first_clock = sheets
      .filter_map(sheet => if sheet.rows is :log(_) { none } else { sheet.clock })
      .first()
    else sheets.filter_map(sheet => sheet.clock).first()
  claim result.journeys.map(one => timed_journey(one, one.carrier, 0))
    == sheets.flat_map(sheet => timed_journeys(sheet, first_clock))
  claim result.fragments.map(one => timed_fragment(one, 0))
    == sheets.flat_map(sheet => timed_fragments(sheet, first_clock))
  claim result.entries.map(one => timed_entry(one, 0))
    == sheets.flat_map(sheet => timed_entries(sheet, first_clock, Names(sheets)))

  clock = first_clock_of(sheets)
  names = Names(sheets)
  var records = Records {}
  for sheet in sheets {
    shift = stamp.Stamp { local: 0, offset: sheet.clock }.on_clock(clock)
    match sheet.rows {
      :trips(trips) => records.add_trips(trips, shift)
      :log(log) => records.add_log(log, shift, names)
    }
  }

  records
}

fn Records.add_trips(edit self, trips: TripRows, shift: Int) {
  claim @journeys.map(one => timed_journey(one, one.carrier, 0))
    == (old @journeys).map(one => timed_journey(one, one.carrier, 0))
      + trips.journeys.map(one => timed_journey(one, trips.carrier, shift))
  claim @fragments.map(one => timed_fragment(one, 0))
    == (old @fragments).map(one => timed_fragment(one, 0))
      + trips.fragments.map(one => timed_fragment(one, shift))
  claim @entries == old @entries

  for one in trips.journeys {
    @journeys.push(Journey {
      ..one,
      carrier: trips.carrier,
      start: one.start + shift,
      end: one.end + shift,
    })
  }

  for one in trips.fragments { @fragments.push(Fragment { ..one, at: one.at + shift }) }
}

fn Records.add_log(edit self, log: LogRows, shift: Int, names: Names) {
  claim @entries.map(one => timed_entry(one, 0))
    == (old @entries).map(one => timed_entry(one, 0))
      + log.entries.map(one => matched_entry(one, shift, log, names))
  claim @journeys == old @journeys and @fragments == old @fragments

  for one in log.entries {
    (bike, station) = (names.bike_of(one, log), names.station_of(one, log))
    @entries.push(Entry { ..one, bike, station, at: one.at + shift })
  }
}

// A journey, a fragment and an entry, with times that can't overflow as they're moved.
spec data TimedJourney {
  bike: Text,
  carrier: Carrier,
  from: Place,
  to: Place,
  start: Int,
  end: Int,
}

spec data TimedFragment { bike: Text, at: Int }
spec data TimedEntry { bike: Text, at: Int, event: Event, station: Text? }

spec fn timed_journey(one: Journey, carrier: Carrier, shift: Int) -> TimedJourney {
  TimedJourney {
    bike: one.bike,
    carrier,
    from: one.from,
    to: one.to,
    start: one.start + shift,
    end: one.end + shift,
  }
}

spec fn timed_fragment(one: Fragment, shift: Int) -> TimedFragment {
  TimedFragment { bike: one.bike, at: one.at + shift }
}

spec fn timed_entry(one: Entry, shift: Int) -> TimedEntry {
  TimedEntry { bike: one.bike, at: one.at + shift, event: one.event, station: one.station }
}

spec fn matched_entry(one: Entry, shift: Int, log: LogRows, names: Names) -> TimedEntry {
  TimedEntry {
    ..timed_entry(one, shift),
    bike: names.bike_of(one, log),
    station: names.station_of(one, log),
  }
}

spec fn lead(clock: Int?, sheet: Sheet) -> Int {
  if clock is some(wanted) and sheet.clock is some(own) { wanted - own } else { 0 }
}

spec fn timed_journeys(sheet: Sheet, clock: Int?) -> [TimedJourney] {
  :trips(trips) = sheet.rows else return []
  trips.journeys.map(one => timed_journey(one, trips.carrier, lead(clock, sheet)))
}

spec fn timed_fragments(sheet: Sheet, clock: Int?) -> [TimedFragment] {
  :trips(trips) = sheet.rows else return []
  trips.fragments.map(one => timed_fragment(one, lead(clock, sheet)))
}

spec fn timed_entries(sheet: Sheet, clock: Int?, names: Names) -> [TimedEntry] {
  :log(log) = sheet.rows else return []
  log.entries.map(one => matched_entry(one, lead(clock, sheet), log, names))
}
