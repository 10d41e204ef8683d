// What was read from one CSV file.
import ../rules/entry { Entry }
import ../rules/journey { Carrier, Fragment, Journey }

// Trips and van moves have the same columns, so `carrier` is a guess until the person corrects it.
pub data TripRows { carrier: Carrier, journeys: List<Journey> = [], fragments: List<Fragment> = [] }

// The names are as written, with any marks. `is_download` says that it began as the crew's
// download.
pub data LogRows { entries: List<Entry>, is_download: Bool }

pub type Rows = trips(TripRows) | log(LogRows)

pub data SkippedRow { line: Int, reason: Text }

pub data Sheet {
  name: Text,
  rows: Rows,
  skipped: List<SkippedRow>,
  clock: Int?,          // The first offset from UTC in the file. All its times are on that clock.
  has_bare_time: Bool,  // Whether a time was read that has no offset.
}

pub fn Sheet.rows_read(self) -> Int {
  match @rows {
    :trips(trips) => trips.journeys.size
    :log(log) => log.entries.size
  }
}

pub fn Sheet.has_a_trip(self) -> Bool {
  @rows is :trips(trips) and trips.carrier == :rider and not trips.journeys.is_empty()
}
