// Matches the names in a log to those in the other files.
import csv
import ../rules/entry { Entry }
import ./sheet { LogRows, Sheet }

// The bikes and the stations that the trips and van moves name.
pub type Names { bikes: Set<Text>, stations: Set<Text> }

pub fn Names.new(sheets: [Sheet]) -> Names {
  var bikes = Set<Text>(), stations = Set<Text>()
  for sheet in sheets {
    :trips(trips) = sheet.rows else continue
    for one in trips.fragments { bikes.add(one.bike) }
    for one in trips.journeys {
      bikes.add(one.bike)
      stations.add(one.from.station)
      stations.add(one.to.station)
    }
  }

  Names { bikes, stations }
}

pub fn Names.bike_of(self, entry: Entry, log: LogRows) -> Text {
  name_meant(entry.bike, log.is_download, @bikes)
}

pub fn Names.station_of(self, entry: Entry, log: LogRows) -> Text? {
  name_meant(try entry.station, log.is_download, @stations)
}

// The crew's download puts a ' before a name that a spreadsheet might run, but a name can start
// with one too. The other files say which it is, and if they have both or neither, the log's kind
// does.
fn name_meant(cell: Text, is_download: Bool, known: Set<Text>) -> Text {
  claim result == cell or result == csv.unescape_formula(cell)
  claim if known.has(cell) and not is_download { result == cell }

  unmarked = csv.unescape_formula(cell)
  if known.has(cell) != known.has(unmarked) {
    return if known.has(cell) { cell } else { unmarked }
  }

  if is_download { unmarked } else { cell }
}
