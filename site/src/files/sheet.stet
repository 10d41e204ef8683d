// Reads a CSV file of trips or van moves, or the crew's log.
import csv
import unicode
import ../rules/entry { Entry, Event }
import ../rules/journey { Carrier, Fragment, Journey, Place }
import ./log { Names, log_layout_of, read_log }
import ./stamp

// A heading is matched by its letters alone, and earlier spellings are preferred.
pub table Column | heading: Str   | spellings: Str {
  bike           | "bike"         | "bike bikeid bikenumber bikeno vehicleid vehicle"
  start          | "start_time"   | "starttime startedat startdate departure pickuptime start"
  from           | "from_station" | "fromstation startstation startstationname fromstationname from startstationid fromstationid"
  from_dock      | "from_dock"    | "fromdock startdock startdockid fromdockid"
  end            | "end_time"     | "endtime endedat enddate stoptime arrival dropofftime end"
  to             | "to_station"   | "tostation endstation endstationname tostationname to endstationid tostationid"
  to_dock        | "to_dock"      | "todock enddock enddockid todockid"
}

pub data SkippedRow { line: Int, reason: Text }

pub data Sheet {
  name: Text,
  carrier: Carrier,
  is_log: Bool = false,       // A log has only entries, and any other file has none.
  is_download: Bool = false,  // Whether it's a log that began as the crew's download.
  journeys: List<Journey> = [],
  fragments: List<Fragment> = [],
  entries: List<Entry> = [],  // Their names are as written, with any marks.
  skipped: List<SkippedRow> = [],
  clock: Int? = none,  // The first offset from UTC in the file. All its times are on that clock.
  has_bare_time: Bool = false,  // Whether a time was read that has no offset.
}

pub data Unreadable { reason: Text }

pub fn read_sheet(name: Str, text: Str) -> Sheet fails Unreadable {
  read_rows(name, text) catch csv.ParseError(error) {
    fail Unreadable { reason: "It isn't valid CSV, at line {error.line}." }
  }
}

fn read_rows(name: Str, text: Str) -> Sheet {
  separator = csv.guess_separator(text)
  repaired = csv.repair(text, separator, csv.Leniency { quotes: :allow_bare })
  var reader = csv.reader(repaired, separator)
  if not reader.next() { fail Unreadable { reason: "It's empty." } }
  var sheet = Sheet { name, carrier: guess_carrier(name) }
  layout = layout_of(reader.row) catch problem {
    columns = log_layout_of(reader.row) else fail problem
    read_log(edit sheet, edit reader, columns)
    return sheet
  }

  while reader.next() { sheet.add(Row { cells: reader.row, layout }, reader.line) }
  sheet
}

fn guess_carrier(file_name: Str) -> Carrier {
  van_words = ["van", "vans", "vanmoves", "moves", "truck", "trucks", "rebalancing"]
  if letters(file_name, " ").words().any(word => van_words.has(word)) { :van } else { :rider }
}

fn letters(text: Str, filler: Str) -> Text {
  var kept = ""
  for char in text.lower_ascii().chars {
    if char is 'a'..='z' { kept.push_char(char) } else { kept.add(filler) }
  }

  kept
}

pub fn position_of(headings: [Text], spellings: Str) -> Int? {
  plain = headings.map(heading => letters(heading, ""))
  spellings.words().list().filter_map(spelling => plain.find(spelling)).first()
}

// The position of each Column among the headings.
fn layout_of(headings: [Text]) -> List<Int?> {
  var layout = List<Int?>(), missing = List<Text>()
  for column in Column.all {
    position = position_of(headings, column.spellings)
    if position is none and column is not :from_dock | :to_dock { missing.push(column.heading) }
    layout.push(position)
  }

  if not missing.is_empty() {
    fail Unreadable { reason: "It has no column for {missing.join(", ")}." }
  }

  layout
}

// What exports put in a cell that has no value.
const missing_marks = ["", "NULL", "null", "NA", "N/A", "#N/A", "NaN", "nan", "None", "\\N"]

pub fn cell_at(cells: [Text], position: Int?) -> Text? {
  text = unicode.trim(try cells.get(try position))
  if missing_marks.has(text) { none } else { text }
}

pub fn stamp_of(text: Str) -> stamp.Stamp fails Unreadable {
  stamp.parse(text) else fail Unreadable {
    reason: "“{text.first_bytes(40)}” isn't a time such as 2026-04-01 08:15.",
  }
}

type Row { cells: [Text], layout: [Int?] }

fn Row.optional(self, column: Column) -> Text? { cell_at(@cells, @layout[Int(column)]) }

fn Row.required(self, column: Column) -> Text {
  @optional(column) else fail Unreadable { reason: "It has no {column.heading}." }
}

fn Sheet.add(edit self, row: Row, line: Int) {
  journey = @journey_in(row) catch problem {
    @skipped.push(SkippedRow { line, reason: problem.reason })
    if @fragment_in(row) is some(fragment) { @fragments.push(fragment) }
    return
  }

  @journeys.push(journey)
}

fn Sheet.journey_in(edit self, row: Row) -> Journey {
  bike = row.required(:bike)
  start = @time_in(row, :start)
  end = @time_in(row, :end)
  if end < start { fail Unreadable { reason: "It ends before it starts." } }
  from = Place { station: row.required(:from), dock: row.optional(:from_dock) }
  to = Place { station: row.required(:to), dock: row.optional(:to_dock) }
  Journey { bike, carrier: @carrier, from, to, start, end }
}

// If the start can't be read, the bike was at least away in the second before it arrived.
fn Sheet.fragment_in(edit self, row: Row) -> Fragment? {
  bike = try row.optional(:bike)
  at = @time_in(row, :start) catch _ {
    (@time_in(row, :end) catch _ { return none }) - 1
  }

  Fragment { bike, at }
}

fn Sheet.time_in(edit self, row: Row, column: Column) -> Int {
  found = stamp_of(row.required(column))
  if @clock is none { @clock = found.offset }
  if found.offset is none { @has_bare_time = true }
  found.on_clock(@clock)
}

// The logs come last, so that adding one never moves a trip or a van move.
fn first_clock_of(sheets: [Sheet]) -> Int? {
  sheets.filter_map(sheet => if sheet.is_log { none } else { sheet.clock }).first()
    else sheets.filter_map(sheet => sheet.clock).first()
}

// The offset from UTC that a file's times are given, where they have none.
pub data ClockGuess { key file: Text, offset: Int }

// There's nothing to guess if all the times have offsets, or none do.
pub fn clock_guesses(sheets: [Sheet]) -> List<ClockGuess> {
  clock = first_clock_of(sheets) else return []
  sheets
    .filter(sheet => sheet.has_bare_time)
    .map(sheet => ClockGuess { file: sheet.name, offset: sheet.clock else clock })
}

pub data Records {
  journeys: List<Journey> = [],
  fragments: List<Fragment> = [],
  entries: List<Entry> = [],
}

// Puts the sheets' records on one clock. Each takes its sheet's carrier, which may have been
// corrected since it was guessed, and an entry takes the names that the other files use.
pub fn combine(sheets: [Sheet]) -> Records {
  // No row is lost, whether it's whole or not, and each is on the first clock that any file has,
  // where the logs come last.
  spec first_clock = sheets
      .filter_map(sheet => if sheet.is_log { none } else { sheet.clock })
      .first()
    else sheets.filter_map(sheet => sheet.clock).first()
  claim result.journeys.map(one => timed(one, one.carrier, 0))
    == sheets.flat_map(sheet => timed_journeys(sheet, first_clock))
  claim result.fragments.map(one => Away { bike: one.bike, at: one.at })
    == sheets.flat_map(sheet => timed_fragments(sheet, first_clock))
  claim result.entries.map(one => noted(one, 0))
    == sheets.flat_map(sheet => timed_entries(sheet, first_clock, Names(sheets)))

  clock = first_clock_of(sheets)
  names = Names(sheets)
  var records = Records {}
  for sheet in sheets {
    shift = stamp.Stamp { local: 0, offset: sheet.clock }.on_clock(clock)
    for one in sheet.journeys {
      records.journeys.push(Journey {
        ..one,
        carrier: sheet.carrier,
        start: one.start + shift,
        end: one.end + shift,
      })
    }

    for one in sheet.fragments {
      records.fragments.push(Fragment { ..one, at: one.at + shift })
    }

    for one in sheet.entries {
      (bike, station) = (names.bike_of(one, sheet), names.station_of(one, sheet))
      records.entries.push(Entry { ..one, bike, station, at: one.at + shift })
    }
  }

  records
}

// A journey, a fragment and an entry, with times that can't overflow as they're moved.
spec data Timed { bike: Text, carrier: Carrier, from: Place, to: Place, start: Int, end: Int }
spec data Away { bike: Text, at: Int }
spec data Noted { bike: Text, at: Int, event: Event, station: Text? }

spec fn timed(one: Journey, carrier: Carrier, shift: Int) -> Timed {
  Timed {
    bike: one.bike,
    carrier,
    from: one.from,
    to: one.to,
    start: one.start + shift,
    end: one.end + shift,
  }
}

spec fn noted(one: Entry, shift: Int) -> Noted {
  Noted { bike: one.bike, at: one.at + shift, event: one.event, station: one.station }
}

spec fn lead(clock: Int?, sheet: Sheet) -> Int {
  if clock is some(wanted) and sheet.clock is some(own) { wanted - own } else { 0 }
}

spec fn timed_journeys(sheet: Sheet, clock: Int?) -> [Timed] {
  sheet.journeys.map(one => timed(one, sheet.carrier, lead(clock, sheet)))
}

spec fn timed_fragments(sheet: Sheet, clock: Int?) -> [Away] {
  sheet.fragments.map(one => Away { bike: one.bike, at: one.at + lead(clock, sheet) })
}

spec fn timed_entries(sheet: Sheet, clock: Int?, names: Names) -> [Noted] {
  sheet.entries.map(one => Noted {
    ..noted(one, lead(clock, sheet)),
    bike: names.bike_of(one, sheet),
    station: names.station_of(one, sheet),
  })
}
