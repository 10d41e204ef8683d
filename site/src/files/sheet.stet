// Reads a CSV file of trips or van moves, or the crew's log.
import csv
import ../rules/entry { Entry }
import ../rules/journey { Carrier, Fragment, Journey, Place }
import ./cells { Unreadable, bike_spellings, cell_at, letters, position_of, stamp_of }
import ./log { log_layout_of, read_log }

pub table Column | heading: Str   | spellings: Str {
  bike           | "bike"         | bike_spellings
  start          | "start_time"   | "starttime startedat startdate departure pickuptime start"
  from           | "from_station" | "fromstation startstation startstationname fromstationname from startstationid fromstationid"
  from_dock      | "from_dock"    | "fromdock startdock startdockid fromdockid"
  end            | "end_time"     | "endtime endedat enddate stoptime arrival dropofftime end"
  to             | "to_station"   | "tostation endstation endstationname tostationname to endstationid tostationid"
  to_dock        | "to_dock"      | "todock enddock enddockid todockid"
}

pub data SkippedRow { line: Int, reason: Text }

pub data Sheet {
  name: Text,
  carrier: Carrier,
  is_log: Bool = false,       // A log has only entries, and any other file has none.
  is_download: Bool = false,  // Whether it's a log that began as the crew's download.
  journeys: List<Journey> = [],
  fragments: List<Fragment> = [],
  entries: List<Entry> = [],  // Their names are as written, with any marks.
  skipped: List<SkippedRow> = [],
  clock: Int? = none,  // The first offset from UTC in the file. All its times are on that clock.
  has_bare_time: Bool = false,  // Whether a time was read that has no offset.
}

pub fn read_sheet(name: Str, text: Str) -> Sheet fails Unreadable {
  read_rows(name, text) catch csv.ParseError(error) {
    fail Unreadable { reason: "It isn't valid CSV, at line {error.line}." }
  }
}

fn read_rows(name: Str, text: Str) -> Sheet {
  separator = csv.guess_separator(text)
  repaired = csv.repair(text, separator, csv.Leniency { quotes: :allow_bare })
  var reader = csv.reader(repaired, separator)
  if not reader.next() { fail Unreadable { reason: "It's empty." } }
  var sheet = Sheet { name, carrier: guess_carrier(name) }
  layout = layout_of(reader.row) catch problem {
    columns = log_layout_of(reader.row) else fail problem
    read_log(edit sheet, edit reader, columns)
    return sheet
  }

  while reader.next() { sheet.add(Row { cells: reader.row, layout }, reader.line) }
  sheet
}

fn guess_carrier(file_name: Str) -> Carrier {
  van_words = ["van", "vans", "vanmoves", "moves", "truck", "trucks", "rebalancing"]
  if letters(file_name, " ").words().any(word => van_words.has(word)) { :van } else { :rider }
}

// The position of each Column among the headings.
fn layout_of(headings: [Text]) -> List<Int?> {
  var layout = List<Int?>(), missing = List<Text>()
  for column in Column.all {
    position = position_of(headings, column.spellings)
    if position is none and column is not :from_dock | :to_dock { missing.push(column.heading) }
    layout.push(position)
  }

  if not missing.is_empty() {
    fail Unreadable { reason: "It has no column for {missing.join(", ")}." }
  }

  layout
}

type Row { cells: [Text], layout: [Int?] }

fn Row.optional(self, column: Column) -> Text? { cell_at(@cells, @layout[Int(column)]) }

fn Row.required(self, column: Column) -> Text {
  @optional(column) else fail Unreadable { reason: "It has no {column.heading}." }
}

fn Sheet.add(edit self, row: Row, line: Int) {
  journey = @journey_in(row) catch problem {
    @skipped.push(SkippedRow { line, reason: problem.reason })
    if @fragment_in(row) is some(fragment) { @fragments.push(fragment) }
    return
  }

  @journeys.push(journey)
}

fn Sheet.journey_in(edit self, row: Row) -> Journey {
  bike = row.required(:bike)
  start = @time_in(row, :start)
  end = @time_in(row, :end)
  if end < start { fail Unreadable { reason: "It ends before it starts." } }
  from = Place { station: row.required(:from), dock: row.optional(:from_dock) }
  to = Place { station: row.required(:to), dock: row.optional(:to_dock) }
  Journey { bike, carrier: @carrier, from, to, start, end }
}

// If the start can't be read, the bike was at least away in the second before it arrived.
fn Sheet.fragment_in(edit self, row: Row) -> Fragment? {
  bike = try row.optional(:bike)
  at = @time_in(row, :start) catch _ {
    (@time_in(row, :end) catch _ { return none }) - 1
  }

  Fragment { bike, at }
}

fn Sheet.time_in(edit self, row: Row, column: Column) -> Int {
  found = stamp_of(row.required(column))
  if @clock is none { @clock = found.offset }
  if found.offset is none { @has_bare_time = true }
  found.on_clock(@clock)
}
