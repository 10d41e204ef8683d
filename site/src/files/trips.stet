// Reads the rows of a CSV file of trips or van moves.
import csv
import ../rules/journey { Carrier, Fragment, Journey, Place }
import ./cells { Unreadable, bike_spellings, cell_at, letters, position_of, stamp_of }
import ./sheet { Sheet, SkippedRow, TripRows }

pub table Column | heading: Str   | spellings: Str {
  bike           | "bike"         | bike_spellings
  start          | "start_time"   | "starttime startedat startdate departure pickuptime start"
  from           | "from_station" | "fromstation startstation startstationname fromstationname from startstationid fromstationid"
  from_dock      | "from_dock"    | "fromdock startdock startdockid fromdockid"
  end            | "end_time"     | "endtime endedat enddate stoptime arrival dropofftime end"
  to             | "to_station"   | "tostation endstation endstationname tostationname to endstationid tostationid"
  to_dock        | "to_dock"      | "todock enddock enddockid todockid"
}

// The position of each Column among the headings.
pub fn trip_layout_of(headings: [Text]) -> List<Int?> fails Unreadable {
  var layout = List<Int?>(), missing = List<Text>()
  for column in Column.all {
    position = position_of(headings, column.spellings)
    if position is none and column is not :from_dock | :to_dock { missing.push(column.heading) }
    layout.push(position)
  }

  if not missing.is_empty() {
    fail Unreadable { reason: "It has no column for {missing.join(", ")}." }
  }

  layout
}

data Draft {
  rows: TripRows,
  skipped: List<SkippedRow> = [],
  clock: Int? = none,
  has_bare_time: Bool = false,
}

// Reads the rows that are left in `reader`.
pub fn read_trips(name: Str, edit reader: csv.Reader, layout: [Int?]) -> Sheet {
  var draft = Draft { rows: TripRows { carrier: guess_carrier(name) } }
  while reader.next() { draft.add(Row { cells: reader.row, layout }, reader.line) }
  Draft { rows, skipped, clock, has_bare_time } = take draft
  Sheet { name, rows: :trips(rows), skipped, clock, has_bare_time }
}

fn guess_carrier(file_name: Str) -> Carrier {
  van_words = ["van", "vans", "vanmoves", "moves", "truck", "trucks", "rebalancing"]
  if letters(file_name, " ").words().any(word => van_words.has(word)) { :van } else { :rider }
}

type Row { cells: [Text], layout: [Int?] }

fn Row.optional(self, column: Column) -> Text? { cell_at(@cells, @layout[Int(column)]) }

fn Row.required(self, column: Column) -> Text {
  @optional(column) else fail Unreadable { reason: "It has no {column.heading}." }
}

fn Draft.add(edit self, row: Row, line: Int) {
  journey = @journey_in(row) catch problem {
    @skipped.push(SkippedRow { line, reason: problem.reason })
    if @fragment_in(row) is some(fragment) { @rows.fragments.push(fragment) }
    return
  }

  @rows.journeys.push(journey)
}

fn Draft.journey_in(edit self, row: Row) -> Journey {
  bike = row.required(:bike)
  start = @time_in(row, :start)
  end = @time_in(row, :end)
  if end < start { fail Unreadable { reason: "It ends before it starts." } }
  from = Place { station: row.required(:from), dock: row.optional(:from_dock) }
  to = Place { station: row.required(:to), dock: row.optional(:to_dock) }
  Journey { bike, carrier: @rows.carrier, from, to, start, end }
}

// If the start can't be read, the bike was at least away in the second before it arrived.
fn Draft.fragment_in(edit self, row: Row) -> Fragment? {
  bike = try row.optional(:bike)
  at = @time_in(row, :start) catch _ {
    (@time_in(row, :end) catch _ { return none }) - 1
  }

  Fragment { bike, at }
}

fn Draft.time_in(edit self, row: Row, column: Column) -> Int {
  found = stamp_of(row.required(column))
  if @clock is none { @clock = found.offset }
  if found.offset is none { @has_bare_time = true }
  found.on_clock(@clock)
}
