import ../words
import ./reading { read_sheet }

pub const headings = "bike,start_time,from_station,end_time,to_station\n"

pub fn trips_in(sheet: Sheet) -> TripRows {
  :trips(trips) = sheet.rows else panic("it was read as a log")
  trips
}

pub fn described(one: Journey) -> Text {
  "{one.bike} {words.place(one.from)} {words.clock(one.start)} > {words.place(one.to)} {words.clock(one.end)}"
}

test "columns are found by their usual names, in any order" {
  text =
    "End Station ID;End Station Name;Bike ID;started_at;ended_at;Start Station Name;Start dock\r\n"
      + "7;\"Pier; north\"; 12 ;2026-04-01 08:00;2026-04-01 08:10;Mill;3\r\n"
  expect trips_in(read_sheet("a.csv", text)).journeys.map(described)
    == ["12 Mill, dock 3 08:00 > Pier; north 08:10"]
}

test "a bad row is skipped with its line and a reason" {
  rows = """
    A,2026-04-01 08:00,Mill,2026-04-01 07:00,Pier

    B,2026-04-01 08:00,Mill
    C,4/1/2026,Mill,2026-04-01 09:00,Pier
    D,2026-04-01 08:00,Mill,2026-04-01 09:00,Pier
    """
  sheet = read_sheet("a.csv", headings + rows)
  expect sheet.skipped.map(row => "{row.line}: {row.reason}") == [
    "2: It ends before it starts.",
    "4: It has no end_time.",
    "5: “4/1/2026” isn't a time such as 2026-04-01 08:15.",
  ]
  expect trips_in(sheet).fragments.map(fragment => fragment.bike) == ["A", "B", "C"]
  expect trips_in(sheet).journeys.map(one => one.bike) == ["D"]
}

test "NULL is an empty cell, and not a station's name" {
  sheet = read_sheet("a.csv", headings + "A,2026-04-01 08:00,Mill,2026-04-01 09:00,NULL")
  expect sheet.skipped.map(row => row.reason) == ["It has no to_station."]
  expect trips_in(sheet).fragments.map(one => "{one.bike} {words.clock(one.at)}") == ["A 08:00"]
}

test "NA, as R writes it, is an empty cell" {
  sheet = read_sheet("a.csv", headings + "A,2026-04-01 08:00,NA,2026-04-01 08:02,NA")
  expect sheet.skipped.map(row => row.reason) == ["It has no from_station."]
}

test "however an export marks a missing value, in any column, it's read as an empty cell" {
  // These come from SQL, R, pandas, Python, Excel and Postgres, and the last is a no-break space.
  mark = each("NULL", "null", "NA", "NaN", "nan", "None", "N/A", "#N/A", "\\N", "\u{a0}")
  column = each(0..7)
  expect sheet_with(column, mark) == sheet_with(column, "")
}

fn sheet_with(column: Int, cell: Str) -> Sheet {
  var cells: List<Text> = ["A", "2026-04-01 08:00", "Mill", "1", "2026-04-01 08:10", "Pier", "2"]
  cells[column] = cell
  read_sheet("a.csv", [Column.all.map(one => one.heading).join(","), cells.join(",")].join("\n"))
}

expect read_sheet("a.csv", "") fails Unreadable { reason: "It's empty." }

expect read_sheet("a.csv", "start,end,from") fails Unreadable {
  reason: "It has no column for bike, to_station.",
}

expect read_sheet("a.csv", headings + "\"A") fails Unreadable {
  reason: "It isn't valid CSV, at line 2.",
}

expect guess_carrier("2026_Van-log.csv") == :van and guess_carrier("vancouver.csv") == :rider

test "no text makes the reader of trips panic" (text: Text) {
  _ = read_sheet("a.csv", "{headings}A,2026-04-01 {text}") catch _ { return }
}
