import random
import ../rules/fixtures { ride }
import ../rules/journey { Journey }
import ../rules/season { analyze }
import ../sample/town { opening }
import ../words
import ./combining { clock_guesses, combine }
import ./reading { read_sheet }
import ./trips { trips_in }
import ./writing { journeys_csv, suspects_csv }

const headings = "bike,time,event,station\n"
const trip_headings = "bike,start_time,from_station,end_time,to_station\n"

fn entries_in(sheet: Sheet) -> List<Entry> {
  :log(log) = sheet.rows else panic("it was read as trips")
  log.entries
}

fn described(entry: Entry) -> Text {
  "{entry.bike} {words.clock(entry.at)} {entry.event.name} {entry.station else "-"}"
}

test "a log's columns may be in any order, and its events in capitals or not" {
  text = "Event;Bike ID;Time\n LOCKED ;7;2026-04-01 08:00\nUnlocked;7;2026-04-01T9:30:00\n"
  sheet = read_sheet("van-crew.csv", text)
  expect sheet.rows is :log(_) and sheet.skipped.is_empty()
  expect entries_in(sheet).map(described) == ["7 08:00 locked -", "7 09:30 unlocked -"]
}

test "a file with all of a trip's columns isn't a log, but one with only some of them is" {
  expect read_sheet("a.csv", "time,event,{trip_headings}").rows is :trips(_)
  expect read_sheet("a.csv", "bike,from,until,time,event").rows is :log(_)
  expect read_sheet("a.csv", "bike,time,station") fails Unreadable { .. }
}

test "a bad row is skipped with its line and a reason, and one that says nothing is ignored" {
  rows = """
    A,,,Pier
    A,NULL,NA
    A,soon,locked
    A,,locked
    A,2026-04-01 03:00,painted
    A,2026-04-01 03:00
    A,2026-04-01 03:00,absent,
    ,2026-04-01 03:00,locked
    A,2026-04-01 03:00,absent,Pier
    A,2026-04-01 03:00,seen,
    A,2026-04-01 04:00,SEEN,Mill
    """
  sheet = read_sheet("a.csv", headings + rows)
  expect sheet.skipped.map(row => "{row.line}: {row.reason}") == [
    "4: “soon” isn't a time such as 2026-04-01 08:15.",
    "5: It has no time.",
    "6: “painted” isn't locked, unlocked, mended, sound, absent or seen.",
    "7: It has no event.",
    "8: It says absent, but has no station.",
    "9: It has no bike.",
    "11: It says seen, but has no station.",
  ]
  expect entries_in(sheet).map(described) == ["A 03:00 absent Pier", "A 04:00 seen Mill"]
  expect combine([sheet]).fragments.is_empty()
}

test "a name comes back from the crew's download as it was" {
  name = each("=A", "-5a", "@Home", "'t Zand", "'=A", "007")
  var out = csv.Writer.for_people(',')
  out.write_row([name, "2026-04-01 03:00", "absent", name])
  log = read_sheet("a.csv", headings + out.take_text())
  expect combine([named_trips([name]), log]).entries.map(described)
    == ["{name} 03:00 absent {name}"]
}

test "a hand-written name keeps its apostrophe" {
  expect entries_in(read_sheet("a.csv", headings + "A,2026-04-01 03:00,absent,'t Zand"))[0].station
    == "'t Zand"
}

test "a name that no other file has keeps its apostrophe, for the reason why it's left out" {
  log = read_sheet("a.csv", headings + "A,2026-04-01 03:00,seen,'t Zand 2")
  expect combine([trips(""), log]).entries.map(described) == ["A 03:00 seen 't Zand 2"]
}

// Names are made of so few parts that one is often another with a mark added.
table Part | text: Str {
  mark     | "'"
  equals   | "="
  minus    | "-"
  at       | "@"
  comma    | ","
  digit    | "7"
  word     | "s"
}

type Name = List<Part> where 1 <= it.size <= 4

fn spelled(name: Name) -> Text { name.map(part => part.text).join("") }

// Each name is that of a station, and of a bike that four riders bring straight back there.
fn named_trips(names: [Text]) -> Sheet {
  rides = names.flat_map(name => List.filled_by(4, i => ride(name, name, 10 * i, name, 10 * i + 1)))
  dated = rides.map(one => Journey { ..one, start: opening + one.start, end: opening + one.end })
  read_sheet("trips.csv", journeys_csv(dated))
}

fn download_for(known: Sheet) -> List<List<Text>> {
  csv.rows(suspects_csv(analyze(trips_in(known).journeys).suspects(:balanced)), ',')
}

// The bike and the station of each row, once it's filled in and loaded with the trips.
fn names_read(rows: [List<Text>], known: Sheet) -> List<(Text, Text?)> {
  var out = csv.Writer.for_programs(',')
  out.write_row(rows[0])
  for row in rows[1..] {
    out.write_row(row[..row.size - 2] + ["2026-04-01 03:00", "absent"])
  }

  combine([read_sheet("log.csv", out.take_text()), known]).entries
    .map(one => (one.bike, one.station))
}

const plain_headings: List<Text> = ["bike", "station", "time", "event"]

test "a name in a log is the one in the trips, whether it's typed or comes in the crew's download" (
  drawn: List<Name>,
) {
  var names = List<Text>()
  for name in drawn.flat_map(one => [spelled(one), "'{spelled(one)}"]) {
    if not names.has(name) { names.push(name) }
  }

  known = named_trips(names)
  typed = [plain_headings] + names.map(name => [name, name, "", ""][..].list())
  expect names_read(each(typed, download_for(known)), known)
    == names.map(name => (name, some(name)))
}

test "a name in a log is the one in the trips, if it's typed into the download or copied out of it" (
  drawn: Name,
) {
  name = spelled(drawn)
  known = named_trips([name])
  var download = download_for(known)
  copied: List<List<Text>> = [plain_headings, [download[1][0], download[1][2], "", ""]]
  download[1][0] = name
  download[1][2] = name
  expect names_read(each(download, copied), known) == [(name, some(name))]
}

fn trips(suffix: Str) -> Sheet {
  read_sheet(
    "trips.csv",
    "{trip_headings}A,2026-04-01 08:00{suffix},Mill,2026-04-01 08:10{suffix},Pier",
  )
}

test "a log is put on the trips' clock, and never moves them, even if it's loaded first" {
  log = read_sheet("log.csv", headings + "A,2026-04-01 07:00Z,locked")
  others = [trips(""), trips("+02:00")]
  records = combine([log] + others)
  expect records.entries.map(described) == ["A 09:00 locked -"]
  expect records.journeys == combine(others).journeys
}

test "mixed clocks are warned of, whether the log or the trips have the offset" {
  bare = read_sheet("log.csv", headings + "A,2026-04-01 07:00,painted")
  zoned = read_sheet("log.csv", headings + "A,2026-04-01 07:00+01:00,locked")
  expect clock_guesses([bare, trips("+01:00")]).map(one => (one.file, one.offset))
    == [("log.csv", 3600)]
  expect clock_guesses([zoned, trips("")]).map(one => (one.file, one.offset))
    == [("trips.csv", 3600)]
  expect clock_guesses([bare, trips("")]).is_empty()
    and clock_guesses([zoned, trips("Z")]).is_empty()
}

test "the order of a log's rows changes no time, whatever their offsets" (
  times: List<(u8, u8)>,
  seed: Int,
) {
  var rows = times.map(((at, zone)) => {
    "A,2026-04-01 0{at % 4}:00{["", "Z", "+01:00", "-02:00"][zone % 4]},locked"
  })

  before = times_in(rows)
  var rng = random.new(seed)
  rng.shuffle(edit rows)
  expect times_in(rows) == before
}

fn times_in(rows: [Text]) -> List<Int> {
  log = read_sheet("log.csv", headings + rows.join("\n"))
  combine([log, trips("")]).entries.map(entry => entry.at).sorted()
}

test "no text makes the reader of logs panic" (text: Text) {
  _ = read_sheet("a.csv", "{headings}A,2026-04-01 03:00,{text}") catch _ { return }
}
