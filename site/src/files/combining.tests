import ../words
import ./reading { read_sheet }
import ./trips { described, headings }

test "files in different zones are put on the first one's clock" {
  trips =
    read_sheet("trips.csv", headings + "A,2026-04-01 08:00+02:00,Mill,2026-04-01 07:10+01:00,Pier")
  moves = read_sheet("vans.csv", headings + "A,2026-04-01 07:00Z,Pier,2026-04-01 07:30Z,Zoo")
  expect combine([trips, moves]).journeys.map(described)
    == ["A Mill 08:00 > Pier 08:10", "A Pier 09:00 > Zoo 09:30"]
}

test "an incomplete row is put on the first file's clock" {
  first = read_sheet("a.csv", headings + "A,2026-04-01 08:00+02:00,Mill\nB,2026-04-01 07:30Z,Mill")
  second = read_sheet("b.csv", headings + "C,2026-04-01 05:00-03:00,Pier")
  expect combine([first, second]).fragments.map(one => "{one.bike} {words.clock(one.at)}")
    == ["A 08:00", "B 09:30", "C 10:00"]
}

test "a row with only an end time says that the bike was away just before it" {
  first = read_sheet("a.csv", headings + "A,2026-04-01 08:00Z,Mill,2026-04-01 08:10Z,Pier")
  second = read_sheet("b.csv", headings + "B,,,2026-04-01 11:00+02:00,Pier\nC,,Mill,,Pier")
  expect combine([first, second]).fragments.map(one => "{one.bike} {words.timestamp(one.at)}")
    == ["B 2026-04-01 08:59:59"]
}

table Zone | suffix: Str {
  bare     | ""
  utc      | "Z"
  west     | "-04:00"
  east     | "+05:45"
}

// A row with no end is incomplete.
data Zoned { start: Zone, end: Zone? }

fn zoned_sheet(name: Str, rows: [Zoned], for_bare: Str) -> Sheet {
  var text: Text = headings
  for row in rows {
    end = row.end.map(zone => "2026-04-02 08:00{suffix_of(zone, for_bare)}") else ""
    text.add("A,2026-04-01 08:00{suffix_of(row.start, for_bare)},Mill,{end},Pier\n")
  }

  read_sheet(name, text)
}

fn suffix_of(zone: Zone, for_bare: Str) -> Text {
  if zone == :bare { for_bare } else { zone.suffix }
}

type ZonedFiles = List<List<Zoned>> where it.size <= 4

test "the files that are warned of are read just as if they gave the offsets in the warning" (
  files: ZonedFiles,
) {
  zones = files.map(rows => rows.flat_map(row => [row.start, row.end else row.start]))
  is_mixed = zones.any(own => own.any(zone => zone != :bare))
  sheets = List.filled_by(files.size, i => zoned_sheet("{i}", files[i], ""))
  var spelled_out = List<Sheet>()
  for i, rows in files {
    guess = clock_guesses(sheets).first_where(one => one.file == "{i}")
    expect (guess is not none) == (is_mixed and zones[i].has(:bare))
    suffix =
      guess.map(one => words.utc_offset(one.offset).replace("UTC-", "-").replace("UTC+", "+"))
    spelled_out.push(zoned_sheet("{i}", rows, suffix else ""))
  }

  expect combine(spelled_out) == combine(sheets)
}
