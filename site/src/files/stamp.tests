const quarter_past_eight = 1_775_031_300

test "the usual ways to write a time are read" {
  text =
    each("2026-04-01 08:15", "2026-04-01 8:15", "2026-04-01T08:15:00", "2026-04-01 08:15:00.4280")
  expect parse(text) == Stamp { local: quarter_past_eight, offset: none }
}

test "times with offsets can be put on one clock" {
  text = each(
    "2026-04-01T08:15Z",
    "2026-04-01 08:15:00 UTC",
    "2026-04-01 10:15:00.5+02",
    "2026-04-01 04:45 -0330",
    "2026-04-01T14:00+05:45",
  )
  expect parse(text)?.on_clock(hour) == quarter_past_eight + hour
}

test "anything doubtful is refused" {
  text = each(
    "",
    "4/1/2026 08:15",
    "2026-04-01",
    "2026-02-30 08:15",
    "2026-04-01 8:15 PM",
    "2026-04-01 8:15:00.000 PM",
    "2026-04-01 08:15:00.0 Europe/Paris",
    "2026-04-01 08:15.30",
    "1970-01-01 00:00",
    "9999-12-31 00:00",
    "2026-04-01 08:15+2",
  )
  expect parse(text) is none
}
