// The numbered cases are those of the ticket for `seen`.
import test_tabs { BrowserTab, css, role }
import ./harbor { choose_file, open_season, show_season }
import ./rules/fixtures { ride, shuttle }

with test_tabs

// A rides to Lido by 00:05, and B comes and goes at Pier until 08:20.
fn open_with_log(log: [Text]) -> BrowserTab {
  tab = open_season([ride("A", "Mill", 0, "Lido", 5)] + shuttle("B", "Pier", 10, 25))
  tab.click("Load your data")
  choose_file(tab, "log.csv", "bike,time,event,station\n{log.join("\n")}")
  show_season(tab)
  tab
}

fn rows(tab: BrowserTab, topic: Str) -> List<Text> {
  tab.click(role(:tab, topic))
  tab.texts(css("tbody tr"))
}

const absent = "A,2026-04-01 00:30,absent,Lido"

test "case 7: an entry that can't be used is left out, with its reason" {
  tab = open_with_log([
    absent,
    "A,2026-04-01 01:00,seen,",
    "A,2026-04-01 01:00,seen,pier",
    "A,2026-03-31 23:00,seen,Mill",
  ])
  expect rows(tab, "Left out") == [
    "log.csv, line 3 It says seen, but has no station.",
    "Bike A's entry “seen”, Mar 31, 2026, 23:00 It's from before the bike's first record.",
    "Bike A's entry “seen”, Apr 1, 2026, 01:00 No trip that was kept uses “pier”.",
  ]
  expect tab.texts(css(".summary li"))[4..]
    == ["3 stations", "0 depots", "1 gap", "3 rows left out"]
  expect rows(tab, "All bikes").has("A 1 0 0 1 0")
  expect rows(tab, "Crew's log") == ["A Apr 1, 2026, 00:30 Absent Lido"]
}

test "so is one that would put a bike in two places" {
  tab = open_with_log([
    "A,2026-04-01 00:02,seen,Pier",
    "A,2026-04-01 01:00,seen,Pier",
    "A,2026-04-01 01:00,seen,Mill",
  ])
  twice = "Bike A's entry “seen”, Apr 1, 2026, 01:00 Another entry has it at another station then."
  expect rows(tab, "Left out") == [
    "Bike A's entry “seen”, Apr 1, 2026, 00:02 The bike was on a trip to Lido, Wed Apr 1, 00:00 – 00:05.",
    twice,
    twice,
  ]
}
