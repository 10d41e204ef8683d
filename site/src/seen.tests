import test_tabs { BrowserTab, css, role }
import ./page_steps { click_chart, load_file, open_logged, open_season, path_of, rows }
import ./rules/fixtures { logged, pier_trips }

with test_tabs

// A rides to Lido by 00:05, and B comes and goes at Pier until 08:20.
fn open_with_log(log: [Text]) -> BrowserTab {
  tab = open_season(pier_trips(left_at: "Lido"))
  load_file(tab, "log.csv", "bike,time,event,station\n{log.join("\n")}")
  tab
}

const absent = "A,2026-04-01 00:30,absent,Lido"
const seen = "A,2026-04-01 01:00,Seen,Pier"

test "a bike that's seen is back on the page" {
  tab = open_with_log([absent, seen])
  expect tab.texts(css(".case"))
    == ["Bike A Still out 22 points Pier · since Apr 1 Passed over 22 times"]
  expect tab.texts(css(".summary b")) == ["1", "3.7", "26", "2", "3", "0", "1"]
  expect rows(tab, "Gaps") == ["A Wed Apr 1, 00:05 55 min Lido Pier The crew didn't find it"]
  expect tab.texts(css(".entries li"))
    == ["Apr 1, 2026, 00:30 Absent · Lido", "Apr 1, 2026, 01:00 Seen · Pier"]
  expect path_of(tab, ".followed .entry") == "M60.0 0h0M120.0 0h0"
  expect path_of(tab, ".followed .suspect-stay") == "M120.0 0H1000.0"
  expect path_of(tab, ".thread .gap") == "M10.0 0.50L120.0 2.50"
  tab.click("Download for the crew")
  expect tab.downloads().map(file => file.name) == ["suspect-bikes-2026-04-01.csv"]
  expect rows(tab, "Crew's log")[1] == "A Apr 1, 2026, 01:00 Seen Pier"
  tab.click(css("tbody tr:nth-child(2) button"))
  expect tab.texts(css(".rack h2")) == ["Pier Wed Apr 1, 01:00"]
}

test "a bike that was locked is shown locked where it's seen" {
  tab = open_with_log([absent, seen, "A,2026-04-01 00:20,locked", "A,2026-04-01 03:00,unlocked"])
  click_chart(tab, "Timeline of all stations", 0.251, 0.85)
  expect tab.texts(css(".rack h2")) == ["Pier Wed Apr 1, 02:05"]
  expect tab.texts(css(".parked")) == ["A Locked", "B"] and tab.count(css(".case")) == 0
}

test "a sighting confirms a stay, and doesn't shorten it" {
  tab = open_with_log([seen, "A,2026-04-01 03:00,seen,Pier", "A,2026-04-05 09:00,seen,Pier"])
  for across in [0.2, 0.8] {
    click_chart(tab, "Timeline of bike A", across, 0.5)
    expect tab.has_text(css(".whereabouts"), "standing at Pier, for 7 h 20 min in all")
  }
}

test "an entry that can't be used is left out, with its reason" {
  tab = open_with_log([
    absent,
    "A,2026-04-01 01:00,seen,",
    "A,2026-04-01 01:00,seen,pier",
    "A,2026-03-31 23:00,seen,Mill",
  ])
  expect rows(tab, "Left out") == [
    "log.csv, line 3 It says seen, but has no station.",
    "Bike A's entry “seen”, Mar 31, 2026, 23:00 It's from before the bike's first record.",
    "Bike A's entry “seen”, Apr 1, 2026, 01:00 No trip that was kept uses “pier”.",
  ]
  expect tab.texts(css(".summary li"))[4..]
    == ["3 stations", "0 depots", "1 gap", "3 rows left out"]
  expect rows(tab, "All bikes").has("A 1 0 0 1 0")
  expect rows(tab, "Crew's log") == ["A Apr 1, 2026, 00:30 Absent Lido"]
}

test "a sighting that would put a bike in two places is left out" {
  tab = open_with_log([
    "A,2026-04-01 00:02,seen,Pier",
    "A,2026-04-01 01:00,seen,Pier",
    "A,2026-04-01 01:00,seen,Mill",
  ])
  twice = "Bike A's entry “seen”, Apr 1, 2026, 01:00 Another entry has it at another station then."
  expect rows(tab, "Left out") == [
    "Bike A's entry “seen”, Apr 1, 2026, 00:02 The bike was on a trip to Lido, Wed Apr 1, 00:00 – 00:05.",
    twice,
    twice,
  ]
}

const avenue = "'s-Gravendijkwal 12"

test "a bike can be seen at a station whose name starts with an apostrophe" {
  tab = open_logged(pier_trips(left_at: "Lido", ridden_from: avenue), [
    logged("A", :absent, 30, "Lido"),
    logged("A", :seen, 60, avenue),
  ])
  expect tab.texts(css(".case"))
    == ["Bike A Still out 22 points {avenue} · since Apr 1 Passed over 22 times"]
  expect rows(tab, "Left out").is_empty()
}

test "a bike can be absent from a station with an apostrophe, in a typed log or the crew's download" {
  tab = open_season(pier_trips(left_at: avenue, ridden_from: avenue))
  tab.click("Download for the crew")
  filled_in = tab.downloads()[0].text().replace(`"24","",""`, "24,2026-04-01 08:00,absent")
  typed = "bike,time,event,station\nA,2026-04-01 08:00,absent,{avenue}"
  load_file(tab, "log.csv", each(filled_in, typed))
  expect tab.count(css(".case")) == 0 and tab.is_visible("1 gap")
}
