import test_tabs { BrowserTab, css, role }
import ./page_steps { choose_file, load_file, open_logged, open_season, rows }
import ./rules/fixtures { logged, pier_trips, ride }

with test_tabs

fn crew_file(tab: BrowserTab) -> Text {
  tab.click("Download for the crew")
  tab.downloads().last()?.text() else panic("nothing was downloaded")
}

test "a suspect that's locked or checked is listed so, and isn't still out" {
  set_time_limit(120s)
  (word, label, dates, hours) = each(
    ("Locked", "Locked", "since Apr 1", "3.6"),
    ("MENDED", "Mended", "Apr 1 – Apr 1", "3.6"),
    ("sound", "Found sound", "Apr 1 – Apr 1", "0.0"),
  )
  tab = open_season(pier_trips())
  load_file(tab, "log.csv", "bike,time,event\nA,2026-04-01 07:00,{word}")
  expect tab.texts(css(".case")) == ["Bike A {label} 20 points Pier · {dates} Passed over 21 times"]
  expect tab.texts(css(".summary b"))[..2] == ["0", hours]
}

test "a bike that the crew didn't find is listed among the gaps" {
  tab = open_logged(pier_trips(), [logged("A", :absent, 540, "Pier")])
  expect rows(tab, "Gaps") == ["A Wed Apr 1, 00:05 8 h 15 min Pier The crew didn't find it"]
  expect tab.count(css(".case")) == 0
}

test "the crew's file loads as a log, whether or not it's been filled in" {
  set_time_limit(120s)
  tab = open_season(pier_trips())
  (figures, blank) = (tab.texts(css(".summary li")), crew_file(tab))
  expect blank.lines()[0].ends_with(",points,time,event")
  load_file(tab, "suspect-bikes.csv", blank)
  expect tab.texts(css(".summary li")) == figures and crew_file(tab) == blank

  load_file(tab, "suspect-bikes.csv", blank.replace(",24,,", ",24,2026-04-05 09:00,mended"))
  mended = "A,Mended,Pier,,2026-04-01 00:05:00,2026-04-01 08:20:00,25,0,24,,"
  expect crew_file(tab).lines()[1..] == [mended]
  expect tab.texts(css(".summary b"))[..2] == ["0", "4.3"] and tab.count(css(".silences")) == 0

  at = "2026-04-01 03:00"
  load_file(tab, "more.csv", "bike,time,event\nZ,{at},locked\nA,{at},painted\nA,{at},absent")
  expect rows(tab, "Left out") == [
    "more.csv, line 3 “painted” isn't locked, unlocked, mended, sound, absent or seen.",
    "more.csv, line 4 It says absent, but has no station.",
    "Bike Z's entry “locked”, Apr 1, 2026, 03:00 The bike has no trip or van move.",
  ]
  expect tab.texts(css(".summary li"))[1..] == figures[1..] + ["3 rows left out"]
  expect crew_file(tab).lines()[1..] == [mended]
  expect rows(tab, "Crew's log") == ["A Apr 5, 2026, 09:00 Mended Pier"]
}

test "the crew's file is named by the season's last day, which a later entry doesn't move" {
  set_time_limit(120s)
  (end, name) = each((1439, "suspect-bikes-2026-04-01.csv"), (1445, "suspect-bikes-2026-04-02.csv"))
  trips = pier_trips() + [ride("C", "Mill", 1430, "Mill", end)]
  tab = open_logged(trips, [logged("A", :mended, 9000)])
  tab.click("Download for the crew")
  expect tab.downloads().map(file => file.name) == [name]
}

test "the entries are listed in order, even those that change nothing, and lead to the timeline" {
  tab = open_logged(pier_trips(), [
    logged("A", :locked, 240), logged("A", :unlocked, 240), logged("B", :absent, 100, "Mill"),
  ])
  expect rows(tab, "Crew's log") == [
    "B Apr 1, 2026, 01:40 Absent Mill",
    "A Apr 1, 2026, 04:00 Unlocked",
    "A Apr 1, 2026, 04:00 Locked",
  ]
  tab.click(css("tbody tr:nth-child(3) button"))
  expect tab.texts(css(".rack h2")) == ["Pier Wed Apr 1, 04:00"]
  expect tab.texts(css(".followed b")) == ["Bike A"]
}

test "the loader says that a file is a log, warns of its clock, and still asks for trips" {
  tab = open_season(pier_trips())
  tab.click(role(:tab, "Crew's log"))
  expect tab.is_visible("There are no entries. You can load a log with your trips.")
  tab.click("Load your data")
  choose_file(tab, "log.csv", "bike,time,event\nA,2026-04-01 07:00Z,locked\nA,soon,locked\nA,,")
  expect tab.texts(css(".sheets li"))[2]
    == "log.csv 1 row read, 1 skipped. Line 3: “soon” isn't a time such as 2026-04-01 08:15. Crew's log"
  expect tab.texts(css(".clocks li"))
    == ["trips.csv has times with no offset, which will be taken as UTC."]
  tab.click("Remove trips.csv")
  expect tab.is_disabled("Show this season")
}
