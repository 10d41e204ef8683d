import test_tabs { BrowserTab, css, open_tab, role }
import ./harbor { harbor_trips, open_harbor }
import ./page_steps { choose_file, csv_of, load_file, show_season }
import ./rules/fixtures { pier_trips, ride }

with test_tabs

test "loaded files replace the sample, until it's brought back" {
  tab = open_harbor()
  expect tab.texts(css(".source")) == ["trips.csv, vans.csv"]
  expect tab.texts(css(".summary li")) == [
    "1 suspect still out",
    "11.7 hours only looked stocked",
    "25 rides",
    "4 bikes",
    "3 stations",
    "1 depot",
    "1 gap",
  ]
  tab.click("Load your data")
  tab.click("Back to the sample")
  expect tab.texts(css(".period")) == ["Apr 1 – Jun 30, 2026"]
}

test "a file that can't be used says why, and leaves the season alone" {
  tab = open_tab("/")
  tab.add_file("photo.csv", "text/csv", [255, 216, 255])
  tab.drop_files(css("h1"), ["photo.csv"])
  expect tab.texts(role(:alert)) == ["photo.csv wasn't added. It isn't UTF-8 text."]
  choose_file(tab, "short.csv", "bike,start,end,from")
  expect tab.texts(role(:alert)) == ["short.csv wasn't added. It has no column for to_station."]
  expect tab.is_disabled("Show this season")
  tab.click("Cancel")
  expect tab.is_visible("Sample: Port Alder, a made-up town")
}

test "a file that's chosen twice counts once, and van moves alone aren't a season" {
  tab = open_tab("/")
  tab.click("Load your data")
  for _ in 0..2 {
    choose_file(tab, "april.csv", csv_of(harbor_trips()) + "Z,soon\r\n")
  }

  expect tab.texts(css(".sheets small"))
    == ["25 rows read, 1 skipped. Line 27: “soon” isn't a time such as 2026-04-01 08:15."]
  expect tab.is_enabled("Show this season")
  tab.type("What april.csv holds", "Van moves")
  expect tab.is_disabled("Show this season") and tab.is_visible("Add a file of trips to go on.")
  tab.click("Remove april.csv")
  expect tab.count(css(".sheets li")) == 0
}

test "a bike that left on a trip with no end is in a gap, where nobody passes it over" {
  tab = open_tab("/")
  load_file(tab, "trips.csv", csv_of(harbor_trips()) + "A,2026-04-01 00:09,Pier,,,,\r\n")
  expect tab.is_visible("No bike was refused often enough to reach 20 points.")
  tab.click(role(:tab, "Gaps"))
  expect tab.texts(css("tbody tr"))[0]
    == "A Wed Apr 1, 00:08 7 h 22 min Pier Its next record is incomplete"
}

test "a bike whose trip was under way when the file was made isn't still out" {
  (name, cases) = each(("A", List<Text>()), ("B", ["Bike A Still out 24 points"]))
  tab = open_tab("/")
  load_file(tab, "trips.csv", csv_of(pier_trips()) + "{name},2026-04-01 08:21,Pier,,,,\r\n")
  expect tab.texts(css(".case-title")) == cases
  expect tab.texts(css(".summary li"))[6..] == ["1 gap", "1 row left out"]
  expect tab.texts(css(".period")) == ["Wed Apr 1, 00:00 – 08:20"]
}

test "a file's rows count as what it's said to hold, whatever its name" {
  tab = open_tab("/")
  tab.click("Load your data")
  choose_file(tab, "trips.csv", csv_of(harbor_trips()))
  choose_file(tab, "crew.csv", csv_of([ride("A", "Pier", 600, "Shop", 630)]))
  tab.type("What crew.csv holds", "Van moves")
  show_season(tab)
  expect tab.texts(css(".case-title")) == ["Bike A Collected 25 points"]
}

test "a corrected file still holds what it was said to, and is said to replace the old one" {
  tab = open_tab("/")
  tab.click("Load your data")
  choose_file(tab, "trips.csv", csv_of(harbor_trips()))
  choose_file(tab, "crew.csv", csv_of([ride("A", "Pier", 600, "Shpo", 630)]))
  tab.type("What crew.csv holds", "Van moves")
  choose_file(tab, "crew.csv", csv_of([ride("A", "Pier", 600, "Shop", 630)]))
  notices = tab.texts(css(".loader [role=status].alert"))
  show_season(tab)
  expect tab.texts(css(".case-title")) == ["Bike A Collected 25 points"]
  expect notices == ["crew.csv replaced the earlier file of that name. To use both, rename one."]
}

test "what a file holds changes only when the person changes it" {
  (name, kind, value) = each(("crew.csv", "Van moves", "van"), ("van-nuys.csv", "Trips", "rider"))
  text = csv_of(harbor_trips())
  tab = open_harbor()
  tab.click("Load your data")
  choose_file(tab, name, text)
  tab.type("What {name} holds", kind)
  for step in 0..7 {
    match step {
      0 => choose_file(tab, "other.csv", text)
      1 => choose_file(tab, "trips.csv", text)
      2 => tab.click("Remove vans.csv")
      3 => choose_file(tab, name, "not,a,season")
      4 => choose_file(tab, name, text)
      5 => tab.click("Cancel")
      else => show_season(tab)
    }

    if step >= 5 { tab.click("Load your data") }
    expect tab.value("What {name} holds") == value
  }
}

test "what a file holds is remembered while a log has its name, and forgotten when it's removed" {
  text = csv_of(pier_trips())
  tab = open_tab("/")
  tab.click("Load your data")
  choose_file(tab, "crew.csv", text)
  tab.type("What crew.csv holds", "Van moves")
  choose_file(tab, "crew.csv", "bike,time,event")
  expect tab.texts(css(".sheets .badge")) == ["Crew's log"]
  choose_file(tab, "crew.csv", text)
  expect tab.value("What crew.csv holds") == "van"
  tab.click("Remove crew.csv")
  choose_file(tab, "crew.csv", text)
  expect tab.value("What crew.csv holds") == "rider"
}

// A file with a row for each of these offsets, which follows both of the row's times.
fn file_with(offsets: [Str]) -> Text {
  rows = offsets.map(one => "V,2026-04-01 09:00{one},Shop,,2026-04-01 09:30{one},Mill,\r\n")
  csv_of([]) + rows.join("")
}

fn clock_warnings(tab: BrowserTab) -> List<Text> { tab.texts(css(".clocks li")) }

test "a warning of mixed clocks follows the files, and doesn't stop the season being shown" {
  as_utc: List<Text> = ["trips.csv has times with no offset, which will be taken as UTC."]
  tab = open_tab("/")
  tab.click("Load your data")
  choose_file(tab, "trips.csv", csv_of(pier_trips()))
  expect tab.count(css(".clocks")) == 0
  choose_file(tab, "vans.csv", file_with(["Z"]))
  expect clock_warnings(tab) == as_utc
  choose_file(tab, "vans.csv", file_with([""]))
  expect tab.count(css(".clocks")) == 0
  choose_file(tab, "vans.csv", file_with(["Z"]))
  show_season(tab)
  expect tab.texts(css(".source")) == ["trips.csv, vans.csv"]
  tab.click("Load your data")
  expect clock_warnings(tab) == as_utc
  tab.click("Remove vans.csv")
  expect tab.count(css(".clocks")) == 0
}

test "one file with both sorts of time gets the warning, but different offsets don't" {
  tab = open_tab("/")
  tab.click("Load your data")
  choose_file(tab, "trips.csv", file_with(["-04:00", ""]))
  expect clock_warnings(tab)
    == ["trips.csv has times with no offset, which will be taken as UTC-04:00."]
  choose_file(tab, "trips.csv", file_with(["-04:00", "+02:00"]))
  expect tab.count(css(".clocks")) == 0
}

test "each file is named with its own first offset, or else the first in any file" {
  tab = open_tab("/")
  tab.click("Load your data")
  choose_file(tab, "april.csv", file_with([""]))
  choose_file(tab, "may.csv", file_with(["Z"]))
  choose_file(tab, "june.csv", file_with(["", "+05:45", "Z"]))
  expect clock_warnings(tab) == [
    "april.csv has times with no offset, which will be taken as UTC.",
    "june.csv has times with no offset, which will be taken as UTC+05:45.",
  ]
  tab.click("Remove may.csv")
  expect clock_warnings(tab)[0]
    == "april.csv has times with no offset, which will be taken as UTC+05:45."
}

test "the sample's files load as the same season" {
  set_time_limit(120s)
  tab = open_tab("/")
  figures = tab.texts(css(".summary li"))
  suspects = tab.texts(css(".case"))
  tab.click("Load your data")
  tab.click("Sample trips")
  tab.click("Sample van moves")
  tab.click("Sample log")
  for file in tab.downloads() { choose_file(tab, file.name, file.text()) }
  show_season(tab)
  expect tab.texts(css(".source")) == ["trips.csv, van-moves.csv, crew-log.csv"]
  expect tab.texts(css(".summary li")) == figures and tab.texts(css(".case")) == suspects
}
