// What the page does at the limits that README.md gives. If one is lifted, change it there too.
import test_tabs { BrowserTab, css }
import ./page_steps { csv_of, hollow_minutes, load_file, open_logged, open_season, rows }
import ./rules/fixtures { logged, pier_trips, ride, shuttle, van }

with test_tabs

fn titles(tab: BrowserTab) -> List<Text> { tab.texts(css(".case-title")) }

test "a trip that's left out still stops a depot from being one" {
  set_time_limit(120s)
  trips = pier_trips() + [ride("C", "Mill", 1200, "Mill", 1210)]
  moves = [van("A", "Pier", 570, "Workshop", 600)]
  tab = open_season(trips, moves)
  expect titles(tab) == ["Bike A Collected 24 points"]
  expect tab.is_visible("1 depot") and tab.texts(css(".of-hollows b")) == ["4.3"]

  load_file(tab, "trips.csv", csv_of(trips + moves))
  expect tab.texts(css(".case"))
    == ["Bike A Still out 24 points Workshop · since Apr 1 Passed over 25 times"]
  expect tab.is_visible("0 depots") and tab.texts(css(".of-hollows b")) == ["14.4"]
  expect rows(tab, "Left out") == [
    "Bike A's trip to Workshop, Wed Apr 1, 09:30 – 10:00 The bike was still on a van move to Workshop, Wed Apr 1, 09:30 – 10:00.",
  ]
}

test "a bike with no record before it's collected isn't listed, even if the crew saw it" {
  journeys = shuttle("B", "Pier", 10, 25) + [van("A", "Pier", 510, "Shop", 520)]
  tab = open_logged(journeys, [logged("A", :seen, 60, "Pier")])
  expect rows(tab, "Left out")
    == ["Bike A's entry “seen”, Apr 1, 2026, 01:00 It's from before the bike's first record."]
  expect rows(tab, "All bikes").has("A 0 0 0 0 0")
  expect titles(tab).is_empty() and tab.is_visible("0 gaps")
}

test "docks 2 and 2.0 are two docks" {
  (dock, listed, gaps, row): (Text, List<Text>, Text, Text) = each(
    ("2", ["Bike A Ridden again 24 points"], "0 gaps", "A 2 25 0 0 24"),
    ("2.0", [], "1 gap", "A 2 0 0 1 0"),
  )
  own = [ride("A", "Mill/1", 0, "Pier/2", 5), ride("A", "Pier/{dock}", 540, "Mill", 550)]
  tab = open_season(own + shuttle("B", "Pier", 10, 25))
  expect titles(tab) == listed and tab.is_visible(gaps) and rows(tab, "All bikes").has(row)
}

test "a station that's renamed goes on only looking stocked" {
  tab = open_season(pier_trips() + shuttle("B", "Pier North", 510, 25))
  expect titles(tab) == ["Bike A Still out 24 points"]
  expect tab.is_visible("3 stations") and tab.is_visible("1 gap") and hollow_minutes(tab) == 755.0
}

test "an absent at a misspelled station does nothing, and isn't left out" {
  tab = open_logged(pier_trips(), [logged("A", :absent, 480, "pier")])
  expect titles(tab) == ["Bike A Still out 24 points"] and hollow_minutes(tab) == 255.0
  expect rows(tab, "Crew's log") == ["A Apr 1, 2026, 08:00 Absent pier"]
  expect rows(tab, "Left out").is_empty() and tab.is_visible("Every row was used.")
}
