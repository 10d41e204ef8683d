import test_tabs { BrowserTab, css }
import ./page_steps { click_chart, open_records, open_season, path_of }
import ./rules/drawn { Drawn }
import ./rules/fixtures { pier_trips, ride, van }
import ./rules/journey { Fragment, Journey, day, hour, minute }

with test_tabs

const june_1 = 61 * day
const april_1_2062 = 13_149 * day

// B leaves A alone at Pier at 10:00, and arrives at 10:10. The only trip after that is C's.
fn trips_resuming(start: Int, end: Int) -> List<Journey> {
  last = Journey { ..ride("C", "Mill", 0, "Mill", 0), start, end }
  pier_trips() + [ride("B", "Pier", 600, "Mill", 610), last]
}

fn trips_resuming_on(date: Int) -> List<Journey> {
  trips_resuming(date + 10 * hour, date + 10 * hour + 10 * minute)
}

fn total(tab: BrowserTab) -> Text { tab.texts(css(".of-hollows b")).join("") }

fn silences(tab: BrowserTab) -> List<Text> { tab.texts(css(".silences li")) }

const may_missing = "Apr 1, 2026, 10:10 – Jun 1, 2026, 10:00 (60 d 23 h)"

test "a season with no silence has no notice" {
  tab = open_season(pier_trips())
  expect total(tab) == "4.3" and tab.texts(css(".case-title")) == ["Bike A Still out 24 points"]
  expect tab.count(css(".silences")) == 0
}

test "a month with no trips adds no hours, and cuts the stretch that spans it in two" {
  tab = open_season(trips_resuming_on(june_1))
  expect total(tab) == "4.6" and silences(tab) == [may_missing]
  expect tab.texts(css(".city .lane-name")) == ["Mill", "Pier 4.6 h"]
  expect tab.texts(css(".case-title")) == ["Bike A Still out 25 points"]
  tab.click(css("th button", text: "From"))
  tab.click("Download these hours")
  expect tab.downloads()[0].text().lines()[26..] == [
    "Pier,2026-04-01 10:00:00,2026-04-01 10:10:00,10.0,A",
    "Pier,2026-06-01 10:00:00,2026-06-01 10:10:00,10.0,A",
  ]
  tab.click(css("th button", text: "From"))
  expect tab.texts(css("tbody tr"))[..2]
    == ["Pier Mon Jun 1, 10:00 10 min A", "Pier Wed Apr 1, 10:00 10 min A"]
}

test "a trip with the wrong year adds no hours" {
  tab = open_season(trips_resuming_on(april_1_2062))
  expect total(tab) == "4.6"
  expect silences(tab) == ["Apr 1, 2026, 10:10 – Apr 1, 2062, 10:00 (13148 d 23 h)"]
}

test "exactly 24 hours with no trips all count, but with a second more none do" {
  (late, hours, count) = each((0, "28.6", 0), (1, "4.6", 1))
  tab = open_season(trips_resuming(day + 610 * minute + late, day + 620 * minute))
  expect total(tab) == hours and silences(tab).size == count
}

test "van moves don't break a silence" {
  moves = List.filled_by(60, i => van("D", "Shop", 1440 * i + 1980, "Mill", 1440 * i + 2010))
  tab = open_season(trips_resuming_on(june_1), moves)
  expect total(tab) == "4.6" and silences(tab) == [may_missing]
}

test "an incomplete row doesn't break a silence, but a trip that's left out does" {
  trips =
    pier_trips() + [ride("B", "Pier", 495, "Mill", 1440), ride("C", "Mill", 4320, "Zoo", 4330)]
  tab = open_records(Drawn { journeys: trips, fragments: [Fragment { bike: "D", at: 2 * day }] })
  expect tab.is_visible("2 rows left out")
  expect silences(tab) == ["Apr 2, 2026, 00:00 – Apr 4, 2026, 00:00 (2 d)"]
}

test "each silence is listed, longest first, even one that a last trip's end makes" {
  mistyped = Journey { ..ride("D", "Mill", 0, "Zoo", 0), start: 62 * day, end: april_1_2062 }
  tab = open_season(trips_resuming_on(june_1) + [mistyped])
  expect tab.texts(css(".silences b")) == ["2 silences."]
  expect silences(tab) == ["Jun 2, 2026, 00:00 – Apr 1, 2062, 00:00 (13087 d)", may_missing]
  expect total(tab) == "18.4"
}

test "a silence is blank on the timeline, and the rack doesn't say that it only looks stocked" {
  // The season lasts 10,000 minutes, so x is a tenth of the minute.
  tab = open_season(trips_resuming(9000 * minute, 10_000 * minute))
  expect path_of(tab, "[data-station=Pier] .hollow").ends_with("M60.0 0H61.0M900.0 0H1000.0")
  click_chart(tab, "Timeline of all stations", 0.5, 0.75)
  expect tab.is_visible("1 bike stands here.")
  click_chart(tab, "Timeline of all stations", 0.95, 0.75)
  expect tab.is_visible("1 bike stands here, but the station only looks stocked.")
  tab.click("Docks at Pier")
  expect path_of(tab, ".docks .hollow").ends_with("M60.0 0H61.0M900.0 0H1000.0")
}
