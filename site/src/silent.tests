import test_tabs { BrowserTab, css }
import ./harbor { open_season, pier_trips }
import ./rules/fixtures { ride, van }
import ./rules/journey { Journey, day, hour, minute }

with test_tabs

const june_1 = 61 * day
const april_1_2062 = 13_149 * day

// B leaves A alone at Pier at 10:00, and arrives at 10:10. The only trip after that is C's.
fn trips_resuming(start: Int, end: Int) -> List<Journey> {
  last = Journey { ..ride("C", "Mill", 0, "Mill", 0), start, end }
  pier_trips() + [ride("B", "Pier", 600, "Mill", 610), last]
}

fn trips_resuming_on(date: Int) -> List<Journey> {
  trips_resuming(date + 10 * hour, date + 10 * hour + 10 * minute)
}

fn total(tab: BrowserTab) -> Text { tab.texts(css(".of-hollows b")).join("") }

test "a month with no trips adds no hours, and cuts the stretch that spans it in two" {
  tab = open_season(trips_resuming_on(june_1))
  expect total(tab) == "4.6"
  expect tab.texts(css(".city .lane-name")) == ["Mill", "Pier 4.6 h"]
  expect tab.texts(css(".case-title")) == ["Bike A Still out 25 points"]
  tab.click(css("th button", text: "From"))
  tab.click("Download these hours")
  expect tab.downloads()[0].text().lines()[26..] == [
    "Pier,2026-04-01 10:00:00,2026-04-01 10:10:00,10.0,A",
    "Pier,2026-06-01 10:00:00,2026-06-01 10:10:00,10.0,A",
  ]
  tab.click(css("th button", text: "From"))
  expect tab.texts(css("tbody tr"))[..2]
    == ["Pier Mon Jun 1, 10:00 10 min A", "Pier Wed Apr 1, 10:00 10 min A"]
}

test "nor does a trip with the wrong year" {
  expect total(open_season(trips_resuming_on(april_1_2062))) == "4.6"
}

test "exactly 24 hours with no trips all count, but with a second more none do" {
  (late, hours) = each((0, "28.6"), (1, "4.6"))
  tab = open_season(trips_resuming(day + 610 * minute + late, day + 620 * minute))
  expect total(tab) == hours
}

test "van moves don't break a silence" {
  moves = List.filled_by(60, i => van("D", "Shop", 1440 * i + 1980, "Mill", 1440 * i + 2010))
  expect total(open_season(trips_resuming_on(june_1), moves)) == "4.6"
}
