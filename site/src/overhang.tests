import test_tabs { BrowserTab, css, open_tab }
import ./page_steps { hollow_minutes, open_season }
import ./rules/fixtures { pier_trips, ride, van }
import ./rules/journey { Journey }

with test_tabs

fn notice(tab: BrowserTab) -> List<Text> { tab.texts(css(".overhangs li")) }

// C's van moves, on March 30 from 10:00 and on April 2 until 08:20.
const early = van("C", "Shop", -2280, "Mill", -2270)
const late = van("C", "Shop", 1930, "Mill", 1940)

const early_line =
  "A van move starts on Mar 30, 2026, 10:00, but the first trip starts on Apr 1, 2026, 00:00."

fn late_line(end: Str) -> Text {
  "The last trip ends on Apr 1, 2026, 08:20, but a van move ends on {end}."
}

test "a van move that outlasts the trips brings a notice, which isn't a silence" {
  tab = open_season(pier_trips(), [van("A", "Mill", 14_400, "Shop", 14_410)])
  expect notice(tab) == [late_line("Apr 11, 2026, 00:10")]
  expect tab.is_visible("Trips may be missing, or a date may be wrong.")
  expect tab.bounding_box(css(".overhangs")).y < tab.bounding_box(css(".suspects")).y
  expect tab.count(css(".case")) == 0 and tab.is_visible("1 gap")
  expect tab.count(css(".silences")) == 0
}

test "the sample has no notice of missing trips" {
  expect open_tab("/").count(css(".overhangs")) == 0
}

test "the notice takes more than 24 hours, at either end or both, and changes no figure" {
  set_time_limit(120s)
  later = Journey { ..late, end: late.end + 1 }
  (moves, lines): (List<Journey>, List<Text>) = each(
    ([late], []),
    ([later], [late_line("Apr 2, 2026, 08:20")]),
    ([early], [early_line]),
    ([later, early], [early_line, late_line("Apr 2, 2026, 08:20")]),
  )
  tab = open_season(pier_trips(), moves)
  expect notice(tab) == lines and tab.count(css(".overhangs")) == min(lines.size, 1)
  expect tab.texts(css(".case-title")) == ["Bike A Still out 24 points"]
  expect tab.texts(css(".of-hollows b")) == ["4.3"]
}

test "a season with a silence and a late van move has both notices" {
  trips = pier_trips() + [ride("C", "Mill", 5760, "Mill", 5770)]
  tab = open_season(trips, [van("C", "Mill", 14_400, "Shop", 14_410)])
  expect notice(tab)
    == ["The last trip ends on Apr 5, 2026, 00:10, but a van move ends on Apr 11, 2026, 00:10."]
  expect tab.texts(css(".silences li")) == ["Apr 1, 2026, 08:20 – Apr 5, 2026, 00:00 (3 d 15 h)"]
  expect tab.bounding_box(css(".overhangs")).y < tab.bounding_box(css(".silences")).y
  expect tab.texts(css(".case-title")) == ["Bike A Still out 24 points"]
  expect hollow_minutes(tab) == 255.0
}
