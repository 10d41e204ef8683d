import test_tabs { BrowserTab, css, role }
import ./harbor { open_harbor }
import ./page_steps { csv_of, load_file, open_season, rows }
import ./rules/fixtures { pier_trips, ride, van }
import ./rules/journey { Journey }

with test_tabs

test "the hours that only looked stocked are listed longest first, and lead to the timeline" {
  tab = open_harbor()
  listed = rows(tab, "Only looked stocked")
  expect listed.size == 21
  expect listed[..2] == ["Pier Wed Apr 1, 08:20 8 h 20 min A", "Pier Wed Apr 1, 00:08 12 min A"]
  tab.click(css("tbody tr:nth-child(2) button"))
  expect tab.texts(css(".when")) == ["Wed Apr 1, 00:14"]
  expect tab.is_visible("1 bike stands here, but the station only looks stocked.")
}

test "every bike has its rides, passes, quick returns, gaps and points" {
  tab = open_harbor()
  expect rows(tab, "All bikes") == ["A 2 21 1 0 25", "B 21 2 0 0 1", "C 2 0 0 1 0", "D 0 0 0 0 0"]
  tab.click(css("tbody button", text: "D"))
  expect tab.texts(css(".followed b")) == ["Bike D"]
}

test "an unexplained move is listed as a gap" {
  tab = open_harbor()
  expect rows(tab, "Gaps") == ["C Wed Apr 1, 01:50 14 h 40 min Zoo Mill Turned up somewhere else"]
  tab.click(css("tbody button"))
  expect tab.has_text(css(".whereabouts"), "in a gap, somewhere between Zoo and Mill")
}

test "a season with no depot says so" {
  tab = open_season(pier_trips())
  expect tab.is_visible("0 depots")
  tab.click(role(:tab, "Depots"))
  expect tab.is_visible("No place was taken to be a depot.")
}

test "a misspelled station shows up as a depot, and a repeated move counts once" {
  to_shop = List.filled(each(1, 2), van("D", "Mill", 540, "Shop", 570))
  tab = open_season(
    pier_trips(),
    [van("A", "Pier", 540, "mill", 570), van("C", "Shop", 540, "Mill", 570)] + to_shop,
  )
  expect tab.is_visible("2 depots") and rows(tab, "Depots") == ["Shop 2", "mill 1"]
  expect tab.texts(css(".case-title")) == ["Bike A Collected 24 points"]
}

test "a move counts once at each depot that it touches, and a tie goes by name" {
  tab = open_season(pier_trips(), [
    van("D", "Barn/1", 0, "Barn/2", 10),
    van("C", "Yard", 0, "annex", 10),
    van("C", "annex", 5, "Attic", 15),  // This one is left out.
    van("E", "Yard", 0, "Mill", 10),
  ])
  expect tab.is_visible("3 depots") and rows(tab, "Depots") == ["Yard 2", "annex 1", "Barn 1"]
}

test "rows that are broken, repeated or impossible are listed, and aren't counted" {
  tab = open_harbor()
  tab.click(role(:tab, "Left out"))
  expect tab.is_visible("Every row was used.")
  load_file(
    tab,
    "more.csv",
    csv_of([ride("A", "Mill", 0, "Pier", 8), ride("A", "Zoo", 4, "Mill", 6)]) + "Z\r\n",
  )
  expect rows(tab, "Left out") == [
    "more.csv, line 4 It has no start_time.",
    "Bike A's trip to Pier, Wed Apr 1, 00:00 – 00:08 It repeats another row.",
    "Bike A's trip to Mill, Wed Apr 1, 00:04 – 00:06 The bike was still on a trip to Pier, Wed Apr 1, 00:00 – 00:08.",
  ]
  expect tab.is_visible("25 rides") and tab.is_visible("3 rows left out")
}

test "the hours can be downloaded" {
  tab = open_harbor()
  tab.click("Download these hours")
  text = tab.downloads()[0].text()
  expect text.lines().size == 22
  expect text.lines()[1] == "Pier,2026-04-01 08:20:00,2026-04-01 16:40:00,500.0,A"
}

test "of two trips with the same times, the one that stays at its station is kept, in either order" {
  tied: List<Journey> = [
    ride("A", "Pier/2", 60, "Pier/3", 62), ride("A", "Pier/2", 60, "Mill/1", 62),
  ]
  tab = open_season([ride("A", "Mill/1", 0, "Pier/2", 5)] + each(tied, tied.reversed()))
  expect rows(tab, "Left out") == [
    "Bike A's trip to Mill, Wed Apr 1, 01:00 – 01:02 The bike was still on a trip to Pier, Wed Apr 1, 01:00 – 01:02.",
  ]
  expect rows(tab, "All bikes") == ["A 2 0 1 1 5"]
}
