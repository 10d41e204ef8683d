import test_tabs { BrowserTab, css }
import ./harbor { open_harbor }
import ./page_steps { click_chart, open_season, path_of }
import ./rules/fixtures { ride, van }

with test_tabs

fn follow_a() -> BrowserTab {
  tab = open_season(
    [
      ride("A", "Pier", 0, "Mill", 100), ride("A", "Mill", 200, "Mill", 202),
      ride("A", "Zoo", 900, "Mill", 1000),
    ],
    [van("A", "Mill", 600, "Pier", 700)],
  )
  tab.click("Follow bike A")
  tab
}

test "a bike's row shows its stays, rides, van moves and gaps" {
  tab = follow_a()
  expect path_of(tab, ".followed .stay") == "M100.0 0H200.0M202.0 0H600.0"
  expect path_of(tab, ".followed .ride") == "M0.0 0H100.0M200.0 0H202.0M900.0 0H1000.0"
  expect path_of(tab, ".followed .van") == "M600.0 0H700.0"
  expect path_of(tab, ".followed .gap") == "M700.0 0H900.0"
}

test "a followed bike's line runs through the rows of Mill, Pier and Zoo, until it's let go" {
  tab = follow_a()
  expect path_of(tab, ".thread .ride") == "M0.0 1.50L100.0 0.50M900.0 2.50L1000.0 0.50"
  expect path_of(tab, ".thread .quick-return") == "M200.0 0.50L202.0 0.50"
  expect path_of(tab, ".thread .gap") == "M700.0 1.50L900.0 2.50"
  tab.click("Stop following")
  expect path_of(tab, ".thread .ride") == "" and tab.count(css(".followed")) == 0
}

test "in a gap, a bike is at neither station" {
  tab = follow_a()
  click_chart(tab, "Timeline of bike A", 0.8, 0.5)
  expect tab.has_text(css(".whereabouts"), "in a gap, somewhere between Pier and Zoo")
  expect tab.has_text(css(".rack h2"), "Pier") and tab.count(css(".parked")) == 0
  tab.click("Zoo")
  expect tab.is_visible("No bike is known to be here.")
}

test "a bike whose dock another has used is drawn in a gap, and not as standing" {
  tab = open_season([ride("A", "Mill", 0, "Pier/1", 100), ride("B", "Pier/1", 900, "Mill", 1000)])
  tab.type("Find a station or a bike", "bike a")
  tab.press("enter")
  expect path_of(tab, ".followed .gap") == "M100.0 0H1000.0"
    and path_of(tab, ".followed .stay") == ""
  expect path_of(tab, ".thread .gap") == "M100.0 1.50L1000.0 1.50"
    and path_of(tab, ".thread .stay") == ""
  click_chart(tab, "Timeline of bike A", 0.5, 0.5)
  expect tab.has_text(css(".whereabouts"), "last seen at Pier, dock 1. Another bike used its dock")
  expect tab.is_visible("No bike is known to be here.")
}

test "a bike's last stay is said to be unconfirmed" {
  tab = open_harbor()
  click_chart(tab, "Timeline of bike A", 0.7, 0.5)
  expect tab.has_text(css(".whereabouts"), "at Pier, though no later record confirms it")
  click_chart(tab, "Timeline of bike A", 0.2, 0.5)
  expect tab.has_text(css(".whereabouts"), "standing at Pier, for 7 h 22 min in all")
}

test "a bike is still where it was left in the season's last instant" {
  tab = open_season([ride("A", "Mill", 0, "Pier", 5), ride("B", "Pier", 500, "Pier", 500)])
  tab.click("Pier")
  tab.click("Next rider")
  tab.click("Follow bike A")
  expect tab.has_text(css(".whereabouts"), "08:20: at Pier, though no later record confirms it")
}
