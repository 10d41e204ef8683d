import test_tabs { BrowserTab, css, open_tab }
import ./harbor { open_harbor }
import ./page_steps { open_season }
import ./rules/fixtures { ride }

with test_tabs

const city = "Timeline of all stations"

fn period(tab: BrowserTab) -> Text { tab.texts(css(".period")).join("") }

test "the page opens on the whole of the sample season" {
  tab = open_tab("/")
  expect period(tab) == "Apr 1 – Jun 30, 2026"
  expect tab.count(css(".city .lane")) == 12
}

test "the timeline zooms from months to minutes" {
  tab = open_tab("/")
  tab.click("10 min")
  expect tab.texts(css(".tick")).all(label => label.has(':'))
  tab.click("Season")
  expect period(tab) == "Apr 1 – Jun 30, 2026"
}

test "each station's row shows its own stock" {
  tab = open_harbor()
  expect tab.texts(css(".city .lane-name")) == ["Mill", "Pier 11.7 h", "Zoo"]
  expect tab.attribute(css("[data-station=Mill] .standing"), "d") == "M510.0 0V1.0H1000.0V0Z"
  hollows = tab.attribute(css("[data-station=Pier] .hollow"), "d") else ""
  expect hollows.starts_with("M8.0 0H20.0M30.0 0H40.0")
    and hollows.ends_with("H400.0M500.0 0H1000.0")
}

test "the stations go by name, whatever its case, with numbers in order" {
  tab = open_season([
    ride("A", "S10", 0, "S2", 5), ride("B", "Zoo", 0, "s3", 5), ride("C", "mill", 0, "S1", 5),
  ])
  expect tab.texts(css(".city .lane-name")) == ["mill", "S1", "S2", "s3", "S10", "Zoo"]
}

test "keys and drags move the timeline" {
  tab = open_harbor()
  tab.click("Hour")
  before = period(tab)
  width = tab.bounding_box(city).width
  expect before == "Wed Apr 1, 07:50 – 08:50"
  tab.point_at(city, width * 0.75, 10.0)
  tab.pointer_down()
  tab.point_at(city, width * 0.24, 10.0)
  tab.pointer_up()
  expect period(tab) == "Wed Apr 1, 08:20 – 09:20"
  tab.press_in(city, "left")
  expect period(tab) == "Wed Apr 1, 08:14 – 09:14"
  tab.press("0")
  expect period(tab) == "Wed Apr 1, 00:00 – 16:40"
}

test "the page fits a phone, where two fingers zoom the timeline" {
  tab = open_harbor()
  tab.resize(390, 800)
  expect not tab.overflows_horizontally(css("html"))
  tab.finger_down(city, 100.0, 20.0)
  tab.finger_down(city, 120.0, 20.0, finger: 2)
  tab.finger_move(city, 220.0, 20.0, finger: 2)
  tab.finger_up()
  tab.finger_up(finger: 2)
  expect tab.attribute("Season", "aria-pressed") == "false"
}

test "clicking about at random breaks nothing" {
  set_time_limit(120s)
  tab = if each(true, false) { open_tab("/") } else { open_harbor() }
  tab.run_random_steps(40)
}

test "a station or a bike is found by name" {
  tab = open_harbor()
  tab.type("Find a station or a bike", "zo")
  tab.press("enter")
  expect tab.is_visible("Docks at Zoo") and tab.is_visible("Timeline of docks")
  tab.type("Find a station or a bike", "bike c")
  tab.press("enter")
  expect tab.is_visible("Timeline of bike C")
  tab.type("Find a station or a bike", "tandem")
  expect tab.is_visible("No station or bike has that name.")
}
