import test_tabs { BrowserTab, css, wait }
import ./harbor { open_harbor }
import ./page_steps { click_chart, open_season }
import ./rules/fixtures { ride }

with test_tabs

fn heading(tab: BrowserTab) -> Text { tab.texts(css(".rack h2")).join("") }

test "the rack opens on the chief suspect being passed over, and steps back" {
  tab = open_harbor()
  expect heading(tab) == "Pier Wed Apr 1, 08:20"
  expect tab.texts(css(".parked.suspect")) == ["A 50%"]
    and tab.texts(css(".parked.taken")) == ["B 50%"]
  expect tab.has_text(css(".caption"), "A rider takes B and passes over 1 other.")
  expect tab.is_disabled("Next rider")
  tab.click("Previous rider")
  expect heading(tab) == "Pier Wed Apr 1, 07:30"
  expect tab.texts(css(".parked.taken")) == ["A 50%"]
}

test "a click on a station's row shows it at that moment" {
  tab = open_harbor()
  click_chart(tab, "Timeline of all stations", 0.7, 0.5)
  expect tab.is_visible("1 bike stands here, but the station only looks stocked.")
  click_chart(tab, "Timeline of all stations", 0.7, 0.9)
  expect tab.is_visible("No bike is known to be here.")
  click_chart(tab, "Timeline of all stations", 0.7, 0.1)
  expect tab.texts(css(".parked")) == ["B"]
  tab.click("Next rider")
  expect heading(tab) == "Mill Wed Apr 1, 16:30"
}

test "the keys alone can show the rack at a moment when no rider came" {
  tab = open_harbor()
  tab.press_in("Timeline of all stations", "+")
  for _ in 0..10 { tab.press("right") }
  tab.press("enter")
  expect tab.is_visible("1 bike stands here, but the station only looks stocked.")
}

test "on each timeline, Enter chooses the moment that a click in the middle does" {
  set_time_limit(120s)
  (chart, tab_name) = each(
    ("Timeline of all stations", "All stations"),
    ("Timeline of docks", "Docks at Pier"),
    ("Timeline of bike A", "All stations"),
  )
  tab = open_harbor()
  tab.click(tab_name)
  tab.click("Hour")
  tab.press_in(chart, "right")
  tab.press("enter")
  expect heading(tab) == "Pier Wed Apr 1, 08:26"
  click_chart(tab, chart, 0.105, 0.5)
  expect heading(tab) == "Pier Wed Apr 1, 08:02"
  click_chart(tab, chart, 0.505, 0.5)
  expect heading(tab) == "Pier Wed Apr 1, 08:26"
}

test "a replay starts over from the end, pauses, and stops at the last rider" {
  tab = open_harbor()
  tab.click("Replay")
  expect heading(tab) == "Pier Wed Apr 1, 00:10"
  wait(1s)
  tab.click("Pause")
  wait(5s)
  expect heading(tab) == "Pier Wed Apr 1, 00:30"
  tab.click("Replay")
  wait(30s)
  expect heading(tab) == "Pier Wed Apr 1, 08:20" and tab.is_visible("Replay")
}

test "choosing another moment stops a replay" {
  tab = open_harbor()
  tab.click("Replay")
  click_chart(tab, "Timeline of all stations", 0.2, 0.5)
  expect tab.is_visible("Replay")
}

test "a touch that's interrupted chooses nothing" {
  tab = open_harbor()
  tab.finger_down("Timeline of all stations", 50.0, 10.0)
  tab.cancel_touch()
  expect heading(tab) == "Pier Wed Apr 1, 08:20"
  click_chart(tab, "Timeline of all stations", 0.7, 0.1)
  expect heading(tab).starts_with("Mill")
}

test "a bike that arrives in the instant that another is taken isn't said to be passed over" {
  tab = open_season([
    ride("A", "Mill", 0, "Pier", 500), ride("B", "Mill", 0, "Pier", 5),
    ride("B", "Pier", 500, "Mill", 1000),
  ])
  tab.click("Pier")
  expect tab.count(css(".parked")) == 2
  expect tab.is_visible("A rider takes B, with no other to choose.")
}

test "a bike that leaves in the instant that another is taken was a choice, but isn't passed over" {
  arrivals = ["A", "B", "C"].map(bike => ride(bike, "Mill", 0, "Pier", 5))
  tab = open_season(arrivals + ["A", "B"].map(bike => ride(bike, "Pier", 500, "Mill", 1000)))
  tab.click("Pier")
  expect tab.texts(css(".parked")) == ["A 33%", "B 33%", "C 33%"]
  expect tab.has_text(css(".caption"), "A rider takes A and passes over 1 other.")
}

test "no chances are given when the bike that's taken wasn't known to be there" {
  tab = open_season([ride("A", "Mill", 0, "Pier", 5), ride("B", "Pier", 500, "Mill", 1000)])
  tab.click("Pier")
  expect tab.texts(css(".parked")) == ["A", "B"]
  expect tab.has_text(css(".caption"), "takes B, which wasn't known to be standing here.")
}

test "a suspect isn't drawn as one before its spell began" {
  tries = List.filled_by(4, i => ride("A", "Pier", 800 + 10 * i, "Pier", 801 + 10 * i))
  tab = open_season(tries + [ride("A", "Pier", 0, "Mill", 10), ride("A", "Mill", 500, "Pier", 510)])
  click_chart(tab, "Timeline of bike A", 0.3, 0.5)
  expect tab.texts(css(".parked:not(.suspect)")) == ["A"]
  click_chart(tab, "Timeline of bike A", 0.8, 0.5)
  expect tab.texts(css(".parked.suspect")) == ["A"]
}
