import test_tabs { BrowserTab, css }
import ./harbor { harbor_trips }
import ./page_steps { click_chart, open_logged, path_of }
import ./rules/fixtures { logged, pier_trips, ride }

with test_tabs

const city = "Timeline of all stations"

test "a locked bike is in the rack, and is no choice" {
  tab = open_logged(pier_trips() + [ride("C", "Mill", 0, "Pier", 5)], [logged("C", :locked, 5)])
  click_chart(tab, city, 0.611, 0.75)
  expect tab.texts(css(".rack h2")) == ["Pier Wed Apr 1, 05:05"]
  expect tab.texts(css(".parked")) == ["A", "C Locked", "B"]
  expect tab.is_visible("Follow bike C, locked")
    and tab.is_visible("3 bikes stand here (1 locked).")
  tab.click("Next rider")
  expect tab.texts(css(".parked")) == ["A 50%", "C Locked", "B 50%"]
  expect tab.has_text(css(".caption"), "A rider takes B and passes over 1 other.")
}

test "a ride on a locked bike gives no chances" {
  tab = open_logged(pier_trips(), [logged("B", :locked, 485)])
  expect tab.texts(css(".parked")) == ["A", "B Locked"]
  expect tab.has_text(css(".caption"), "A rider takes B, which the crew's log has as locked.")
}

// A is alone at Pier from minute 510.
fn open_locked() -> BrowserTab {
  open_logged(harbor_trips(), [logged("A", :locked, 600), logged("A", :unlocked, 800)])
}

test "a lock is drawn in its station's row and its dock's, and is in the legend" {
  tab = open_locked()
  expect tab.count(css(".legend li", text: "Locked")) == 1
  (all, free) = path_of(tab, "[data-station=Pier] .locked-stock").cut('Z')
  expect all.ends_with("V1.0H600.0V1.0H800.0V1.0H1000.0V0")
  expect free?.ends_with("V1.0H600.0V0.0H800.0V1.0H1000.0V0Z") == true
  expect tab.count(css(".locked-stock")) == 1
  tab.click("Docks at Pier")
  expect path_of(tab, ".docks .lock:not([d=''])") == "M600.0 0H800.0"
  expect path_of(tab, ".docks .suspect-stay:not([d=''])")
    == "M8.0 0H450.0M452.0 0H600.0M800.0 0H1000.0"
  expect path_of(tab, ".docks .hollow").ends_with("M500.0 0H600.0M800.0 0H1000.0")
}

test "a bike that's followed shows its locks and its own entries" {
  tab = open_logged(harbor_trips(), [
    logged("A", :unlocked, 800), logged("A", :locked, 600), logged("B", :sound, 700),
    logged("A", :absent, 2000, "Zoo"),
  ])
  expect tab.texts(css(".entries li")) == [
    "Apr 1, 2026, 10:00 Locked",
    "Apr 1, 2026, 13:20 Unlocked",
    "Apr 2, 2026, 09:20 Absent · Zoo",
  ]
  expect path_of(tab, ".followed .entry") == "M600.0 0h0M800.0 0h0M1000.0 0h0"
  expect path_of(tab, ".followed .lock") == "M600.0 0H800.0"
  expect path_of(tab, ".followed .suspect-stay") == "M8.0 0H450.0M452.0 0H600.0M800.0 0H1000.0"
  expect path_of(tab, ".thread .lock") == "M600.0 1.50L800.0 1.50"
  tab.click("Apr 1, 2026, 10:00")
  unconfirmed = "at Pier, though no later record confirms it"
  expect tab.texts(css(".whereabouts")) == ["Wed Apr 1, 10:00: {unconfirmed}. It's locked"]
  tab.click("Apr 1, 2026, 13:20")
  expect tab.texts(css(".whereabouts")) == ["Wed Apr 1, 13:20: {unconfirmed}"]
}

test "a suspect is drawn as one from the check that began its spell" {
  tab = open_logged(harbor_trips(), [logged("A", :mended, 45)])
  expect path_of(tab, ".followed .suspect-stay") == "M45.0 0H450.0M452.0 0H1000.0"
  click_chart(tab, "Timeline of bike A", 0.2, 0.5)
  expect tab.has_text(css(".whereabouts"), "standing at Pier, for 7 h 22 min in all")
}

test "a bike that was found sound isn't drawn as a suspect" {
  tab = open_logged(harbor_trips(), [logged("A", :sound, 600)])
  expect tab.texts(css(".case-title")) == ["Bike A Found sound 25 points"]
  expect tab.texts(css(".parked:not(.suspect)")) == ["A 50%", "B 50%"]
  expect path_of(tab, ".followed .suspect-stay") == ""
  tab.click("Docks at Pier")
  expect tab.count(css(".docks .suspect-stay:not([d=''])")) == 0
}
