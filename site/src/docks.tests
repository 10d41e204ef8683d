import test_tabs { BrowserTab, css, open_tab }
import ./harbor { open_harbor }
import ./page_steps { click_chart, open_season, path_of }
import ./rules/fixtures { ride }

with test_tabs

fn open_pier() -> BrowserTab {
  tab = open_season([
    ride("A", "Zoo", 0, "Pier/10", 100),
    ride("B", "Zoo", 0, "Pier/9", 200),
    ride("B", "Pier/9", 300, "Pier/9", 302),
    ride("B", "Pier/9", 600, "Zoo", 700),
    ride("B", "Pier/9", 900, "Zoo", 1000),
  ])
  tab.click("Docks at Pier")
  tab
}

test "each dock shows its bikes, and the riders who took them or passed them over" {
  tab = open_pier()
  expect tab.texts(css("[data-dock]")) == ["Dock 9 B B", "Dock 10 A"]
  expect path_of(tab, "[data-dock='9'] .stay") == "M200.0 0H300.0M302.0 0H600.0"
  expect path_of(tab, "[data-dock='9'] .quick-return") == "M300.0 0h0"
  expect path_of(tab, "[data-dock='9'] .pickup") == "M600.0 0h0M900.0 0h0"
  expect path_of(tab, "[data-dock='9'] .pass") == ""
  expect path_of(tab, "[data-dock='10'] .pass") == "M300.0 0h0M600.0 0h0M900.0 0h0"
  expect path_of(tab, ".docks .gap") == "M700.0 0H900.0"
}

test "a click chooses the bike under it, and a rider close by" {
  tab = open_pier()
  click_chart(tab, "Timeline of docks", 0.605, 0.9)
  expect tab.texts(css(".when")) == ["Wed Apr 1, 10:00"]
  expect tab.texts(css(".parked[aria-current=true] b")) == ["A"]
}

test "choosing a suspect opens its station, with its spell marked" {
  tab = open_harbor()
  tab.click(css(".case"))
  expect path_of(tab, ".docks .suspect-stay:not([d=''])") == "M8.0 0H450.0M452.0 0H1000.0"
}

test "the sample's docks round the corner are found to be unpopular" {
  tab = open_tab("/")
  tab.click("Central Station")
  expect tab.texts(css(".docks .lane-name", showing: "unpopular"))
    == ["Dock 15 unpopular", "Dock 16 unpopular"]
}

test "a gap is drawn at the station that the bike vanished from, and the one where it turned up" {
  tab = open_harbor()
  tab.click(each("Zoo", "Mill"))
  expect path_of(tab, ".docks .gap") == "M110.0 0H990.0"
}
