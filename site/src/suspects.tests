import test_tabs { css }
import ./harbor { harbor_trips, open_harbor }
import ./page_steps { click_chart, open_records, open_season, path_of, timestamp_of }
import ./rules/drawn { Drawn, draw_season }
import ./rules/fixtures { ride, shuttle, van }
import ./rules/model { plain_suspects }

with test_tabs

test "a suspect is listed with the case against it" {
  tab = open_harbor()
  expect tab.texts(css(".case"))
    == ["Bike A Still out 25 points Pier · since Apr 1 Passed over 21 times 1 quick return"]
}

test "asking for more evidence clears the bike, and the hours that rested on it" {
  tab = open_harbor()
  tab.type("Points needed", "Cautious: 40+")
  expect tab.is_visible("No bike was refused often enough to reach 40 points.")
  expect tab.texts(css(".summary b"))[..2] == ["0", "0.0"]
}

test "a bike that's still out comes before a worse one that was collected" {
  trips = harbor_trips() + shuttle("F", "Dam", 10, 30) + [ride("E", "Zoo", 0, "Dam", 5)]
  tab = open_season(trips, [van("E", "Dam", 605, "Shop", 620)])
  expect tab.texts(css(".case-title"))
    == ["Bike A Still out 25 points", "Bike E Collected 29 points"]
  expect tab.texts(css(".summary b"))[0] == "1"
  tab.click(css(".case", showing: "Bike E"))
  expect tab.texts(css(".case[aria-current=true] b")) == ["Bike E"]
  expect tab.texts(css(".period")) == ["Wed Apr 1, 00:00 – 14:00"]
}

test "the crew's list says where each suspect is" {
  tab = open_harbor()
  tab.click("Download for the crew")
  expect tab.downloads()[0].text().lines()[1..]
    == ["A,Still out,Pier,,2026-04-01 00:08:00,2026-04-01 16:40:00,21,1,25,,"]
}

test "the crew is sent to where a van has moved a suspect" {
  tab = open_season(harbor_trips(), [van("A", "Pier", 600, "Zoo/7", 630)])
  expect tab.has_text(css(".case"), "Zoo, dock 7 · since Apr 1")
  tab.click("Download for the crew")
  expect tab.downloads()[0].text().lines()[1..]
    == ["A,Still out,Zoo,7,2026-04-01 00:08:00,2026-04-01 16:40:00,21,1,25,,"]
}

test "a suspect that went missing after a move isn't still out, and opens where it was refused" {
  trips = harbor_trips() + [ride("E", "Zoo/7", 700, "Mill", 710)]
  tab = open_season(trips, [van("A", "Pier", 600, "Zoo/7", 630)])
  expect tab.texts(css(".case"))[0].starts_with("Bike A Missing 25 points Zoo, dock 7 ")
  expect tab.texts(css(".summary li"))[0] == "0 suspects still out"
  tab.click(css(".case"))
  expect tab.texts(css(".rack h2")) == ["Pier Wed Apr 1, 08:20"]
}

test "the explanation gives the number of points that's in force" {
  tab = open_harbor()
  tab.type("Points needed", "Eager: 15+")
  tab.click("How it works")
  expect tab.is_visible("The points reach 15.")
  tab.click("Close")
  expect not tab.is_visible("The points reach 15.")
}

test "a suspect's bar is split between its passes and its quick returns" {
  tab = open_harbor()
  whole = tab.bounding_box(css(".weight")).width
  expect (tab.bounding_box(css(".weight .by-passes")).width / whole).is_near(20.0 / 25.0, 0.01)
  expect (tab.bounding_box(css(".weight .by-returns")).width / whole).is_near(5.0 / 25.0, 0.01)
}

test "a bike that's ridden again is drawn as a suspect only until its last refusal" {
  tab = open_season(harbor_trips() + [ride("A", "Pier", 800, "Mill", 810)])
  expect tab.texts(css(".case-title")) == ["Bike A Ridden again 25 points"]
  expect path_of(tab, ".followed .suspect-stay") == "M8.0 0H450.0M452.0 0H500.0"
  expect path_of(tab, "[data-station=Pier] .doubtful").ends_with("V1.0H500.0V0.0H800.0V0Z")
  click_chart(tab, "Timeline of all stations", 0.7, 0.5)
  expect tab.texts(css(".parked:not(.suspect)")) == ["A"] and tab.is_visible("1 bike stands here.")
  tab.click("Docks at Pier")
  expect path_of(tab, ".docks .hollow").ends_with("M390.0 0H400.0")
}

test "a drawn season's files give the suspects that the plain version finds" {
  records = draw_season(each(3, 6, 7), 40)
  expected = plain_suspects(records, 15)

  // These seeds were chosen because their incomplete rows change the list.
  expect expected != plain_suspects(Drawn { journeys: records.journeys }, 15)

  tab = open_records(records)
  tab.type("Points needed", "Eager: 15+")
  expect tab.texts(css(".case-title"))
    == expected.map(case => "Bike {case.bike} {case.outcome.label} {case.points} points")
  tab.click("Download for the crew")
  rows = expected.map(case => {
    period = "{timestamp_of(case.start)},{timestamp_of(case.end)}"
    "{case.bike},{case.outcome.label},{case.place.station},{case.place.dock else ""},{period},"
      + "{case.passes},{case.quick_returns},{case.points},,"
  })

  expect tab.downloads()[0].text().lines()[1..].join("\n") == rows.join("\n")
}

test "a ride that's back in three minutes adds to a spell, and one of four minutes ends it" {
  set_time_limit(120s)
  (minutes, titles, counts): (Int, List<Text>, List<Text>) = each(
    (3, ["Bike A Still out 139 points"], ["Passed over 500 times 1 quick return"]),
    (
      4,
      ["Bike A Still out 26 points", "Bike A Ridden again 26 points"],
      ["Passed over 250 times", "Passed over 250 times"],
    ),
  )
  own = [ride("A", "Mill/1", 0, "Pier/2", 5), ride("A", "Pier/2", 5002, "Pier/2", 5002 + minutes)]
  tab = open_season(own + shuttle("B", "Pier/1", 10, 500))
  expect tab.texts(css(".case-title")) == titles and tab.texts(css(".case .counts")) == counts
}
