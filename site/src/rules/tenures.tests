import ./entry { Entry }
import ./fixtures { logged, ride }
import ./journey { Journey }
import ./season { analyze }

// A arrives in Pier's dock 1. Each tenure is given as its dock, and whether a rider took A from it
// at the end of each stay.
fn tenures(more: [Journey], entries: [Entry] = []) -> Text {
  season = analyze([ride("A", "Mill", 0, "Pier/1", 5)] + more, [], entries)
  pier = season.stations.get("Pier") else panic("A rides to Pier")
  tenures_of(pier)
    .map(tenure => {
      stays = tenure.stays.map(stay => if stay.taker is none { "left" } else { "taken" })
      "{pier.docks[tenure.dock].name else "none"}: {stays.join(" ")}"
    })
    .join(", ")
}

test "a bike that's put straight back keeps its tenure, and doesn't count as taken" {
  expect tenures([ride("A", "Pier/1", 10, "Pier/1", 13)]) == "1: left left"
}

test "a proper ride ends a tenure, even if it's back to the same dock" {
  expect tenures([ride("A", "Pier/1", 10, "Pier/1", 14)]) == "1: taken, 1: left"
}

test "a quick return to a new dock begins a tenure, and one to an earlier dock takes that one up" {
  there = ride("A", "Pier/1", 10, "Pier/2", 11)
  expect tenures([there]) == "1: taken, 2: left"
  expect tenures([there, ride("A", "Pier/2", 20, "Pier/1", 21)]) == "1: taken left, 2: left"
}

test "a lock doesn't end a tenure" {
  log = [logged("A", :locked, 10), logged("A", :unlocked, 20)]
  expect tenures([ride("A", "Pier/1", 30, "Mill", 40)], log) == "1: left left taken"
}

test "one bike's tenure is never another's, and a bike with no recorded dock has none" {
  others = [ride("B", "Pier/1", 20, "Pier/1", 21), ride("C", "Mill", 0, "Pier", 5)]
  expect tenures([ride("A", "Pier/1", 10, "Mill", 15)] + others) == "1: taken, 1: left"
}
