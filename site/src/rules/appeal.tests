import random
import ./fixtures { ride, shuttle }
import ./fleet { rebuild }
import ./journey { Journey }
import ./station { stations_of }

fn pier(journeys: [Journey]) -> Station {
  stations_of(rebuild(journeys)).get("Pier") else panic("the journeys use Pier")
}

fn appeal_of(station: Station, name: Str) -> F64 {
  station.docks.first_where(dock => dock.name == name)?.appeal else panic("no such dock")
}

test "with no docks recorded, each of the choices has an equal chance" {
  idle = each(1, 3, 9)
  station = pier(
    List.filled_by(idle, i => ride("I{i}", "Mill", 0, "Pier", 5)) + shuttle("B", "Pier", 10, 4)
  )
  expect station.chance(0, 2) is some(chance) and chance.is_near(1.0 / F64(idle + 1), 1e-9)
}

test "a dock that's chosen a fifth as often as another gets about a fifth of its appeal" {
  var rng = random.new(1), journeys = List<Journey>()
  for turn in 0..2000 {
    dock = if rng.below(6) == 0 { "far" } else { "near" }
    journeys.append(shuttle(dock, "Pier/{dock}", turn * 20, 1))
  }

  station = pier(journeys)
  expect (appeal_of(station, "far") / appeal_of(station, "near")).is_near(0.2, 0.03)
}

// This is the worst case, with just one other dock. A round takes the appeal from a to
// 4a / (2 + 6a), which settles at a third however many riders pass.
test "a bike that's never taken can't put all the blame on its dock" {
  station = pier(shuttle("B", "Pier/2", 10, 500) + [ride("A", "Mill", 0, "Pier/1", 5)])
  expect appeal_of(station, "1").is_near(1.0 / 3.0, 0.01)
}
