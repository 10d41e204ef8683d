import ./fixtures { Sketch, journeys_of, ride, van }
import ./fleet { rebuild }
import ./journey { Journey }
import ./season { analyze }

fn passes(journeys: [Journey], bike: Str) -> Int {
  analyze(journeys).stations
    .values()
    .sum(
      station => station.stays
        .filter(stay => stay.bike == bike)
        .sum(stay => Int(stay.passes.size()))
    )
}

// Bike A stands at Pier from minute 10 to minute 50.
fn passes_with(other: Journey) -> Int {
  passes([ride("A", "Mill", 0, "Pier", 10), ride("A", "Pier", 50, "Zoo", 60), other], "A")
}

test "a rider who takes another bike passes over the one that's standing there" {
  expect passes_with(ride("B", "Pier", each(11, 49), "Mill", 70)) == 1
}

test "a rider who comes before a bike's stay, after it or at either end doesn't pass it over" {
  expect passes_with(ride("B", "Pier", each(9, 10, 50, 51), "Mill", 70)) == 0
}

test "a van, or a rider at another station, doesn't pass a bike over" {
  expect passes_with(van("B", "Pier", 30, "Mill", 70)) == 0
  expect passes_with(ride("B", "Mill", 30, "Pier", 40)) == 0
}

test "a bike in a gap isn't passed over at either end" {
  journeys = [
    ride("A", "Mill", 0, "Pier", 10),
    ride("A", "Zoo", 50, "Mill", 60),
    ride("B", "Pier", 20, "Zoo", 25),
    ride("B", "Zoo", 30, "Pier", 35),
  ]
  expect passes(journeys, "A") == 0
}

test "the counts of passes match those from comparing every stay with every ride" (
  sketches: List<Sketch>,
) {
  journeys = journeys_of(sketches)
  histories = rebuild(journeys).histories
  for bike, history in histories {
    var expected = 0
    for stay in history.spans.filter(span => span.state == :parked) {
      for other_bike, other in histories {
        if other_bike == bike { continue }
        expected += other.spans.count(
          span => span.state == :moving(:rider)
            and span.from.station == stay.from.station
            and stay.start < span.start < stay.end
        )
      }
    }

    expect passes(journeys, bike) == expected
  }
}
