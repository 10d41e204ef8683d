import ./fixtures { ride, van }

fn states(journeys: [Journey]) -> List<State> {
  var history = History()
  for journey in journeys { _ = history.add(journey) }
  history.spans.map(span => span.state)
}

fn wait_state(arrived: Str, left: Str) -> State {
  states([ride("A", "Mill", 0, arrived, 10), ride("A", left, 30, "Mill", 40)])[1]
}

expect wait_state("Pier/1", "Pier/1") == :parked
expect wait_state("Pier", "Pier/1") == :parked
expect wait_state("Pier/1", "Pier/2") == :gap(:moved)
expect wait_state("Pier", "Zoo") == :gap(:moved)

test "a van explains a move" {
  journeys = [
    ride("A", "Mill", 0, "Pier", 10), van("A", "Pier", 15, "Zoo", 20),
    ride("A", "Zoo", 20, "Mill", 40),
  ]
  expect states(journeys) == [:moving(:rider), :parked, :moving(:van), :parked, :moving(:rider)]
}

test "a journey that starts during another is refused" {
  expect states([ride("A", "Mill", 0, "Pier", 10), van("A", "Pier", 9, "Zoo", 20)])
    == [:moving(:rider)]
}

test "a bike stays where it last arrived until the season ends" {
  var history = History()
  expect history.add(ride("A", "Mill", 0, "Pier/2", 10))
  history.park_until(6000)
  last = history.spans[1]
  expect (last.state, last.start, last.end) == (:parked, 600, 6000)
  expect last.dock() == "2"
}
