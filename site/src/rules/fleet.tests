import random
import ./fixtures { Sketch, journeys_of, ride, van }
import ./history { State }

fn states(fleet: Fleet, bike: Str) -> List<State> {
  history = fleet.histories.get(bike) else return []
  history.spans.map(span => span.state)
}

test "records may come in any order" {
  fleet = rebuild([van("A", "Pier", 20, "Zoo", 30), ride("A", "Mill", 5, "Pier", 10)])
  expect states(fleet, "A") == [:moving(:rider), :parked, :moving(:van), :parked]
  expect (fleet.start, fleet.end) == (300, 1800)
}

test "a repeated record counts once, even if it took no time" {
  journey = ride("A", "Mill", 0, "Pier", each(0, 10))
  fleet = rebuild([journey, journey])
  expect states(fleet, "A") == [:moving(:rider), :parked]
  expect fleet.clashes == [Clash { journey, earlier: journey }]
}

test "two records in one instant count once each, when a file is loaded twice" {
  once: List<Journey> = [ride("A", "Pier/1", 9, "Pier/2", 9), ride("A", "Pier/2", 9, "Pier/1", 9)]
  twice = rebuild(once + once)
  expect twice.histories == rebuild(once).histories
  expect twice.clashes == once.map(journey => Clash { journey, earlier: journey })
}

fn shuffled(take journeys: List<Journey>, seed: Int) -> List<Journey> {
  var rng = random.new(seed), rows = journeys
  rng.shuffle(edit rows)
  rows
}

test "the order of the rows changes no history" (sketches: List<Sketch>, seed: Int) {
  // There are only four times, so that most records are tied with another.
  journeys =
    journeys_of(sketches.map(one => Sketch { ..one, start: one.start % 2, length: one.length % 2 }))
  expect rebuild(shuffled(journeys, seed)).histories == rebuild(journeys).histories
}

test "a bike whose every move is recorded has no gap, even with two moves in an instant" (
  moves: List<Sketch>,
  seed: Int,
) {
  places = each(["Pier/1", "Pier/2", "Mill/1"], ["Pier", "Mill", "Zoo"])
  var here = places[0]
  var journeys: List<Journey> = [ride("A", "Dam", 0, here, 1)]
  for i, move in moves {
    (to, at) = (places[move.to % 3], 2 + i / 2)
    journeys.push(
      if move.is_van { van("A", here, at, to, at) } else { ride("A", here, at, to, at) }
    )
    here = to
  }

  expect not states(rebuild(shuffled(journeys, seed)), "A").any(state => state is :gap(_))
}

// Files that give only minutes have such rides, and some files have the newest row first.
test "two rides in one instant leave no gap, whichever row comes first" {
  journeys: List<Journey> = [
    ride("A", "Mill", 0, "Pier/3", 5), ride("A", "Pier/3", 9, "Pier/2", 9),
    ride("A", "Pier/2", 9, "Pier/1", 9), ride("A", "Pier/1", 30, "Mill", 40),
  ]
  expect not states(rebuild(each(journeys, journeys.reversed())), "A").has(:gap(:moved))
}

test "a move that's listed both as a trip and as a van's is the van's, whichever file comes first" {
  both: List<Journey> = [van("A", "Mill", 0, "Pier", 10), ride("A", "Mill", 0, "Pier", 10)]
  expect states(rebuild(each(both, both.reversed())), "A") == [:moving(:van), :parked]
}

test "a bike whose last records disagree is in a gap, until it next leaves" {
  clashing: List<Journey> = [ride("A", "Mill", 0, "Pier", 10), ride("A", "Mill", 5, "Zoo", 10)]
  expect states(rebuild(clashing), "A") == [:moving(:rider), :gap(:disputed)]
  settled = rebuild(clashing + [ride("A", "Pier", 30, "Mill", 40)])
  expect states(settled, "A") == [:moving(:rider), :parked, :moving(:rider), :parked]
}

test "leaving again doesn't settle where a bike was during a record that was left out" {
  fleet = rebuild([
    ride("A", "Mill", 0, "Pier", 10),
    ride("A", "Mill", 5, "Zoo", each(11, 20)),
    ride("A", "Pier", 30, "Mill", 40),
  ])
  expect states(fleet, "A") == [:moving(:rider), :gap(:disputed), :moving(:rider), :parked]
}

test "a copy of a record that has lost its seconds, or its end, makes no gap" {
  rounded = ride("A", "Mill", 0, "Pier", 10)
  exact = Journey { ..rounded, start: rounded.start + 59, end: rounded.end + 59 }
  later = ride("B", "Pier", 50, "Mill", 60)
  fleet = rebuild([exact, rounded, later], [Fragment { bike: "A", at: rounded.start }])
  expect states(fleet, "A") == [:moving(:rider), :parked]
}

test "a bike can't still be in a dock that another arrives at" {
  fleet = rebuild([
    ride("A", "Mill", 0, "Pier/1", 10), ride("B", "Mill", 0, "Pier/1", 20),
    ride("B", "Pier/1", 30, "Mill", 40),
  ])
  expect states(fleet, "A") == [:moving(:rider), :gap(:displaced)]
  expect states(fleet, "B")[1] == :parked
}

test "a bike can't still be in a dock that another used without being known to stay" {
  uses: List<Journey> = each(
    [ride("B", "Mill", 0, "Pier/1", 20), ride("B", "Zoo", 30, "Mill", 40)],
    [ride("B", "Mill", 0, "Pier/1", 20), ride("B", "Pier/1", 20, "Mill", 40)],
    [ride("B", "Pier/1", 30, "Mill", 40)],
  )
  fleet = rebuild(uses + [ride("A", "Mill", 0, "Pier/1", 10)])
  expect states(fleet, "A") == [:moving(:rider), :gap(:displaced)]
}

test "of two bikes that arrive at one dock together, neither is known to be there" {
  fleet = rebuild([
    ride("A", "Mill", 0, "Pier/1", 10), ride("B", "Mill", 0, "Pier/1", 10),
    ride("C", "Mill", 30, "Zoo", 40),
  ])
  expect states(fleet, each("A", "B")) == [:moving(:rider), :gap(:displaced)]
}

test "one bike may take a dock just as another leaves it" {
  fleet = rebuild([
    ride("A", "Mill", 0, "Pier/1", 10), ride("B", "Mill", 0, "Pier/1", 20),
    ride("A", "Pier/1", 20, "Mill", 40),
  ])
  expect states(fleet, "A")[1] == :parked
}

test "a bike that comes back weeks late doesn't stretch the season" {
  expect rebuild([ride("A", "Mill", 0, "Pier", 50_000)]).end == day
}

test "each record is either drawn or reported" (sketches: List<Sketch>) {
  fleet = rebuild(journeys_of(sketches))
  drawn =
    fleet.histories.values().sum(history => history.spans.count(span => span.state is :moving(_)))
  expect drawn + fleet.clashes.size == sketches.size
}

test "no dock holds two bikes" (sketches: List<Sketch>) {
  stays = rebuild(journeys_of(sketches)).histories
    .values()
    .flat_map(history => history.spans)
    .filter(span => span.state == :parked and span.start < span.end and span.dock() is not none)
  for one in stays {
    expect stays.count(other => other.place() == one.place() and other.covers(one.start)) == 1
  }
}

test "a bike that left on a trip with no end is in a gap" {
  journeys = [ride("A", "Mill", 0, "Pier", 10), ride("B", "Pier", 50, "Mill", 60)]
  fleet = rebuild(journeys, [Fragment { bike: "A", at: 1200 }, Fragment { bike: "Z", at: 1200 }])
  expect states(fleet, "A") == [:moving(:rider), :gap(:unreadable)]
}
