import ./bike { Outcome }
import ./drawn { Turns, draw_season }
import ./fixtures { Sketch, journeys_of, pier_trips, place, ride, shuttle, van }
import ./journey { day, minute }

// Bikes A and B arrive at Pier at minute 5, and then these happen.
fn after_arrival(journeys: List<Journey>) -> Season {
  analyze(journeys + [ride("A", "Mill", 0, "Pier", 5), ride("B", "Mill", 0, "Pier", 5)])
}

fn points(season: Season) -> List<Int> {
  found = season.bikes.get("A") else return []
  found.spells.map(spell => spell.evidence.points())
}

test "losing to one other bike is a point each time, and twenty make a suspect" {
  expect after_arrival(shuttle("B", "Pier", 10, 19)).suspects(:balanced).is_empty()
  season = after_arrival(shuttle("B", "Pier", 10, 20))
  expect points(season) == [20]
  expect season.suspects(:balanced).map(spell => spell.bike) == ["A"]
  expect season.suspects(:cautious).is_empty()
}

test "being one of ten bikes counts for far less" {
  idle = List.filled_by(8, i => ride("I{i}", "Mill", 0, "Pier", 5))

  // Twenty times -log2(0.9) is 3.04.
  expect points(after_arrival(idle + shuttle("B", "Pier", 10, 20))) == [3]
}

test "a year at a station that nobody visits counts for nothing" {
  season = after_arrival(shuttle("B", "Mill", 10, 50) + shuttle("B", "Mill", 525_600, 1))
  expect points(season).is_empty() and season.suspects(:eager).is_empty()
}

test "a quick return is back at the same station within three minutes" {
  expect points(after_arrival([ride("A", "Pier", 10, "Pier", 13)])) == [5]
  expect points(after_arrival([ride("A", "Pier", 10, "Pier", 14)])).is_empty()
  expect points(after_arrival([ride("A", "Pier", 10, "Mill", 11)])).is_empty()
  expect points(after_arrival([van("A", "Pier", 10, "Pier", 11)])).is_empty()
}

fn points_around(middle: List<Journey>) -> List<Int> {
  points(after_arrival(shuttle("B", "Pier", 10, 3) + middle + shuttle("B", "Pier", 200, 4)))
}

test "a spell outlasts a quick return or a van ride, but not a proper ride or a depot" {
  expect points_around([ride("A", "Pier", 100, "Pier", 101)]) == [12]
  expect points_around([van("A", "Pier", 100, "Mill", 110), van("A", "Mill", 120, "Pier", 130)])
    == [7]
  expect points_around([ride("A", "Pier", 100, "Pier", 130)]) == [3, 4]
  expect points_around([van("A", "Pier", 100, "Shop", 110), van("A", "Shop", 120, "Pier", 130)])
    == [3, 4]
}

test "points start over at a depot, even if only the way there or the way back was recorded" {
  // The quick return shows that it stood at Pier until then, and adds 5 points.
  back_only = [ride("A", "Pier", 100, "Pier", 101), van("A", "Shop", 120, "Pier", 130)]
  expect points_around(back_only) == [8, 4]
  there_only = [van("A", "Pier", 100, "Shop", 110), van("A", "Mill", 120, "Pier", 130)]
  expect points_around(there_only) == [3, 4]
}

test "a suspect is to be found where a van left it, and not where it was passed over" {
  season = after_arrival(shuttle("B", "Pier", 10, 20) + [van("A", "Pier", 500, "Mill/4", 510)])
  spell = season.suspects(:balanced)[0]
  expect (spell.last_place(), spell.refused_in) == (place("Mill/4"), "Pier")
}

fn ending_of(last: Journey) -> (Outcome, Int) {
  spell = after_arrival(shuttle("B", "Pier", 10, 20) + [last]).suspects(:balanced)[0]
  (spell.outcome, spell.end / minute)
}

expect ending_of(ride("B", "Pier", 500, "Mill", 510)) == (:waiting, 510)
expect ending_of(van("A", "Pier", 500, "Shop", 510)) == (:collected, 500)
expect ending_of(ride("A", "Pier", 500, "Mill", 510)) == (:ridden, 390)

test "a suspect whose last records disagree is missing" {
  last: List<Journey> = [van("A", "Pier", 500, "Mill", 510), van("A", "Pier", 505, "Zoo", 520)]
  expect after_arrival(shuttle("B", "Pier", 10, 20) + last).suspects(:balanced)[0].outcome
    == :missing
}

test "a missing suspect was last seen where a van left it" {
  moved = shuttle("B", "Pier", 10, 20) + [van("A", "Pier", 500, "Mill/4", 510)]
  spell = after_arrival(moved + [ride("B", "Mill/4", 600, "Zoo", 610)]).suspects(:balanced)[0]
  expect (spell.outcome, spell.last_place()) == (:missing, place("Mill/4"))
}

test "a suspect that turns up somewhere else isn't given that station's dock" {
  tries = List.filled_by(4, i => ride("A", "Pier", 10 * i, "Pier", 10 * i + 1))
  spell = analyze(tries + [ride("A", "Zoo/3", 100, "Mill", 110)]).suspects(:balanced)[0]
  expect spell.last_place() == place("Pier")
}

test "a quiet month in the middle changes no bike's evidence" (
  early: List<Sketch>,
  late: List<Sketch>,
) {
  expect evidence_with_pause(early, late, 60 * minute) == evidence_with_pause(early, late, 30 * day)
}

fn evidence_with_pause(early: [Sketch], late: [Sketch], pause: Int) -> List<evidence.Evidence> {
  delayed =
    journeys_of(late).map(one => Journey { ..one, start: one.start + pause, end: one.end + pause })
  analyze(journeys_of(early) + delayed).bikes
    .values()
    .flat_map(one => one.spells.map(spell => spell.evidence))
}

test "a quiet month doesn't change who is suspect, wherever it falls" (
  seed: Int,
  turns: Turns,
  which: u8,
) {
  drawn = draw_season(seed, turns)

  // It has to fall while every bike is standing, or it would make a ride longer.
  cut = drawn.journeys[which % drawn.journeys.size].start
  if drawn.journeys.any(one => one.start < cut <= one.end) { return }
  paused = analyze(
    drawn.journeys.map(one => Journey {
      ..one,
      start: delayed(one.start, cut),
      end: delayed(one.end, cut),
    }),
    drawn.fragments.map(one => Fragment { ..one, at: delayed(one.at, cut) }),
  )
  expect cases(paused) == cases(analyze(drawn.journeys, drawn.fragments))
}

fn delayed(at: Int, cut: Int) -> Int {
  if at < cut { at } else { at + 30 * day }
}

fn cases(season: Season) -> List<(Text, evidence.Evidence)> {
  season.suspects(:eager).map(spell => (spell.bike, spell.evidence))
}

// Twenty other bikes are taken from Pier, at these minutes, and A is left.
fn last_of_21(minute_of: fn(Int) -> Int, were_seen_arriving: Bool) -> Season {
  arrivals = List.filled_by(20, i => ride("N{i}", "Mill", 0, "Pier", 5))
  rides = List.filled_by(20, i => ride("N{i}", "Pier", minute_of(i), "Mill", 60))
  analyze(
    [ride("A", "Mill", 0, "Pier", 5)] + rides + if were_seen_arriving { arrivals } else { [] }
  )
}

// One of them has to be the last, which is log2(21) points.
expect points(last_of_21(i => 10 + i, true)) == [4]

test "the last of 21 bikes isn't suspect, if nothing says how the others got there" {
  expect last_of_21(i => 10 + i, false).suspects(:eager).is_empty()
}

test "the last of 21 bikes isn't suspect, if the others were all taken in one minute" {
  expect last_of_21(_ => 10, true).suspects(:eager).is_empty()
}

// The docks' clocks differ a little, so A's next ride seems to start before it has arrived.
test "a bike isn't passed over during a ride of its own that was left out" {
  away = [ride("A", "Pier", 4, "Pier", 600), ride("A", "Pier", 700, "Mill", 710)]
  expect points(after_arrival(shuttle("B", "Pier", 10, 25) + away)).is_empty()
}

test "a bike isn't passed over after a ride of its own that never ended" {
  expect points(analyze(pier_trips(), [Fragment { bike: "A", at: 5 * minute - 2 }])).is_empty()
}
