import ./fixtures { Sketch, journeys_of, ride, slowed, van }
import ./journey { Journey, hour, minute }
import ./season { analyze }

test "no van move is more than a day from every trip with no warning that covers it" (
  sketches: List<Sketch>,
) {
  journeys = slowed(journeys_of(sketches), 6 * hour)
  trip_times = journeys.filter(one => one.carrier == :rider).flat_map(one => [one.start, one.end])
  if trip_times.is_empty() { return }
  season = analyze(journeys)
  for _, bike in season.bikes {
    for at in bike.history.spans
        .filter(span => span.state == :moving(:van))
        .flat_map(span => [span.start, span.end]) {
      expect trip_times.any(trip => (trip - at).abs() <= day)
        or season.silences.all.any(one => one.start < at < one.end)
        or (season.overhangs.before is some(one) and one.van <= at < one.trip)
        or (season.overhangs.after is some(one) and one.trip < at <= one.van)
    }
  }
}

fn after_trip(more: [Journey]) -> Overhang? {
  analyze([ride("A", "Mill", 0, "Pier", 10)] + more).overhangs.after
}

test "a van move that's left out doesn't count, but a trip that's left out does" {
  expect after_trip([van("A", "Mill", 5, "Shop", 9000)]) is none
  expect after_trip([van("C", "Mill", 0, "Shop", 9000), ride("A", "Mill", 5, "Zoo", 8000)]) is none
}

test "the times are the records' own, even where the season is cut short" {
  expect after_trip([van("C", "Mill", 0, "Shop", 9000), ride("B", "Mill", 0, "Zoo", 5000)])
    == Overhang { trip: 5000 * minute, van: 9000 * minute }
}
