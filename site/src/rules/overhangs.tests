import ./fixtures { Sketch, journeys_of, slowed }
import ./journey { day, hour }
import ./season { analyze }

test "no van move is more than a day from every trip with no warning that covers it" (
  sketches: List<Sketch>,
) {
  journeys = slowed(journeys_of(sketches), 6 * hour)
  trip_times = journeys.filter(one => one.carrier == :rider).flat_map(one => [one.start, one.end])
  if trip_times.is_empty() { return }
  season = analyze(journeys)
  for _, bike in season.bikes {
    for at in bike.history.spans
        .filter(span => span.state == :moving(:van))
        .flat_map(span => [span.start, span.end]) {
      expect trip_times.any(trip => (trip - at).abs() <= day)
        or season.silences.all.any(one => one.start < at < one.end)
        or (season.overhangs.before is some(one) and one.van <= at < one.trip)
        or (season.overhangs.after is some(one) and one.trip < at <= one.van)
    }
  }
}
