// The times when the van moves run on beyond the trips, as they do where the first or the last file
// of trips is missing.
import ./bike { Bike }
import ./journey { day }
import ./terms { has_van_time, is_overhang_after, is_overhang_before, is_van_time }
import ./trip_times { TripTimes }

// The van moves may run this far beyond the trips with no notice.
pub const allowed_overhang = day

// It runs from the first or the last trip to the furthest van move.
pub data Overhang { trip: Int, van: Int }

pub data Overhangs { before: Overhang? = none, after: Overhang? = none }

// A van move counts only if it's in a history.
pub fn overhangs_of(trip_times: TripTimes, bikes: Map<Text, Bike>) -> Overhangs {
  spec journeys = trip_times.journeys
  claim every one: Overhang {
    (result.before == one) == is_overhang_before(one, journeys, bikes)
      and (result.after == one) == is_overhang_after(one, journeys, bikes)
  }

  (first_trip, last_trip) = extremes(trip_times.all) else return Overhangs {}
  (first_van, last_van) = extremes(van_times(bikes)) else return Overhangs {}
  var found = Overhangs {}
  if first_trip - first_van > allowed_overhang {
    found.before = Overhang { trip: first_trip, van: first_van }
  }

  if last_van - last_trip > allowed_overhang {
    found.after = Overhang { trip: last_trip, van: last_van }
  }

  found
}

fn extremes(times: [Int]) -> (Int, Int)? { (try times.min(), try times.max()) }

fn van_times(bikes: Map<Text, Bike>) -> List<Int> {
  claim every moment: Int { result.has(moment) == is_van_time(moment, bikes) }

  var times = List<Int>()
  for _, bike in bikes {
    spec earlier = times
    for index, span in bike.history.spans {
      invariant every moment: Int {
        times.has(moment)
          == (earlier.has(moment) or has_van_time(moment, bike.history.spans[..index]))
      }

      if span.state != :moving(:van) { continue }
      times.push(span.start)
      times.push(span.end)
    }
  }

  times
}
