// Every moment at which a trip starts or ends. Each whole trip counts, even one that's left out.
import ./journey { Journey }
import ./terms { is_trip_time }

// `journeys` lets claims speak of the records that the times came from, and is never stored.
pub type TripTimes { pub readonly all: List<Int>, pub readonly journeys: ProofOnly<List<Journey>> }
  claim every moment: Int { @all.has(moment) == is_trip_time(moment, @journeys) }
  claim every later in 0..@all.size {
    every earlier in 0..later { @all[earlier] <= @all[later] }
  }

pub fn TripTimes.new(journeys: [Journey]) -> TripTimes {
  claim result.journeys == journeys

  var all = List<Int>()
  for journey in journeys {
    if journey.carrier != :rider { continue }
    all.push(journey.start)
    all.push(journey.end)
  }

  all.sort()
  TripTimes { all, journeys: proof_only(journeys) }
}
