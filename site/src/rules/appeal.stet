// Learns which docks riders avoid, so that a bike isn't blamed for standing in one.
//
// The model is that a rider picks among the bikes there in proportion to their docks' appeal. Each
// round raises the appeal of a dock that was chosen more often than expected, and lowers the rest.
import ./pickups { Run }
import ./station { Station }
import ./tenures { Tenure, tenures_of }

const rounds = 8

// Each dock starts with this many imaginary average pickups, so a few real ones move it little.
const prior_pickups = 6.0

// No tenure counts for more missed chances than this. Otherwise a broken bike that stood for weeks
// would make its dock look unpopular, and so excuse itself.
const most_blame_for_one_tenure = 3.0

pub fn learn(edit station: Station) {
  tenures = tenures_of(station)

  // A dock where no bike is known to have stood free is left out, or it would shift the average.
  var stood_in = Set<Size>()
  for stay in station.stays {
    if not stay.is_locked and station.docks[stay.dock].name is not none { stood_in.add(stay.dock) }
  }

  for _ in 0..rounds { improve(edit station, tenures, stood_in) }
  station.offers = offers_to_weigh_by(station)
}

// A pass is weighed against all the bikes that the rider could have taken.
fn offers_to_weigh_by(station: Station) -> List<F64?> {
  var totals = List.filled(station.pickups.all.size, 0.0)
  for stay in station.stays {
    offer(edit totals, station.docks[stay.dock].appeal, stay.choosers)
  }

  List.filled_by(totals.size, rider => {
    own_stay = station.stays[try station.pickups.all[rider].stay]
    if own_stay.choosers.has(rider) { some(totals[rider]) } else { none }
  })
}

// The docks are compared only by the bikes in tenures, and by the riders who took one of those.
fn offers_to_learn_from(station: Station, tenures: [Tenure]) -> List<F64?> {
  var totals = List.filled(station.pickups.all.size, 0.0)
  for tenure in tenures {
    appeal = station.docks[tenure.dock].appeal
    for stay in tenure.stays {
      offer(edit totals, appeal, stay.missed)
      offer(edit totals, appeal, stay.at_the_end)
    }
  }

  var offers: List<F64?> = List.filled(totals.size, none)
  for tenure in tenures {
    for stay in tenure.stays {
      if stay.taker is some(rider) { offers[rider] = totals[rider] }
    }
  }

  offers
}

fn offer(edit totals: List<F64>, appeal: F64, riders: Run) {
  for rider in riders.first..riders.past { totals[rider] += appeal }
}

fn improve(edit station: Station, tenures: [Tenure], stood_in: Set<Size>) {
  offered = offers_to_learn_from(station, tenures)
  var taken = List.filled(station.docks.size, 0.0)
  var expected = List.filled(station.docks.size, 0.0)
  for tenure in tenures {
    appeal = station.docks[tenure.dock].appeal
    var blame_left = most_blame_for_one_tenure
    for stay in tenure.stays {
      missed = min(expected_takers(appeal, stay.missed, offered), blame_left)
      blame_left -= missed
      expected[tenure.dock] += missed

      // The limit is only on misses. A taker always counts for the dock, so the chance of being
      // taken in that instant has to count in full against it.
      expected[tenure.dock] += expected_takers(appeal, stay.at_the_end, offered)
      if stay.taker is not none { taken[tenure.dock] += 1.0 }
    }
  }

  var total = 0.0
  for i in stood_in {
    edit dock = station.docks[i]
    dock.appeal = (taken[i] + prior_pickups) / (expected[i] / dock.appeal + prior_pickups)
    total += dock.appeal
  }

  average = total / F64(stood_in.size)
  for i in stood_in { station.docks[i].appeal /= average }
}

// How many of these riders would be expected to take a sound bike from a dock with this appeal.
fn expected_takers(appeal: F64, riders: Run, offered: [F64?]) -> F64 {
  var total = 0.0
  for pickup in riders.first..riders.past {
    if offered[pickup] is some(offer) { total += appeal / offer }
  }

  total
}
