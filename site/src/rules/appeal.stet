// Learns which docks riders avoid, so that a bike isn't blamed for standing in one.
//
// The model is that a rider picks among the bikes there in proportion to their docks' appeal. Each
// round raises the appeal of a dock that was chosen more often than expected, and lowers the rest.
import ./station { Station }

const rounds = 8

// Each dock starts with this many imaginary average pickups, so a few real ones move it little.
const prior_pickups = 6.0

// No stay counts for more missed chances than this. Otherwise a broken bike that stood for weeks
// would make its dock look unpopular, and so excuse itself.
const most_blame_for_one_stay = 3.0

pub fn learn(edit station: Station) {
  station.offers = offers(station)
  for _ in 0..rounds {
    improve(edit station)
    station.offers = offers(station)
  }
}

fn offers(station: Station) -> List<F64> {
  var totals = station.pickups.all.map(pickup => station.docks[pickup.dock].appeal)
  for stay in station.stays {
    appeal = station.docks[stay.dock].appeal
    for pickup in stay.passes.first..stay.passes.past { totals[pickup] += appeal }
  }

  totals
}

fn improve(edit station: Station) {
  var taken = List.filled(station.docks.size, 0.0)
  var expected = List.filled(station.docks.size, 0.0)
  for position, pickup in station.pickups.all {
    taken[pickup.dock] += 1.0
    expected[pickup.dock] += station.chance(pickup.dock, position)
  }

  for stay in station.stays {
    expected[stay.dock] += min(station.chances_missed(stay), most_blame_for_one_stay)
  }

  var total = 0.0
  for i, edit dock in station.docks {
    dock.appeal = (taken[i] + prior_pickups) / (expected[i] / dock.appeal + prior_pickups)
    total += dock.appeal
  }

  average = total / F64(station.docks.size)
  for edit dock in station.docks { dock.appeal /= average }
}
