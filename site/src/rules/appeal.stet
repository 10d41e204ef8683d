// Learns which docks riders avoid, so that a bike isn't blamed for standing in one.
//
// The model is that a rider picks among the bikes there in proportion to their docks' appeal. Each
// round raises the appeal of a dock that was chosen more often than expected, and lowers the rest.
import ./pickups { Run }
import ./station { Station }

const rounds = 8

// Each dock starts with this many imaginary average pickups, so a few real ones move it little.
const prior_pickups = 6.0

// No stay counts for more missed chances than this. Otherwise a broken bike that stood for weeks
// would make its dock look unpopular, and so excuse itself.
const most_blame_for_one_stay = 3.0

pub fn learn(edit station: Station) {
  stood_in =
    Set.of(station.stays.filter_map(stay => if stay.is_locked { none } else { some(stay.dock) }))
  station.offers = offers(station)
  for _ in 0..rounds {
    improve(edit station, stood_in)
    station.offers = offers(station)
  }
}

fn offers(station: Station) -> List<F64?> {
  var totals = List.filled(station.pickups.all.size, 0.0)
  for stay in station.stays {
    appeal = station.docks[stay.dock].appeal
    for pickup in stay.choosers.first..stay.choosers.past { totals[pickup] += appeal }
  }

  List.filled_by(totals.size, position => {
    own_stay = station.stays[try station.pickups.all[position].stay]
    if own_stay.choosers.has(position) { some(totals[position]) } else { none }
  })
}

fn improve(edit station: Station, stood_in: Set<Size>) {
  var taken = List.filled(station.docks.size, 0.0)
  var expected = List.filled(station.docks.size, 0.0)
  for position, pickup in station.pickups.all {
    if station.offers[position] is not none { taken[pickup.dock] += 1.0 }
  }

  // The pieces of one stay come together, and share its limit.
  var blame_left = 0.0
  for stay in station.stays {
    if stay.start == stay.since { blame_left = most_blame_for_one_stay }
    missed = min(station.expected_takers(stay.dock, stay.passes), blame_left)
    blame_left -= missed
    as_it_left = Run { first: stay.passes.past, past: stay.choosers.past }
    expected[stay.dock] += missed
    expected[stay.dock] += station.expected_takers(stay.dock, as_it_left)
  }

  // A dock where no bike is known to have stood free is left out, or it would shift the average.
  var total = 0.0
  for i in stood_in {
    edit dock = station.docks[i]
    dock.appeal = (taken[i] + prior_pickups) / (expected[i] / dock.appeal + prior_pickups)
    total += dock.appeal
  }

  average = total / F64(stood_in.size)
  for i in stood_in { station.docks[i].appeal /= average }
}
