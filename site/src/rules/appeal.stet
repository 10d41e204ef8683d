// Learns which docks riders avoid, so that a bike isn't blamed for standing in one.
//
// The model is that a rider picks among the bikes there in proportion to their docks' appeal. Each
// round raises the appeal of a dock that was chosen more often than expected, and lowers the rest.
import ./pickups { Run }
import ./station { Station, Stay }

const rounds = 8

// Each dock starts with this many imaginary average pickups, so a few real ones move it little.
const prior_pickups = 6.0

// No stay counts for more missed chances than this. Otherwise a broken bike that stood for weeks
// would make its dock look unpopular, and so excuse itself. Neither the crew's entries nor being
// put back in the dock gives it a new limit.
const most_blame_for_one_stay = 3.0

pub fn learn(edit station: Station) {
  // A bike whose dock nobody knows keeps the average appeal, and says nothing of any other dock's.
  docked = station.stays.filter(stay => has_dock(station, stay))
  stood_in = Set.of(docked.filter_map(stay => if stay.is_locked { none } else { some(stay.dock) }))
  for _ in 0..rounds { improve(edit station, docked, stood_in) }
  station.offers = offers(station, station.stays, _ => true)
}

fn has_dock(station: Station, stay: Stay) -> Bool { station.docks[stay.dock].name is not none }

// For each pickup that ends a wanted stay, the total appeal of the choices among these stays.
fn offers(station: Station, stays: [Stay], is_wanted: fn(Stay) -> Bool) -> List<F64?> {
  var totals = List.filled(station.pickups.all.size, 0.0)
  for stay in stays {
    appeal = station.docks[stay.dock].appeal
    for pickup in stay.choosers.first..stay.choosers.past { totals[pickup] += appeal }
  }

  List.filled_by(totals.size, position => {
    own_stay = station.stays[try station.pickups.all[position].stay]
    if own_stay.choosers.has(position) and is_wanted(own_stay) {
      some(totals[position])
    } else {
      none
    }
  })
}

fn improve(edit station: Station, docked: [Stay], stood_in: Set<Size>) {
  // A bike that's put back is taken to have stood there untouched.
  offered = offers(station, docked, stay => has_dock(station, stay) and not stay.is_put_back)
  var taken = List.filled(station.docks.size, 0.0)
  var expected = List.filled(station.docks.size, 0.0)
  for position, pickup in station.pickups.all {
    if offered[position] is not none { taken[pickup.dock] += 1.0 }
  }

  var blame_left = List.filled(station.stays.size, most_blame_for_one_stay)
  for stay in docked {
    appeal = station.docks[stay.dock].appeal
    passed = if stay.is_put_back { stay.choosers } else { stay.passes }
    missed = min(expected_takers(appeal, passed, offered), blame_left[stay.original])
    blame_left[stay.original] -= missed
    as_it_left = Run { first: passed.past, past: stay.choosers.past }
    expected[stay.dock] += missed
    expected[stay.dock] += expected_takers(appeal, as_it_left, offered)
  }

  // A dock where no bike is known to have stood free is left out, or it would shift the average.
  var total = 0.0
  for i in stood_in {
    edit dock = station.docks[i]
    dock.appeal = (taken[i] + prior_pickups) / (expected[i] / dock.appeal + prior_pickups)
    total += dock.appeal
  }

  average = total / F64(stood_in.size)
  for i in stood_in { station.docks[i].appeal /= average }
}

// How many of these riders would be expected to take a sound bike from a dock with this appeal.
fn expected_takers(appeal: F64, riders: Run, offered: [F64?]) -> F64 {
  var total = 0.0
  for pickup in riders.first..riders.past {
    if offered[pickup] is some(offer) { total += appeal / offer }
  }

  total
}
