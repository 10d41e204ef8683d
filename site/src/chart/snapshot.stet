// What someone standing at a station would have seen at one moment.
import ../rules/station { Station }
import ./berths { Layout }

pub type Fate = standing | passed_over | taken

// While a rider chooses, each of the choices has a chance of being taken, if they're known.
pub data RackedBike {
  bike: Text,
  fate: Fate = :standing,
  chance: F64? = none,
  is_locked: Bool = false,
}

pub data Slot { dock: Text? = none, is_unpopular: Bool = false, racked: RackedBike? }

pub fn slots_at(station: Station, layout: Layout, at: Int, pickup: Int?) -> List<Slot> {
  var slots = layout.berths.map(berth => Slot {
    dock: berth.name,
    is_unpopular: berth.is_unpopular(),
    racked: berth.stay_at(at)
      .map(stay => RackedBike { bike: stay.bike, is_locked: stay.is_locked }),
  })

  position = pickup else return slots
  taken = station.pickups.all[position]

  // The choices are the bikes that were there a second ago, though some may be leaving now.
  for index, berth in layout.berths {
    stay = berth.stay_at(at - 1) else continue
    if stay.bike == taken.bike { continue }
    fate: Fate = if stay.passes.has(position) { :passed_over } else { :standing }
    chance = if stay.is_locked { none } else { station.chance(stay.dock, position) }
    put(edit slots, index, RackedBike { bike: stay.bike, fate, chance, is_locked: stay.is_locked })
  }

  chance = station.chance(taken.dock, position)
  is_locked = taken.stay is some(stay) and station.stays[stay].is_locked
  put(edit slots, layout.berth_of(taken), RackedBike {
    bike: taken.bike,
    fate: :taken,
    chance,
    is_locked,
  })

  slots
}

// A bike is drawn once, even if its ride took no time and it's already standing here again.
fn put(edit slots: List<Slot>, berth: Int?, racked: RackedBike) {
  for edit slot in slots {
    if slot.racked?.bike == racked.bike { slot.racked = none }
  }

  if berth is some(index) and slots[index].racked is none {
    slots[index].racked = racked
  } else {
    slots.push(Slot { racked })
  }
}
