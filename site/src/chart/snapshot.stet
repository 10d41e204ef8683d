// What someone standing at a station would have seen at one moment.
import ../rules/station { Station }
import ./berths { Layout }

pub type Fate = standing | passed_over | taken

// While a rider chooses, each of the choices has a chance of being taken, if they're known.
pub data Sighting {
  bike: Text,
  fate: Fate = :standing,
  chance: F64? = none,
  is_locked: Bool = false,
}

pub data Slot { dock: Text? = none, is_unpopular: Bool = false, sighting: Sighting? }

pub fn slots_at(station: Station, layout: Layout, at: Int, pickup: Int?) -> List<Slot> {
  var slots = layout.berths.map(berth => Slot {
    dock: berth.name,
    is_unpopular: berth.is_unpopular(),
    sighting: berth.stay_at(at)
      .map(stay => Sighting { bike: stay.bike, is_locked: stay.is_locked }),
  })

  position = pickup else return slots
  taken = station.pickups.all[position]

  // The choices are the bikes that were there a second ago, though some may be leaving now.
  for index, berth in layout.berths {
    stay = berth.stay_at(at - 1) else continue
    if stay.bike == taken.bike { continue }
    fate: Fate = if stay.passes.has(position) { :passed_over } else { :standing }
    chance = if stay.is_locked { none } else { station.chance(stay.dock, position) }
    put(edit slots, index, Sighting { bike: stay.bike, fate, chance, is_locked: stay.is_locked })
  }

  chance = station.chance(taken.dock, position)
  is_locked = taken.stay is some(stay) and station.stays[stay].is_locked
  put(edit slots, layout.berth_of(taken), Sighting {
    bike: taken.bike,
    fate: :taken,
    chance,
    is_locked,
  })

  slots
}

// A bike is drawn once, even if its ride took no time and it's already standing here again.
fn put(edit slots: List<Slot>, berth: Int?, sighting: Sighting) {
  for edit slot in slots {
    if slot.sighting?.bike == sighting.bike { slot.sighting = none }
  }

  if berth is some(index) and slots[index].sighting is none {
    slots[index].sighting = sighting
  } else {
    slots.push(Slot { sighting })
  }
}
