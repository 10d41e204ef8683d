// What someone standing at a station would have seen at one moment.
import ../rules/station { Station, Stay }
import ./berths { Layout }

// While a rider chooses, each bike has a chance of being taken.
pub type Fate = standing | passed_over(chance: F64) | taken(chance: F64)

pub data Sighting { bike: Text, fate: Fate }

pub data Slot { dock: Text? = none, is_unpopular: Bool = false, sighting: Sighting? }

pub fn slots_at(station: Station, layout: Layout, at: Int, pickup: Int?) -> List<Slot> {
  var slots = layout.berths.map(berth => Slot {
    dock: berth.name,
    is_unpopular: berth.is_unpopular(),
    sighting: berth.stay_at(at)
      .map(stay => Sighting { bike: stay.bike, fate: fate_of(stay, station, pickup) }),
  })

  position = pickup else return slots
  taken = station.pickups.all[position]

  // A ride can be recorded as taking no time, and then the bike is already standing here again.
  for edit slot in slots {
    if slot.sighting?.bike == taken.bike { slot.sighting = none }
  }

  sighting = Sighting { bike: taken.bike, fate: :taken(station.chance(taken.dock, position)) }
  if layout.berth_of(taken) is some(berth) and slots[berth].sighting is none {
    slots[berth].sighting = sighting
  } else {
    slots.push(Slot { sighting })
  }

  slots
}

fn fate_of(stay: Stay, station: Station, pickup: Int?) -> Fate {
  if pickup is some(position) and stay.passes.has(position) {
    return :passed_over(station.chance(stay.dock, position))
  }

  :standing
}
