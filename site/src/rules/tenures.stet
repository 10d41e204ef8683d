// Which stays count against a dock, and which riders say that they like one.
//
// However often a bike is put straight back in its dock, it counts just as if it had stood there
// untouched. So does a return to any dock that it has stood in with only quick returns since. A
// return to a new dock is a move. A bike with no recorded dock says nothing of any dock.
import ./pickups { Run }
import ./station { Station, Stay }

// All of a bike's stays in one dock, from an arrival until it goes away for more than a quick
// return. Against that dock, they count as one stay.
pub data Tenure { dock: Size, stays: List<Choosers> = [] }

// The riders who had a bike among their choices during one stay. It `missed` the first run of them.
// The second came in the instant that the stay ended, and the one who took it, if any, is `taker`.
pub data Choosers { missed: Run, at_the_end: Run, taker: Size? = none }

pub fn tenures_of(station: Station) -> List<Tenure> {
  // For each dock that the bike has stood in since it arrived, the position of its tenure.
  var open = Map<Size, Size>(), tenures = List<Tenure>()
  for position, stay in station.stays {
    if stay.onset == :arrival { open.clear() }
    if not open.has(stay.dock) { tenures.push(Tenure { dock: stay.dock }) }
    own = open.get_or_insert(stay.dock, tenures.size - 1)
    is_put_back = station.stays.get(position + 1) is some(next)
      and next.onset == :quick_return
      and open.has(next.dock)
    tenures[own].stays.push(choosers_of(station, position, is_put_back))
  }

  tenures.retain(tenure => station.docks[tenure.dock].name is not none)
  tenures
}

fn choosers_of(station: Station, position: Size, is_put_back: Bool) -> Choosers {
  Stay { passes, choosers, .. } = station.stays[position]

  // Had it stood untouched, it would have missed every rider, even those who came as it left.
  missed = if is_put_back { choosers } else { passes }
  at_the_end = Run { first: missed.past, past: choosers.past }
  for rider in at_the_end.first..at_the_end.past {
    if station.pickups.all[rider].stay == position {
      return Choosers { missed, at_the_end, taker: rider }
    }
  }

  Choosers { missed, at_the_end }
}
