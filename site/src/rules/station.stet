// The season as each station saw it: which bikes stood there, and which were taken.
import ./appeal
import ./evidence { is_quick_return }
import ./fleet { Fleet }
import ./history { History }
import ./pickups { Pickup, Pickups, Run }

pub data Stay { bike: Text, dock: Size, start: Int, end: Int, passes: Run = Run {} }

// One dock with no name stands for all those that the records leave out. `appeal` is how
// readily riders take a bike from it, where the station's average dock has 1.
pub data Dock { name: Text?, appeal: F64 = 1.0 }

pub data Station {
  name: Text,
  docks: List<Dock>,
  stays: List<Stay>,
  pickups: Pickups,
  // For each pickup, the total appeal of the bikes there were to choose from.
  offers: List<F64> = [],
}

pub fn Station.dock_position(self, name: Text?) -> Size {
  @docks.find_where(dock => dock.name == name) else panic("a station lists every dock that's used")
}

// The chance that the rider of a pickup would take a sound bike from this dock.
pub fn Station.chance(self, dock: Int, pickup: Int) -> F64 { @docks[dock].appeal / @offers[pickup] }

// How many of the riders who passed over a stay would be expected to take a sound bike there.
pub fn Station.chances_missed(self, stay: Stay) -> F64 {
  var total = 0.0
  for pickup in stay.passes.first..stay.passes.past { total += @chance(stay.dock, pickup) }
  total
}

pub fn stations_of(fleet: Fleet) -> Map<Text, Station> {
  var drafts = Map<Text, StationDraft>()
  for bike, history in fleet.histories { add_history(edit drafts, bike, history) }

  var stations = Map<Text, Station>()
  for name, draft in drafts { stations[name] = draft.finish(name) }
  stations
}

data StationDraft { docks: List<Dock> = [], stays: List<Stay> = [], pickups: List<Pickup> = [] }

fn add_history(edit drafts: Map<Text, StationDraft>, bike: Str, history: History) {
  for span_index, span in history.spans {
    edit draft = drafts.get_or_insert(span.from.station, StationDraft {})
    if span.state == :parked {
      dock = draft.dock_named(span.dock())
      draft.stays.push(Stay { bike, dock, start: span.start, end: span.end })
    } else if span.state == :moving(:rider) {
      was_parked = span_index > 0 and history.spans[span_index - 1].state == :parked
      stay: Size? = if was_parked { draft.stays.size - 1 } else { none }
      dock = if stay is some(at) { draft.stays[at].dock } else { draft.dock_named(span.from.dock) }
      draft.pickups.push(Pickup {
        at: span.start,
        bike,
        dock,
        stay,
        is_quick_return: is_quick_return(span),
      })
    }
  }
}

fn StationDraft.dock_named(edit self, name: Text?) -> Size {
  if @docks.find_where(dock => dock.name == name) is some(position) { return position }
  @docks.push(Dock { name })
  @docks.size - 1
}

fn StationDraft.finish(self, name: Str) -> Station {
  pickups = Pickups(@pickups)
  stays = @stays.map(stay => Stay { ..stay, passes: pickups.passing(stay.start, stay.end) })
  var station = Station { name, docks: @docks, stays, pickups }
  appeal.learn(edit station)
  station
}
