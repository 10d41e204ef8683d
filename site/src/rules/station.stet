// The season as each station saw it: which bikes stood there, and which were taken.
import ./appeal
import ./bike { Bike }
import ./evidence { is_quick_return }
import ./history { History, Span }
import ./pickups { Pickup, Pickups, Run }
import ./terms { passes_over }

// What comes between a stay and the one before it in the station's list. With an `entry` in the
// crew's log, the same bike just goes on standing. With a `quick_return`, it's taken and brought
// straight back. Anything else is an `arrival`, and then the two have nothing to do with each
// other.
pub type Onset = arrival | quick_return | entry

// A time in which a bike stands in one dock, and is either free or locked throughout.
pub data Stay {
  bike: Text,
  dock: Size,
  onset: Onset,
  start: Int,
  end: Int,
  is_locked: Bool,
  passes: Run = Run {},
  choosers: Run = Run {},
}

// `appeal` is how readily riders take a bike from it, where the station's average dock has 1. One
// dock with no name stands for all those that the records leave out, and always has that average.
pub data Dock { name: Text?, appeal: F64 = 1.0 }

pub data Station {
  name: Text,
  docks: List<Dock>,
  stays: List<Stay>,  // They're listed bike by bike, and each bike's are in order.
  pickups: Pickups,
  // For each pickup, the total appeal of the bikes there were to choose from. It's none if the bike
  // that was taken wasn't known to be among them, since any number of others may have been there
  // too.
  offers: List<F64?> = [],
}

pub fn Station.dock_position(self, name: Text?) -> Size {
  @docks.find_where(dock => dock.name == name) else panic("a station lists every dock that's used")
}

// The chance that the rider of a pickup would take a sound bike from this dock.
pub fn Station.chance(self, dock: Int, pickup: Int) -> F64? {
  @docks[dock].appeal / (try @offers[pickup])
}

pub fn stations_of(bikes: Map<Text, Bike>) -> Map<Text, Station> {
  // Whenever and wherever a bike might stand, the pickups beside it are the fleet's rides from
  // there.
  claim every stay: Span {
    pickups_beside(stay, result)
      == bikes.values().sum(bike => bike.course.spans.count(ride => passes_over(ride, stay)))
  }

  var drafts = Map<Text, StationDraft>()
  for name, bike in bikes { add_course(edit drafts, name, bike.course.value) }
  prove every stay: Span {
    drafted_beside(stay, drafts)
      == bikes.values().sum(bike => bike.course.spans.count(ride => passes_over(ride, stay)))
  }

  var stations = Map<Text, Station>()
  for name, draft in drafts {
    invariant every stay: Span {
      pickups_beside(stay, stations)
        == if _rest.has(stay.from.station) { 0 } else { drafted_beside(stay, drafts) }
    }

    stations[name] = draft.finish(name)
  }

  stations
}

data StationDraft { docks: List<Dock> = [], stays: List<Stay> = [], pickups: List<Pickup> = [] }

fn add_course(edit drafts: Map<Text, StationDraft>, bike: Str, course: History) {
  claim every stay: Span {
    drafted_beside(stay, drafts)
      == drafted_beside(stay, old drafts) + course.spans.count(ride => passes_over(ride, stay))
  }

  // The onset that a stay would have, if it came next.
  var onset = Onset.arrival
  for span_index, span in course.spans {
    invariant every one: Span {
      drafted_beside(one, drafts)
        == drafted_beside(one, old drafts)
          + course.spans[..span_index].count(ride => passes_over(ride, one))
    }

    edit draft = drafts.get_or_insert(span.from.station, StationDraft {})
    was_standing = onset == :entry
    if span.state is :parked | :locked { draft.add_stay(bike, span, onset) }
    if span.state == :moving(:rider) { draft.add_pickup(bike, span, was_standing) }
    onset = match span.state {
      :parked | :locked => :entry
      :checked(_) => onset
      :moving(_) if was_standing and is_quick_return(span) => :quick_return
      :moving(_) | :gap(_) => :arrival
    }
  }
}

fn StationDraft.add_stay(edit self, bike: Str, span: Span, onset: Onset) {
  Span { state, start, end, .. } = span
  stay = Stay {
    bike,
    dock: @dock_named(span.dock()),
    onset,
    start,
    end,
    is_locked: state == :locked,
  }

  // Of the stays that entries cut from one time in a dock, one that takes no time is kept only if
  // it's all there is. Otherwise a bike that's locked as it arrives would seem to have stood free.
  // The dock may differ, since a bike that's seen again can be in one that it wasn't known to be
  // in.
  if onset == :entry and @stays.last() is some(last) and last.dock == stay.dock {
    if last.start == last.end {
      @stays[@stays.size - 1] = Stay { ..stay, onset: last.onset }
      return
    }

    if start == end { return }
  }

  @stays.push(stay)
}

// If the bike was standing here, its stay is the last that was added.
fn StationDraft.add_pickup(edit self, bike: Str, ride: Span, was_standing: Bool) {
  stay: Size? = if was_standing { @stays.size - 1 } else { none }
  dock = if stay is some(at) { @stays[at].dock } else { @dock_named(ride.from.dock) }
  @pickups.push(Pickup { at: ride.start, bike, dock, stay, is_quick_return: is_quick_return(ride) })
}

fn StationDraft.dock_named(edit self, name: Text?) -> Size {
  if @docks.find_where(dock => dock.name == name) is some(position) { return position }
  @docks.push(Dock { name })
  @docks.size - 1
}

fn StationDraft.finish(self, name: Str) -> Station {
  claim every span: Span {
    count_during(span, result.pickups.all) == count_during(span, @pickups)
  }

  pickups = Pickups(@pickups)
  stays = @stays.map(stay => {
    if stay.is_locked { return stay }
    Stay {
      ..stay,
      passes: pickups.passing(stay.start, stay.end),
      choosers: pickups.choosing(stay.start, stay.end),
    }
  })

  var station = Station { name, docks: @docks, stays, pickups }
  appeal.learn(edit station)
  station
}

pub spec fn pickups_beside(span: Span, stations: Map<Text, Station>) -> Int {
  if span.state != :parked { return 0 }
  station = stations.get(span.from.station) else return 0
  count_during(span, station.pickups.all)
}

spec fn drafted_beside(span: Span, drafts: Map<Text, StationDraft>) -> Int {
  if span.state != :parked { return 0 }
  draft = drafts.get(span.from.station) else return 0
  count_during(span, draft.pickups)
}

pub spec fn count_during(span: Span, pickups: [Pickup]) -> Int {
  pickups.count(pickup => span.start < pickup.at < span.end)
}
