// The season as each station saw it: which bikes stood there, and which were taken.
import ./appeal
import ./bike { Bike }
import ./evidence { is_quick_return }
import ./history { History, Span }
import ./pickups { Pickup, Pickups, Run }
import ./terms { passes_over }

// The crew's log may cut a stay into several of these, and `since` is when the first of them began.
pub data Stay {
  bike: Text,
  dock: Size,
  since: Int,
  start: Int,
  end: Int,
  is_locked: Bool,
  // The position of the bike's first stay in this dock, with only quick returns since.
  original: Size,
  // Whether it ends with a quick return to a dock where the bike already has such a stay.
  is_put_back: Bool = false,
  passes: Run = Run {},
  choosers: Run = Run {},
}

// `appeal` is how readily riders take a bike from it, where the station's average dock has 1. One
// dock with no name stands for all those that the records leave out, and always has that average.
pub data Dock { name: Text?, appeal: F64 = 1.0 }

pub data Station {
  name: Text,
  docks: List<Dock>,
  stays: List<Stay>,
  pickups: Pickups,
  // For each pickup, the total appeal of the bikes there were to choose from. It's none if the bike
  // that was taken wasn't known to be among them, since any number of others may have been there
  // too.
  offers: List<F64?> = [],
}

pub fn Station.dock_position(self, name: Text?) -> Size {
  @docks.find_where(dock => dock.name == name) else panic("a station lists every dock that's used")
}

// The chance that the rider of a pickup would take a sound bike from this dock.
pub fn Station.chance(self, dock: Int, pickup: Int) -> F64? {
  @docks[dock].appeal / (try @offers[pickup])
}

pub fn stations_of(bikes: Map<Text, Bike>) -> Map<Text, Station> {
  // Whenever and wherever a bike might stand, the pickups beside it are the fleet's rides from
  // there.
  claim every stay: Span {
    pickups_beside(stay, result)
      == bikes.values().sum(bike => bike.course.spans.count(ride => passes_over(ride, stay)))
  }

  var drafts = Map<Text, StationDraft>()
  for name, bike in bikes { add_course(edit drafts, name, bike.course.value) }
  prove every stay: Span {
    drafted_beside(stay, drafts)
      == bikes.values().sum(bike => bike.course.spans.count(ride => passes_over(ride, stay)))
  }

  var stations = Map<Text, Station>()
  for name, draft in drafts {
    invariant every stay: Span {
      pickups_beside(stay, stations)
        == if _rest.has(stay.from.station) { 0 } else { drafted_beside(stay, drafts) }
    }

    stations[name] = draft.finish(name)
  }

  stations
}

data StationDraft { docks: List<Dock> = [], stays: List<Stay> = [], pickups: List<Pickup> = [] }

fn add_course(edit drafts: Map<Text, StationDraft>, bike: Str, course: History) {
  claim every stay: Span {
    drafted_beside(stay, drafts)
      == drafted_beside(stay, old drafts) + course.spans.count(ride => passes_over(ride, stay))
  }

  // For each dock, the bike's first stay there since it last went away for more than a quick
  // return.
  var originals = Map<Size, Size>()
  for span_index, span in course.spans {
    invariant every one: Span {
      drafted_beside(one, drafts)
        == drafted_beside(one, old drafts)
          + course.spans[..span_index].count(ride => passes_over(ride, one))
    }

    if span.state is :moving(_) | :gap(_) and not is_quick_return(span) { originals.clear() }
    edit draft = drafts.get_or_insert(span.from.station, StationDraft {})
    was_standing = span_index > 0 and course.spans[span_index - 1].state is not :moving(_) | :gap(_)
    if span.state is :parked | :locked {
      // A bike that's seen again may be in a dock that it wasn't known to be in before.
      if was_standing and course.spans[span_index - 1].dock() == span.dock() {
        draft.carry_on(span)
      } else {
        draft.begin_stay(bike, span, edit originals)
      }
    } else if span.state == :moving(:rider) {
      stay: Size? = if was_standing { draft.stays.size - 1 } else { none }
      dock = if stay is some(at) { draft.stays[at].dock } else { draft.dock_named(span.from.dock) }
      draft.pickups.push(Pickup {
        at: span.start,
        bike,
        dock,
        stay,
        is_quick_return: is_quick_return(span),
      })
    }
  }
}

fn StationDraft.begin_stay(edit self, bike: Str, span: Span, edit originals: Map<Size, Size>) {
  Span { state, start, end, .. } = span
  dock = @dock_named(span.dock())
  if originals.has(dock) { @stays[@stays.size - 1].is_put_back = true }
  original = originals.get_or_insert(dock, @stays.size)
  @stays.push(Stay { bike, dock, since: start, start, end, is_locked: state == :locked, original })
}

// Adds the next piece of the last stay. A piece that takes no time is kept only if it's the whole
// stay, or else a bike that's locked as it arrives would seem to have stood free in its dock.
fn StationDraft.carry_on(edit self, span: Span) {
  Span { state, start, end, .. } = span
  last = @stays.size - 1
  piece = Stay { ..@stays[last], start, end, is_locked: state == :locked }
  if piece.since == start { @stays[last] = piece } else if start < end { @stays.push(piece) }
}

fn StationDraft.dock_named(edit self, name: Text?) -> Size {
  if @docks.find_where(dock => dock.name == name) is some(position) { return position }
  @docks.push(Dock { name })
  @docks.size - 1
}

fn StationDraft.finish(self, name: Str) -> Station {
  claim every span: Span {
    count_during(span, result.pickups.all) == count_during(span, @pickups)
  }

  pickups = Pickups(@pickups)
  stays = @stays.map(stay => {
    if stay.is_locked { return stay }
    Stay {
      ..stay,
      passes: pickups.passing(stay.start, stay.end),
      choosers: pickups.choosing(stay.start, stay.end),
    }
  })

  var station = Station { name, docks: @docks, stays, pickups }
  appeal.learn(edit station)
  station
}

pub spec fn pickups_beside(span: Span, stations: Map<Text, Station>) -> Int {
  if span.state != :parked { return 0 }
  station = stations.get(span.from.station) else return 0
  count_during(span, station.pickups.all)
}

spec fn drafted_beside(span: Span, drafts: Map<Text, StationDraft>) -> Int {
  if span.state != :parked { return 0 }
  draft = drafts.get(span.from.station) else return 0
  count_during(span, draft.pickups)
}

pub spec fn count_during(span: Span, pickups: [Pickup]) -> Int {
  pickups.count(pickup => span.start < pickup.at < span.end)
}
