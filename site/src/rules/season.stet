// Everything that can be worked out from the records, before choosing how strict to be.
import ./bike { Bike, Spell }
import ./evidence { Strictness }
import ./fleet { Clash }
import ./history { Span }
import ./journey { Fragment, Journey }
import ./station { Station }

pub data Season {
  start: Int,
  end: Int,
  bikes: Map<Text, Bike>,
  stations: Map<Text, Station>,
  depots: Set<Text>,
  clashes: List<Clash>,
}

pub fn analyze(journeys: [Journey], fragments: [Fragment] = []) -> Season {
  rebuilt = fleet.rebuild(journeys, fragments)
  stations = station.stations_of(rebuilt)
  depots = depots_of(journeys, stations.keys())
  var bikes = Map<Text, Bike>()
  for name, history in rebuilt.histories {
    bikes[name] = bike.examine(name, history, stations, depots)
  }

  Season {
    start: rebuilt.start,
    end: rebuilt.end,
    bikes,
    stations,
    depots,
    clashes: rebuilt.clashes,
  }
}

fn depots_of(journeys: [Journey], places: [Text]) -> Set<Text> {
  var public = Set<Text>()
  for journey in journeys {
    if journey.carrier != :rider { continue }
    public.add(journey.from.station)
    public.add(journey.to.station)
  }

  Set.of(places.filter(place => not public.has(place)))
}

// Those that a mechanic could still go and fetch come first, and then the strongest cases.
pub fn Season.suspects(self, strictness: Strictness) -> List<Spell> {
  claim every spell in result { spell.evidence.is_suspect(strictness) }

  // Every spell with enough points is listed, just once.
  spec spells = @bikes.values().flat_map(examined => examined.spells)
  claim is_permutation(result, spells.filter(spell => spell.evidence.is_suspect(strictness)))
  claim every later in 0..result.size {
    every earlier in 0..later { may_precede(result[earlier], result[later]) }
  }

  var found = List<Spell>()
  for _, examined in @bikes {
    found.append(examined.spells.filter(spell => spell.evidence.is_suspect(strictness)))
  }

  found.sorted_by(spell => (spell.outcome != :waiting, -spell.evidence.points()))
}

spec fn may_precede(one: Spell, other: Spell) -> Bool {
  if (one.outcome == :waiting) != (other.outcome == :waiting) { return one.outcome == :waiting }
  one.evidence.points() >= other.evidence.points()
}

pub data Gap { bike: Text, span: Span }

pub fn Season.gaps(self) -> List<Gap> {
  claim every name, examined in @bikes {
    every span in examined.history.spans {
      if span.state is :gap(_) { result.has(Gap { bike: name, span }) }
    }
  }

  claim every gap in result {
    gap.span.state is :gap(_)
      and @bikes.get(gap.bike) is some(examined)
      and examined.history.spans.has(gap.span)
  }

  var found = List<Gap>()
  for name, examined in @bikes {
    found.append(examined.gaps().map(span => Gap { bike: name, span }))
  }

  found.sorted_by(gap => gap.span.start)
}
