// How many bikes stood at each station, and when all of them were suspects.
import ./bike { Spell }
import ./season { Season }
import ./silences { Silences }
import ./station { Station }

// A stretch of time that one suspect bike spent standing at a station.
pub data Stand { bike: Text, start: Int, end: Int }

// A station's stock from `at` until the next level. The locked bikes aren't among the others.
pub data Level { at: Int, standing: Int, suspect: Int, locked: Int = 0 }

pub fn Level.only_looks_stocked(self) -> Bool { @standing > 0 and @suspect == @standing }

// A stretch in which a station had bikes, but none that riders would take.
pub data Hollow { start: Int, end: Int } where start < end

pub data Stock { station: Text, stands: List<Stand>, levels: List<Level>, hollows: List<Hollow> }

pub fn Stock.hollow_time(self) -> Int { @hollows.sum(hollow => hollow.end - hollow.start) }

pub fn Stock.bikes_during(self, hollow: Hollow) -> List<Text> {
  var bikes = List<Text>()
  for stand in @stands {
    overlaps = stand.start < hollow.end and hollow.start < stand.end
    if overlaps and not bikes.has(stand.bike) { bikes.push(stand.bike) }
  }

  bikes.sorted()
}

// The stock of every station but the depots, where no rider comes to be let down.
pub fn stocks_of(season: Season, suspects: [Spell]) -> Map<Text, Stock> {
  // No moment of a silence ever counts, and a silence takes away no other moment.
  claim every _, stock in result {
    every moment: Int {
      if season.silences.covers(moment) {
        not is_hollow(moment, stock.hollows)
      } else {
        is_hollow(moment, stock.hollows) == has_only_suspects(moment, stock.levels, season)
      }
    }
  }

  stands = stands_by_station(season, suspects)
  var stocks = Map<Text, Stock>()
  for name, station in season.stations {
    if season.depots.has(name) { continue }
    own = stands.get(name) else List<Stand>()
    levels = levels_of(station, own)
    stocks[name] = Stock { station: name, stands: own, levels, hollows: hollows_of(levels, season) }
  }

  stocks
}

fn stands_by_station(season: Season, suspects: [Spell]) -> Map<Text, List<Stand>> {
  var stands = Map<Text, List<Stand>>()
  for spell in suspects {
    if spell.is_cleared() { continue }
    bike = season.bikes.get(spell.bike) else panic("a suspect is one of the season's bikes")
    for span in bike.course.spans {
      (start, end) = (max(span.start, spell.start), min(span.end, spell.end))
      if span.state == :parked and start < end {
        stands.get_or_insert(span.from.station, []).push(Stand { bike: spell.bike, start, end })
      }
    }
  }

  stands
}

fn levels_of(station: Station, stands: [Stand]) -> List<Level> {
  var changes = List<Level>()
  for stay in station.stays {
    (free, held) = if stay.is_locked { (0, 1) } else { (1, 0) }
    changes.push(Level { at: stay.start, standing: free, suspect: 0, locked: held })
    changes.push(Level { at: stay.end, standing: -free, suspect: 0, locked: -held })
  }

  for stand in stands {
    changes.push(Level { at: stand.start, standing: 0, suspect: 1 })
    changes.push(Level { at: stand.end, standing: 0, suspect: -1 })
  }

  changes.sort_by(change => change.at)
  var levels = List<Level>(), standing = 0, suspect = 0, locked = 0
  for i, change in changes {
    standing += change.standing
    suspect += change.suspect
    locked += change.locked
    if changes.get(i + 1)?.at != change.at {
      levels.push(Level { at: change.at, standing, suspect, locked })
    }
  }

  levels
}

// Before the trips begin, after they stop and in a silence, nothing says which bikes came and went.
fn hollows_of(levels: [Level], season: Season) -> List<Hollow> {
  claim every moment: Int {
    is_hollow(moment, result)
      == (has_only_suspects(moment, levels, season) and not season.silences.covers(moment))
  }

  var hollows = List<Hollow>()
  for i in 1..levels.size {
    invariant every moment: Int {
      is_hollow(moment, hollows) == has_only_suspects(moment, levels[..min(i, levels.size)], season)
    }

    (start, end) = (max(levels[i - 1].at, season.trips_start), min(levels[i].at, season.trips_end))
    if start >= end or not levels[i - 1].only_looks_stocked() { continue }
    if hollows.last()?.end == start {
      hollows[hollows.size - 1].end = end
    } else {
      hollows.push(Hollow { start, end })
    }
  }

  hollows.flat_map(hollow => hollow.outside(season.silences))
}

fn Hollow.outside(self, silences: Silences) -> List<Hollow> {
  claim every moment: Int {
    is_hollow(moment, result) == (@start <= moment < @end and not silences.covers(moment))
  }

  var parts = List<Hollow>(), start = @start
  met = silences.during(@start, @end)
  for index, silence in met {
    invariant start == if index == 0 { @start } else { met[index - 1].end }
    invariant every moment: Int {
      is_hollow(moment, parts)
        == (@start <= moment < min(start, @end) and not silences.covers(moment))
    }

    if start < silence.start { parts.push(Hollow { start, end: silence.start }) }
    start = silence.end
  }

  if start < @end { parts.push(Hollow { start, end: @end }) }
  parts
}

spec fn is_hollow(moment: Int, hollows: [Hollow]) -> Bool {
  any hollow in hollows { hollow.start <= moment < hollow.end }
}

// Whether a moment is within the trips, and the levels have bikes then that are all suspects.
spec fn has_only_suspects(moment: Int, levels: [Level], season: Season) -> Bool {
  season.trips_start <= moment < season.trips_end and any i in 1..levels.size {
    levels[i - 1].at <= moment < levels[i].at
      and 0 < levels[i - 1].standing == levels[i - 1].suspect
  }
}
