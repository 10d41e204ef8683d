import random
import ./drawn { Drawn, Turns, draw_logged_season, draw_season }
import ./entry { Entry, Event }
import ./fixtures { logged, ride, shuttle, van }
import ./journey { Carrier, Journey, minute }
import ./readings { tally, verdict }
import ./season { Season, analyze }

fn pier(journeys: [Journey], entries: [Entry] = []) -> Station {
  analyze(journeys, [], entries).stations.get("Pier") else panic("the journeys use Pier")
}

fn appeal_of(station: Station, name: Str) -> F64 {
  station.docks.first_where(dock => dock.name == name)?.appeal else panic("no such dock")
}

test "with no docks recorded, each of the choices has an equal chance" {
  idle = each(1, 3, 9)
  station = pier(
    List.filled_by(idle, i => ride("I{i}", "Mill", 0, "Pier", 5)) + shuttle("B", "Pier", 10, 4)
  )
  expect station.chance(0, 2) is some(chance) and chance.is_near(1.0 / F64(idle + 1), 1e-9)
}

test "a dock that's chosen a fifth as often as another gets about a fifth of its appeal" {
  var rng = random.new(1), journeys = List<Journey>()
  for turn in 0..2000 {
    dock = if rng.below(6) == 0 { "far" } else { "near" }
    journeys.append(shuttle(dock, "Pier/{dock}", turn * 20, 1))
  }

  station = pier(journeys)
  expect (appeal_of(station, "far") / appeal_of(station, "near")).is_near(0.2, 0.03)
}

// This is the worst case, with just one other dock. A round takes the appeal from a to
// 4a / (2 + 6a), which settles at a third however many riders pass.
test "a bike that's never taken can't put all the blame on its dock" {
  station = pier(shuttle("B", "Pier/2", 10, 500) + [ride("A", "Mill", 0, "Pier/1", 5)])
  expect appeal_of(station, "1").is_near(1.0 / 3.0, 0.01)
}

test "a bike can't put more blame on its dock by being locked and freed, or checked, many times" {
  journeys = shuttle("B", "Pier/2", 10, 500) + [ride("A", "Mill", 0, "Pier/1", 5)]
  first = each(Event.locked, :sound)

  // No rider comes during a lock, so they all have the same choice as with no log.
  log = List
    .filled_by(40, i => 200 * i)
    .flat_map(at => [logged("A", first, at), logged("A", :unlocked, at + 1)])
  expect appeal_of(pier(journeys, log), "1").is_near(1.0 / 3.0, 0.01)
}

test "a bike that's locked for its whole stay changes no appeal" (seed: Int, turns: Turns) {
  // Z makes sure that Pier is a station.
  journeys = draw_season(seed, turns).journeys + [van("Z", "Mill", 0, "Pier", 0)]
  arrival = van("L", "Mill", 0, each("Pier", "Pier/9"), 1)
  log = [logged("L", :locked, each(0, 1)), logged("L", :unlocked, 100_000)]
  for dock in pier(journeys + [arrival], log).docks {
    unlogged = pier(journeys).docks.first_where(one => one.name == dock.name)
    expect dock.appeal == (unlogged?.appeal else 1.0)
  }
}

// A stands in dock 1 on the second day, and loses to B in dock 2 twelve times.
fn second_day() -> List<Journey> {
  [ride("A", "Mill", 1440, "Pier/1", 1445), ride("B", "Mill", 1440, "Pier/2", 1445)]
    + shuttle("B", "Pier/2", 1450, 12)
}

// The only record of each of sixty bikes, on the first day.
fn first_records(from: fn(Int) -> Text) -> List<Journey> {
  List.filled_by(60, i => ride("N{i}", from(i), 10 + 10 * i, "Lido", 15 + 10 * i))
}

test "rides on bikes that weren't known to be in a dock don't count against the next one there" {
  earlier = each(List<Journey>(), first_records(_ => "Pier/1"))
  season = analyze(earlier + second_day())
  spells = season.bikes.get("A")?.spells else panic("A is a bike")
  expect spells.map(spell => (spell.evidence.passes, spell.evidence.points())) == [(12, 4)]
  expect season.suspects(:eager).is_empty()
}

test "rides from docks where no bike is known to have stood don't clear a suspect" {
  refused = second_day() + shuttle("B", "Pier/2", 1690, 58)
  season = analyze(first_records(i => "Pier/{3 + i % 20}") + refused)
  expect analyze(refused).suspects(:balanced).map(spell => spell.evidence.points()) == [21]
  expect season.suspects(:balanced).map(spell => spell.evidence.points()) == [21]
}

// Why a bike isn't known to be standing where it leaves from.
type Unseen = first_record | after_gap | just_arrived

// Such a bike, which leaves Pier at the same time as one of the season's journeys starts.
data Stranger { why: Unseen, dock: u8, beside: u8 }

fn with_strangers(journeys: [Journey], strangers: [Stranger], carrier: Carrier) -> List<Journey> {
  var all: List<Journey> = journeys
  for i, stranger in strangers {
    // The drawn seasons use only docks 1 to 3.
    from = if stranger.dock % 8 == 0 { "Pier" } else { "Pier/{stranger.dock % 8}" }
    at = journeys[stranger.beside % journeys.size].start / minute
    match stranger.why {
      :first_record => {}
      :after_gap => all.push(van("N{i}", "Zoo", at - 2, "Zoo", at - 1))
      :just_arrived => all.push(van("N{i}", "Zoo", at - 1, from, at))
    }

    all.push(Journey { ..ride("N{i}", from, at, "Lido", at), carrier })
  }

  all
}

// A van's crew says nothing of which docks riders like, but leaves just the same stays and gaps.
test "a ride on a bike that wasn't known to be there changes no appeal, any more than a van does" (
  seed: Int,
  turns: Turns,
  strangers: List<Stranger>,
) {
  // Z makes sure that Pier is a station.
  journeys = draw_season(seed, turns).journeys + [van("Z", "Zoo", 0, "Pier", 0)]
  carted = pier(with_strangers(journeys, strangers, :van))
  for dock in pier(with_strangers(journeys, strangers, :rider)).docks {
    expect dock.appeal == (carted.docks.first_where(one => one.name == dock.name)?.appeal else 1.0)
  }
}

// A stands in dock 2 while B makes its rides from dock 1. Each return is a minute and a dock.
fn brought_back(rides: Size, returns: [(Int, Int)]) -> Season {
  var journeys = shuttle("B", "Pier/1", 10, rides) + [ride("A", "Mill/1", 0, "Pier/2", 5)]
  var here = 2
  for (at, dock) in returns {
    journeys.push(ride("A", "Pier/{here}", at, "Pier/{dock}", at + 1))
    here = dock
  }

  analyze(journeys)
}

test "a bike that's put straight back in its dock gains 5 points, and is still a suspect" {
  expect tally(brought_back(100, []), "A") == (100, 28)
  season = brought_back(100, [(1002, 2)])
  expect tally(season, "A") == (100, 33) and verdict(season) == ("A Still out", 1005)
}

test "a bike gains 5 points each time that it's put straight back in its dock" {
  expect tally(brought_back(500, []), "A") == (500, 134)
  expect tally(brought_back(500, [(2502, 2), (5002, 2), (7502, 2)]), "A") == (500, 149)
}

test "a return to a new dock is a move, but going to and fro takes no more points away" {
  expect tally(brought_back(500, [(5002, 3)]), "A") == (500, 131)
  to_and_fro = List.filled_by(each(3, 5), i => (1602 + 1600 * i, 3 - i % 2))
  expect tally(brought_back(500, to_and_fro), "A").1 > 131
}

// Rides that put a bike back in its dock at once, some seconds into a minute in which it stands
// free at Pier. Other riders come only on the minute.
fn put_backs(season: Season, name: Str, seed: Int, second: Int) -> List<Journey> {
  var rng = random.new(seed), rides = List<Journey>()
  for stay in season.bikes.get(name)?.course.spans else panic("no such bike") {
    if stay.state != :parked or stay.from.station != "Pier" { continue }
    for at in stay.start + minute + second..stay.end by minute {
      if not rng.chance(0.2) { continue }
      here = stay.place()
      rides.push(Journey { bike: name, carrier: :rider, from: here, to: here, start: at, end: at })
    }
  }

  rides
}

fn total_points(season: Season, name: Str) -> Int {
  season.bikes.get(name)?.spells.sum(spell => spell.evidence.points()) else panic("no such bike")
}

test "however often a bike is put straight back, every dock is as popular as if it had stood untouched" (
  seed: Int,
  turns: Turns,
) {
  (name, second) = (each("A", "B"), each(0, 30))
  drawn = draw_season(seed, turns)
  untouched = drawn.season()
  returns = put_backs(untouched, name, seed, second)
  season = Drawn { ..drawn, journeys: drawn.journeys + returns }.season()
  for place, station in season.stations {
    before = untouched.stations.get(place) else panic("a return makes no station")
    for i, dock in station.docks { expect dock.appeal.is_near(before.docks[i].appeal, 1e-9) }
  }

  // On the minute, a return may tie with another ride, which is then no pass.
  if second > 0 {
    expect total_points(season, name) == total_points(untouched, name) + 5 * returns.size
  }
}

test "going to and fro between two docks counts against them just as one move does" {
  // However often it goes, half of the riders find it in each dock.
  stays = each(4, 6, 10, 24, 120)
  returns = List.filled_by(stays - 1, i => (9600 / stays * (i + 1) + 2, 3 - i % 2))
  moved = brought_back(480, [(4802, 3)]).stations.get("Pier") else panic("B rides from Pier")
  hopped = brought_back(480, returns).stations.get("Pier") else panic("B rides from Pier")
  for dock in moved.docks {
    expect appeal_of(hopped, dock.name else "").is_near(dock.appeal, 1e-9)
  }
}

// B makes 500 rides from `home`, and a van leaves X, Y and Z in these places at minute 60.
fn delivered(home: Str, places: [Str]) -> Season {
  moves = List.filled_by(3, i => van(["X", "Y", "Z"][i], "Shop", 50, places[i], 60))
  analyze(shuttle("B", home, 10, 500) + moves)
}

test "bikes with no recorded dock don't clear each other" {
  season = delivered(each("Pier/1", "Pier"), ["Pier", "Pier", "Pier"])
  expect tally(season, each("X", "Y", "Z")) == (497, 206)
  expect verdict(season) == ("X Still out, Y Still out, Z Still out", 4970)
}

test "bikes with recorded docks are weighed by those docks" {
  expect tally(delivered("Pier/1", ["Pier/2", "Pier/3", "Pier/4"]), each("X", "Y", "Z"))
    == (497, 56)
}

test "bikes that are seen at a station at different times don't clear each other" {
  season = analyze(
    shuttle("B", "Pier/1", 10, 500) + ["X", "Y"].map(bike => ride(bike, "Mill", 0, "Lido", 5)),
    [],
    [logged("Y", :seen, 60, "Pier"), logged("Y", :locked, 5000), logged("X", :seen, 5000, "Pier")],
  )
  expect tally(season, "X") == (250, 250) and tally(season, "Y") == (247, 247)
  expect verdict(season).0 == "X Still out, Y Locked"
}

test "a bike with no recorded dock is weighed as if it stood in its station's average dock" (
  seed: Int,
  turns: Turns,
) {
  for _, station in draw_logged_season(seed, turns).season().stations {
    used = Set.of(station.stays.filter(stay => not stay.is_locked).map(stay => stay.dock))
    var known = List<F64>()
    for i, dock in station.docks {
      if dock.name is not none and used.has(i) { known.push(dock.appeal) }
    }

    average = if known.is_empty() { 1.0 } else { known.sum() / F64(known.size) }
    for dock in station.docks {
      if dock.name is none { expect dock.appeal.is_near(average, 1e-9) }
    }
  }
}

// Otherwise the docks beside them would gain what "no dock" can't lose, which comes to the same.
test "bikes with no recorded dock change no dock's appeal, whether or not riders take them" (
  seed: Int,
  turns: Turns,
  ride_counts: List<u8>,
) {
  // Z makes sure that Pier is a station, and that both seasons end together.
  journeys = draw_season(seed, turns).journeys + [van("Z", "Pier", 100_000, "Pier", 100_000)]
  var more = copy journeys
  for i, rides in ride_counts {
    more.append([van("N{i}", "Zoo", 0, "Pier", i)] + shuttle("N{i}", "Pier", i + 1, rides % 4))
  }

  expect pier(more).docks.sorted_by(dock => dock.name else "")
    == pier(journeys).docks.sorted_by(dock => dock.name else "")
}
