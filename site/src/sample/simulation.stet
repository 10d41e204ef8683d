// A season of Port Alder's riders, vans and breakdowns, and the crew's log of it.
import ../rules/journey { Carrier, day, hour, minute }
import ./town { Breakdown, Cycle, District, Spot, Town, closing, opening }

pub const usual_seed = 9

const weekday_riders = [
  1, 0, 0, 0, 0, 2, 7, 22, 30, 14, 9, 10, 14, 13, 10, 12, 20, 30, 21, 12, 8, 6, 4, 2,
]

const weekend_riders = [
  3, 2, 0, 0, 0, 0, 1, 3, 6, 10, 15, 18, 20, 20, 19, 18, 15, 12, 10, 8, 6, 5, 4, 3,
]

const rides_per_breakdown = 1100

pub fn run_season(seed: Int) -> Town {
  var town = Town(seed)
  for midnight in opening..closing by day {
    // The first day of 1970 was a Thursday.
    riders = if (midnight / day + 3) % 7 >= 5 { weekend_riders } else { weekday_riders }
    warmth = 0.3 * F64(midnight - opening) / F64(closing - opening)
    weather = if town.rng.chance(0.15) { 0.4 } else { 0.75 + warmth + 0.2 * town.rng.float() }
    for clock_hour, usual in riders {
      start = midnight + clock_hour * hour
      if clock_hour is 10 | 20 { van_round(edit town, start) }
      if clock_hour == 10 and midnight / day % 4 == 0 { inspect(edit town, start) }
      count = (F64(usual) * weather).round().to_int_clamped(0, 100)
      for offset in List.filled_by(count, _ => town.rng.below(hour)).sorted() {
        rider(edit town, start + offset)
      }
    }
  }

  town
}

// How much riders want to leave, and to reach, each kind of place.
table demand(district: District, clock_hour: Int) -> (F64, F64) {
  :homes   | 5..=9   => (1.5, 0.7)
  :offices | 5..=9   => (0.8, 1.9)
  :homes   | 16..=23 => (0.8, 1.3)
  :offices | 16..=23 => (1.6, 0.9)
  _        | _       => (1.0, 1.0)
}

fn rider(edit town: Town, now: Int) {
  clock_hour = now % day / hour
  rack = town.rng.weighted(town.racks.map(one => demand(one.district, clock_hour).0)) else return
  docks = town.racks[rack].docks
  pulls = List.filled_by(docks.size, dock => pull(docks[dock], dock, docks.size, now))

  // The extra choice is to walk, which a rider who finds only flat tires nearly always does.
  dock = town.rng.weighted(pulls + [0.05]) else return
  if dock == pulls.size { return }
  from = Spot { rack, dock }
  is_faulty = town.racks[rack].docks[dock]?.fault is not none
  if is_faulty or town.rng.chance(0.012) {
    town.move(from, from, now, now + town.rng.between(35, 170), :rider)
  } else {
    ride(edit town, from, now)
  }
}

// Riders favor the docks by the kiosk, and seldom go round the corner to the last two.
fn pull(docked: Cycle?, dock: Int, dock_count: Int, now: Int) -> F64 {
  cycle = docked else return 0.0
  if cycle.arrives >= now { return 0.0 }
  nearness = if dock >= dock_count - 2 { 0.2 } else { 1.5 - F64(dock) / F64(dock_count) }
  match cycle.fault {
    some(:flat_tire) => nearness * 0.002
    some(:bad_brakes) => nearness * 0.04
    none => nearness
  }
}

fn ride(edit town: Town, from: Spot, now: Int) {
  clock_hour = now % day / hour
  wishes = town.racks.map(
    one => demand(one.district, clock_hour).1 * F64(one.docks.size - one.bike_count()).sqrt()
  )
  rack = town.rng.weighted(wishes) else return
  to = town.free_spot(rack) else return
  end = now + town.rng.between(6 * minute, 28 * minute)
  town.move(from, to, now, end, :rider)
  if town.rng.below(rides_per_breakdown) == 0
      and edit town.racks[to.rack].docks[to.dock] is some(cycle) {
    cycle.fault = if town.rng.chance(0.65) { :flat_tire } else { :bad_brakes }
    cycle.noticed_at = end + town.rng.between(4 * day, 16 * day)
    town.breakdowns.push(Breakdown { bike: cycle.name, at: end })
  }
}

fn van_round(edit town: Town, now: Int) {
  for rack in 0..town.racks.size {
    for dock in 0..town.racks[rack].docks.size {
      cycle = town.racks[rack].docks[dock] else continue
      if cycle.fault is none or now <= max(cycle.noticed_at, cycle.arrives) { continue }
      if town.rng.chance(0.25) {
        // The crew mends it where it stands, which only the log records.
        town.racks[rack].docks[dock] = Cycle { ..cycle, fault: none }
        town.log(cycle.name, :mended, now, rack)
      } else {
        town.log(cycle.name, :locked, lock_time(cycle, now), rack)
        town.mend(Spot { rack, dock }, now)
      }
    }
  }

  for _ in 0..3 { rebalance(edit town, now) }
}

// Moves a bike from the fullest rack to the emptiest. Now and then the crew forgets to log it.
fn rebalance(edit town: Town, now: Int) {
  racks = List
    .filled_by(town.racks.size, rack => rack)
    .sorted_by(rack => 100 * town.racks[rack].bike_count() / town.racks[rack].docks.size)
  fullest = racks[racks.size - 1]
  is_here = town.racks[fullest].docks.map(dock => if dock is some(cycle) and cycle.arrives < now {
    1.0
  } else {
    0.0
  })

  dock = town.rng.weighted(is_here) else return
  to = town.free_spot(racks[0]) else return
  carrier: Carrier? = if town.rng.chance(0.05) { none } else { :van }
  if carrier is none and town.racks[fullest].docks[dock] is some(cycle) {
    town.log(copy cycle.name, :absent, now + minute, fullest)
  }

  town.move(Spot { rack: fullest, dock }, to, now, now + 35 * minute, carrier)
}

// The crew looks at the sound bike that has stood longest. Every other time, it had been locked.
fn inspect(edit town: Town, now: Int) {
  var idle = List<(Cycle, Int)>()
  for position, rack in town.racks {
    for docked in rack.docks {
      if docked is some(cycle) and cycle.fault is none { idle.push((cycle, position)) }
    }
  }

  (cycle, rack) = idle.min_by(((one, _)) => one.arrives) else return
  if now / day % 8 == 0 {
    town.log(cycle.name, :locked, lock_time(cycle, now), rack)
    town.log(cycle.name, :unlocked, now, rack)
  } else {
    town.log(cycle.name, :sound, now, rack)
  }
}

// A lock is dated in hindsight, within the time since the bike last moved, so that no ride breaks
// it and the town's trips don't depend on its log.
fn lock_time(cycle: Cycle, now: Int) -> Int { max(cycle.arrives, now - 2 * day) }
