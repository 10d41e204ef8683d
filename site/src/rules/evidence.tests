import random
import ./fixtures { place, ride, van }
import ./journey { Journey }
import ./season { Season, analyze }

// A pass counts for -log2(1 - p) points, up to 5, here in thousandths.
test surprise {
  0.0  => 0
  0.1  => 152
  0.5  => 1000
  0.95 => 4322
  0.99 => 5000
  1.0  => 5000
}

// A month in which riders take 30 of the 40 bikes at Hill each morning, without caring which. A few
// ride back, and a van brings the rest. The morning's times are rounded down to `grain` minutes.
fn fair_season(seed: Int, share_of_vans_logged: F64, grain: Int) -> List<Journey> {
  var rng = random.new(seed), journeys = List<Journey>()
  var bikes = List.filled_by(40, i => "B{i}")
  for midnight in 0..30 * 1440 by 1440 {
    rng.shuffle(edit bikes)
    for turn, bike in bikes[..30] {
      (out, back) = (midnight + 480 + turn / grain * grain, midnight + 1000 + turn)
      journeys.push(ride(bike, "Hill", out, "Town", out + 20))
      if rng.chance(0.1) {
        journeys.push(ride(bike, "Town", back, "Hill", back + 20))
      } else if rng.chance(share_of_vans_logged) {
        journeys.push(van(bike, "Town", back, "Hill", back + 20))
      }
    }
  }

  journeys
}

// This is what a point means. The seeds are fixed, since any such bound fails now and then by luck.
test "a sound bike runs up n points before at most about one ride in 2^n, however poor the records" {
  season = analyze(fair_season(each(0..4), each(1.0, 0.5, 0.0), each(1, 15, 60)))
  expect_only_chance(season)
  expect season.suspects(:eager).is_empty()
}

fn expect_only_chance(season: Season) {
  rides = season.bikes.values().sum(bike => bike.rides())
  spells = season.bikes.values().flat_map(bike => bike.spells)
  for points in [2, 4, 6] {
    expect spells.count(spell => spell.evidence.points() >= points) <= 2 * rides / 2.pow(points)
  }
}

test "a bike that nobody takes is the only suspect, however poor the records" {
  journeys = fair_season(each(0..4), each(1.0, 0.5, 0.0), each(1, 15, 60))
  season = analyze(journeys + [ride("Flat", "Town", 0, "Hill", 20)])
  expect season.suspects(:eager).map(spell => spell.bike) == ["Flat"]
}

// The docks that a season's files leave out.
type Unrecorded = nothing | van_docks | from_docks | to_docks

// Riders choose among eight sound bikes in Hill's twelve docks, and take one from the last three a
// fifth as readily. One in 32 puts it straight back, and a van returns some of the rest.
fn docked_season(seed: Int, unrecorded: Unrecorded) -> List<Journey> {
  var rng = random.new(seed), journeys = List<Journey>()
  var docks = List.filled_by(12, dock => if dock < 8 { some("B{dock}") } else { none })
  for now in 0..60_000 by 30 {
    pulls = List.filled_by(12, dock => if docks[dock] is none {
      0.0
    } else if dock < 9 {
      1.0
    } else {
      0.2
    })

    from = rng.weighted(pulls) else panic("Hill has bikes")
    bike = docks[from].take() else panic("that dock has a bike")
    if rng.below(32) == 0 {
      docks[from] = bike
      journeys.push(ride(bike, "Hill/{from}", now, "Hill/{from}", now + 1))
      continue
    }

    to = rng.weighted(docks.map(one => if one is none { 1.0 } else { 0.0 }))
      else panic("there's room")
    docks[to] = bike
    journeys.push(ride(bike, "Hill/{from}", now, "Town", now + 10))
    back = ride(bike, "Town", now + 15, "Hill/{to}", now + 25)
    journeys.push(if rng.chance(0.5) { Journey { ..back, carrier: :van } } else { back })
  }

  journeys.map(one => match unrecorded {
    :van_docks if one.carrier == :van => Journey { ..one, to: place(one.to.station) }
    :from_docks => Journey { ..one, from: place(one.from.station) }
    :to_docks => Journey { ..one, to: place(one.to.station) }
    else => one
  })
}

test "sound bikes run up points only by chance where some docks are unpopular or aren't recorded" {
  seed = each(0..3)
  season = analyze(docked_season(seed, each(Unrecorded.all)))
  expect_only_chance(season)

  // With 2,000 riders, chance allows 20 points in one season of 500. But README.md gives a limit: a
  // bike with no recorded dock is blamed too much if it's really in an unpopular one.
  for spell in season.suspects(:balanced) {
    stay = analyze(docked_season(seed, :nothing)).bikes
      .get(spell.bike)?.history
      .span_at(spell.refused_at)
    expect spell.last_place().dock is none and stay?.dock() is some("9" | "10" | "11")
  }
}
