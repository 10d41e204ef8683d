import random
import ./fixtures { ride, van }
import ./journey { Journey }
import ./season { analyze }

// A pass counts for -log2(1 - p) points, up to 5, here in thousandths.
test surprise {
  0.0  => 0
  0.1  => 152
  0.5  => 1000
  0.95 => 4322
  0.99 => 5000
  1.0  => 5000
}

// A month in which riders take 30 of the 40 bikes at Hill each morning, without caring which. A few
// ride back, and a van brings the rest. The morning's times are rounded down to `grain` minutes.
fn fair_season(seed: Int, share_of_vans_logged: F64, grain: Int) -> List<Journey> {
  var rng = random.new(seed), journeys = List<Journey>()
  var bikes = List.filled_by(40, i => "B{i}")
  for midnight in 0..30 * 1440 by 1440 {
    rng.shuffle(edit bikes)
    for turn, bike in bikes[..30] {
      (out, back) = (midnight + 480 + turn / grain * grain, midnight + 1000 + turn)
      journeys.push(ride(bike, "Hill", out, "Town", out + 20))
      if rng.chance(0.1) {
        journeys.push(ride(bike, "Town", back, "Hill", back + 20))
      } else if rng.chance(share_of_vans_logged) {
        journeys.push(van(bike, "Town", back, "Hill", back + 20))
      }
    }
  }

  journeys
}

// This is what a point means. The seeds are fixed, since any such bound fails now and then by luck.
test "a sound bike runs up n points before at most about one ride in 2^n, however poor the records" {
  season = analyze(fair_season(each(0..4), each(1.0, 0.5, 0.0), each(1, 15, 60)))
  rides = season.bikes.values().sum(bike => bike.rides())
  spells = season.bikes.values().flat_map(bike => bike.spells)
  for points in [2, 4, 6] {
    expect spells.count(spell => spell.evidence.points() >= points) <= 2 * rides / 2.pow(points)
  }

  expect season.suspects(:eager).is_empty()
}

test "and one that nobody takes is still the only suspect" {
  journeys = fair_season(each(0..4), each(1.0, 0.5, 0.0), each(1, 15, 60))
  season = analyze(journeys + [ride("Flat", "Town", 0, "Hill", 20)])
  expect season.suspects(:eager).map(spell => spell.bike) == ["Flat"]
}
