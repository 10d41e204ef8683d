// What counts against a bike, and how much it takes to make one suspect.
//
// Evidence is measured in points of surprise. One point is as unlucky as losing a coin toss, so a
// sound bike runs up 20 between two rides about once in a million tries.
import ./history { Span }
import ./journey { minute }
import ./station { Station }
import ./terms { is_straight_back }

// Points are kept in thousandths, so that they add up exactly.
const point = 1000

// No one rider's choice counts for more. It's also what a quick return counts for, which supposes
// that about one ride in 32 on a sound bike ends that way.
pub const most_points_per_rider = 5
pub const longest_quick_return = 3 * minute

pub table Strictness | label: Str | points: Int {
  eager              | "Eager"    | 15
  balanced           | "Balanced" | 20
  cautious           | "Cautious" | 40
}

pub fn is_quick_return(span: Span) -> Bool {
  claim result == is_straight_back(span)

  span.state == :moving(:rider)
    and span.from.station == span.to.station
    and span.end - span.start <= longest_quick_return
}

pub type Evidence {
  pub readonly passes: Int = 0,
  pub readonly quick_returns: Int = 0,
  pass_surprise: Int = 0,
}
  claim @passes >= 0 and @quick_returns >= 0
  claim 0 <= @pass_surprise <= @passes * most_points_per_rider * point

pub fn Evidence.new() -> Evidence {
  claim result.passes == 0 and result.quick_returns == 0

  Evidence {}
}

// Adds what happened in one span of a bike's course, which began at `station`.
pub fn Evidence.observe(edit self, span: Span, station: Station) {
  spec riders = station.pickups.all.count(pickup => span.start < pickup.at < span.end)
  spec was_quiet = not station.pickups.all.any(pickup => span.start < pickup.at < span.end)
  claim @passes == old @passes + (if span.state == :parked { riders } else { 0 })
  claim @quick_returns == old @quick_returns + (if is_straight_back(span) { 1 } else { 0 })

  // Quiet hours, locks, gaps and van moves add nothing.
  claim if span.state == :parked and was_quiet { identical(self, old self) }
  claim if span.state is :locked | :gap(_) | :moving(:van) { identical(self, old self) }

  if is_quick_return(span) { @quick_returns += 1 }
  if span.state != :parked { return }
  dock = station.dock_position(span.dock())
  run = station.pickups.passing(span.start, span.end)
  for pickup in run.first..run.past {
    @passes += 1
    if station.chance(dock, pickup) is some(chance) { @pass_surprise += surprise(chance) }
  }
}

// How surprising it is to be passed over, for a bike that had this chance of being taken.
fn surprise(chance: F64) -> Int {
  (-(1.0 - chance).log2() * F64(point)).round().to_int_clamped(0, most_points_per_rider * point)
}

pub fn Evidence.pass_points(self) -> Int { @pass_surprise / point }

pub fn Evidence.return_points(self) -> Int { @quick_returns * most_points_per_rider }

pub fn Evidence.points(self) -> Int { @pass_points() + @return_points() }

pub fn Evidence.is_suspect(self, strictness: Strictness) -> Bool {
  claim result == (@points() >= strictness.points)

  // It takes riders' choices to accuse a bike, and more than one or two of them.
  claim if result { @passes + @quick_returns >= 3 }

  @points() >= strictness.points
}
