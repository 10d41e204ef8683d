// The riders who took bikes from one station, and which of them passed over a bike that stood
// there.

// `dock` and `stay` are positions in the station's lists. There's no stay before a bike's first
// record, or after a gap.
pub data Pickup { at: Int, bike: Text, dock: Size, stay: Size?, is_quick_return: Bool }

// The pickups from position `first` up to, but not including, `past`.
pub data Run { first: Size = 0, past: Size = 0 } where first <= past

pub fn Run.size(self) -> Size { @past - @first }

pub fn Run.has(self, position: Int) -> Bool { @first <= position < @past }

pub type Pickups { pub readonly all: List<Pickup> }
  claim every later in 0..@all.size {
    every earlier in 0..later { @all[earlier].at <= @all[later].at }
  }

pub fn Pickups.new(pickups: [Pickup]) -> Pickups {
  claim is_permutation(result.all, pickups)

  Pickups { all: pickups.sorted_by(pickup => pickup.at) }
}

// The riders who passed over a bike that stood here from `start` to `end`. A tie doesn't count,
// since the records can't say whether the bike was there to be taken.
pub fn Pickups.passing(self, start: Int, end: Int) -> Run {
  claim result.past <= @all.size
  claim every i in 0..@all.size { result.has(i) == (start < @all[i].at < end) }
  claim result.size() == @all.count(pickup => start < pickup.at < end)

  // However long a bike stands, it isn't passed over if nobody comes.
  claim if not @all.any(pickup => start < pickup.at < end) { result.size() == 0 }

  first = @all.partition_point(pickup => pickup.at <= start)
  past = @all.partition_point(pickup => pickup.at < end)
  Run { first, past: max(first, past) }
}

// The riders who could have chosen a bike that stood here from `start` to `end`: those who passed
// it over, and then those who came in the instant that it left.
pub fn Pickups.choosing(self, start: Int, end: Int) -> Run {
  claim every i in 0..@all.size { result.has(i) == (start < @all[i].at <= end) }

  first = @all.partition_point(pickup => pickup.at <= start)
  past = @all.partition_point(pickup => pickup.at <= end)
  Run { first, past: max(first, past) }
}
