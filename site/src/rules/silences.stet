// The times when the whole town's trips stop, as they do where a file is missing.
import ./journey { day }
import ./terms { is_silence }
import ./trip_times { TripTimes }

pub const longest_lull = day

// It runs from one start or end of a trip to the next.
pub data Silence { start: Int, end: Int } where start < end

pub type Silences { pub readonly all: List<Silence> }
  claim every later in 0..@all.size {
    every earlier in 0..later { @all[earlier].end <= @all[later].start }
  }

pub spec fn Silences.covers(self, moment: Int) -> Bool {
  any silence in @all { silence.start <= moment < silence.end }
}

pub fn Silences.new(trip_times: TripTimes) -> Silences {
  spec journeys = trip_times.journeys
  claim every one: Silence {
    result.all.has(one) == is_silence(one.start, one.end, journeys)
  }

  times = trip_times.all
  var all = List<Silence>()
  for i in 1..times.size {
    invariant every one: Silence {
      all.has(one)
        == (is_silence(one.start, one.end, journeys)
          and i <= times.size
          and one.end <= times[i - 1])
    }

    if times[i] - times[i - 1] > longest_lull {
      all.push(Silence { start: times[i - 1], end: times[i] })
    }
  }

  Silences { all }
}

pub fn Silences.longest_first(self) -> List<Silence> {
  @all.sorted_by(silence => silence.start - silence.end)
}

// Those that have a moment from `start` up to, but not including, `end`.
pub fn Silences.during(self, start: Int, end: Int) -> [Silence] {
  require start < end
  claim every one: Silence {
    result.has(one) == (@all.has(one) and start < one.end and one.start < end)
  }

  claim every later in 0..result.size {
    every earlier in 0..later { result[earlier].end <= result[later].start }
  }

  first = @all.partition_point(silence => silence.end <= start)
  past = @all.partition_point(silence => silence.start < end)
  @all[first..past]
}
