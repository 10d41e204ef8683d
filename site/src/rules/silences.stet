// The times when the whole town's trips stop, as they do where a file is missing.
import ./journey { Journey, day }

pub const longest_lull = day

// It runs from one start or end of a trip to the next.
pub data Silence { start: Int, end: Int } where start < end

pub type Silences { pub readonly all: List<Silence> }

pub fn Silences.new(journeys: [Journey]) -> Silences {
  var times = List<Int>()
  for journey in journeys {
    if journey.carrier != :rider { continue }
    times.push(journey.start)
    times.push(journey.end)
  }

  times.sort()
  var all = List<Silence>()
  for i in 1..times.size {
    if times[i] - times[i - 1] > longest_lull {
      all.push(Silence { start: times[i - 1], end: times[i] })
    }
  }

  Silences { all }
}

pub fn Silences.longest_first(self) -> List<Silence> {
  @all.sorted_by(silence => silence.start - silence.end)
}

// Those that have a moment from `start` up to, but not including, `end`.
pub fn Silences.during(self, start: Int, end: Int) -> [Silence] {
  require start < end

  first = @all.partition_point(silence => silence.end <= start)
  past = @all.partition_point(silence => silence.start < end)
  @all[first..past]
}
