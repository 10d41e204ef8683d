// Short ways to write journeys in tests. Times are in minutes, and "Pier/3" is dock 3 at Pier.
import ./entry { Entry, Event }
import ./journey { Journey, Place, minute }

pub fn place(text: Str) -> Place {
  (station, dock) = text.cut('/')
  Place { station, dock: dock.map(name => "{name}") }
}

pub fn ride(bike: Str, from: Str, start: Int, to: Str, end: Int) -> Journey {
  Journey {
    bike,
    carrier: :rider,
    from: place(from),
    to: place(to),
    start: start * minute,
    end: end * minute,
  }
}

pub fn van(bike: Str, from: Str, start: Int, to: Str, end: Int) -> Journey {
  Journey { ..ride(bike, from, start, to, end), carrier: :van }
}

pub fn logged(bike: Str, event: Event, at: Int, station: Text? = none) -> Entry {
  Entry { bike, at: at * minute, event, station }
}

// A generated journey. There are few bikes, places and times, so ties and clashes are common.
pub data Sketch { bike: u8, from: u8, to: u8, start: u8, length: u8, is_van: Bool }

const sketch_places = ["Pier", "Pier", "Pier", "Pier", "Pier/1", "Pier/2", "Mill"]

pub fn journeys_of(sketches: [Sketch]) -> List<Journey> {
  sketches.map(sketch => {
    (from, to) = (sketch_places[sketch.from % 7], sketch_places[sketch.to % 7])
    start = Int(sketch.start % 40)
    journey = ride("B{sketch.bike % 4}", from, start, to, start + Int(sketch.length % 6))
    Journey { ..journey, carrier: if sketch.is_van { :van } else { :rider } }
  })
}

// A generated entry for those journeys. Some are for a bike that has none, or are after the end.
pub data Jotting { bike: u8, event: Event, at: u8, is_at_mill: Bool }

pub fn entries_of(jottings: [Jotting]) -> List<Entry> {
  jottings.map(one => {
    station = if one.is_at_mill { "Mill" } else { "Pier" }
    logged("B{one.bike % 5}", one.event, Int(one.at % 50), station)
  })
}

// A bike that leaves a place every 20 minutes from `start` on, and is back after 10.
pub fn shuttle(bike: Str, home: Str, start: Int, rides: Size) -> List<Journey> {
  List.filled_by(rides, i => ride(bike, home, start + 20 * i, home, start + 20 * i + 10))
}

// A is left at Pier at minute 5, and loses to B there 25 times, until minute 500. That gives it 24
// points, since the first of B's rides is B's first record.
pub fn pier_trips(left_at: Str = "Pier", ridden_from: Str = "Pier") -> List<Journey> {
  [ride("A", "Mill", 0, left_at, 5)] + shuttle("B", ridden_from, 10, 25)
}

// The same journeys, if each minute lasted for `step`.
pub fn slowed(journeys: [Journey], step: Int) -> List<Journey> {
  journeys.map(one => Journey {
    ..one,
    start: one.start / minute * step,
    end: one.end / minute * step,
  })
}
