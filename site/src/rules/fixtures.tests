// Short ways to write journeys in tests. Times are in minutes, and "Pier/3" is dock 3 at Pier.
import ./journey { Journey, Place, minute }

pub fn place(text: Str) -> Place {
  (station, dock) = text.cut('/')
  Place { station, dock: dock.map(name => "{name}") }
}

pub fn ride(bike: Str, from: Str, start: Int, to: Str, end: Int) -> Journey {
  Journey {
    bike,
    carrier: :rider,
    from: place(from),
    to: place(to),
    start: start * minute,
    end: end * minute,
  }
}

pub fn van(bike: Str, from: Str, start: Int, to: Str, end: Int) -> Journey {
  Journey { ..ride(bike, from, start, to, end), carrier: :van }
}
