// What an operator's records say: that a bike left one place and arrived at another.

// Times are whole seconds since 1970, on the city's own clock.
pub const minute = 60
pub const hour = 60 * minute
pub const day = 24 * hour

// Many operators don't record docks, so a place may be just a station.
pub data Place { station: Text, dock: Text? = none }

// Whether a bike that was left here could be found at `other` without having been moved.
pub fn Place.matches(self, other: Place) -> Bool {
  claim if result { @station == other.station }
  claim if @dock is not none and other.dock is not none { result == (self == other) }
  claim if @dock is none or other.dock is none { result == (@station == other.station) }

  @station == other.station and (@dock is none or other.dock is none or @dock == other.dock)
}

pub type Carrier = rider | van

pub data Journey { bike: Text, carrier: Carrier, from: Place, to: Place, start: Int, end: Int }
  where start <= end

// All that can be made of a broken record, such as a trip with no end: when a bike was away.
pub data Fragment { bike: Text, at: Int }
