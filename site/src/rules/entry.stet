// What the crew's log says of a bike.

// Entries at one time apply in this order.
pub table Event | label: Str {
  mended        | "Mended"
  sound         | "Found sound"
  unlocked      | "Unlocked"
  locked        | "Locked"
  absent        | "Absent"
}

pub data Entry { bike: Text, at: Int, event: Event, station: Text? = none }

// The order in which entries apply. That of the rows never settles a tie.
pub fn in_order(entries: [Entry]) -> List<Entry> {
  entries.sorted_by(one => (one.at, Int(one.event), one.bike[..], one.station else ""))
}
