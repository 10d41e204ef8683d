// What the crew's log says of a bike.

// Entries at one time apply in this order.
pub table Event | label: Str {
  absent        | "Absent"
  seen          | "Seen"
  mended        | "Mended"
  sound         | "Found sound"
  unlocked      | "Unlocked"
  locked        | "Locked"
}

// These say where a bike was. The others say whether riders could take it.
pub fn Event.is_about_place(self) -> Bool { self is :absent | :seen }

pub data Entry { bike: Text, at: Int, event: Event, station: Text? = none }

// The order in which entries apply. That of the rows never settles a tie.
pub fn in_order(entries: [Entry]) -> List<Entry> {
  claim is_permutation(result, entries) and is_in_order(result)

  entries.sorted_by(one => (one.at, Int(one.event), one.bike[..], one.station else ""))
}

// They go by time, and nothing else comes after a lock at the same time.
pub spec fn is_in_order(entries: [Entry]) -> Bool {
  every later in 0..entries.size {
    every earlier in 0..later {
      (one, other) = (entries[earlier], entries[later])
      one.at < other.at or (one.at == other.at and (one.event != :locked or other.event == :locked))
    }
  }
}
