// Why a bike's latest entry, and the last time that it was freed, say whether it's locked.
part of course

spec fn listed(name: Text, by_bike: Map<Text, List<Entry>>) -> [Entry] {
  if by_bike.get(name) is some(own) { own } else { [] }
}

spec fn is_own_log(entries: [Entry]) -> Bool {
  is_in_order(entries) and every entry in entries { not entry.event.is_about_place() }
}

// A lock among one bike's entries that none of the others has ended by this moment.
spec fn is_unended(lock: Entry, moment: Int, entries: [Entry]) -> Bool {
  lock.event == :locked
    and lock.at <= moment
    and not (any other in entries { other.event != :locked and lock.at < other.at <= moment })
}

spec fn is_held(moment: Int, entries: [Entry], spans: [Span], trip_places: Set<Text>) -> Bool {
  any lock in entries {
    is_unended(lock, moment, entries)
      and not (any span in spans {
        ends_a_lock(span, trip_places) and lock.at < span.start <= moment
      })
  }
}

spec fn is_held_since(moment: Int, entries: [Entry], freed_at: Int?) -> Bool {
  any lock in entries {
    is_unended(lock, moment, entries) and not (freed_at is some(at) and lock.at < at)
  }
}

spec fn is_free_in(
  wait: Span,
  moment: Int,
  station: Text,
  entries: [Entry],
  freed_at: Int?,
) -> Bool {
  wait.state == :parked
    and wait.from.station == station
    and wait.start <= moment < wait.end
    and not is_held_since(moment, entries, freed_at)
}

spec fn is_last_freed(freed_at: Int?, spans: [Span], trip_places: Set<Text>) -> Bool {
  (every span in spans {
    if ends_a_lock(span, trip_places) { freed_at is some(at) and span.start <= at }
  })
    and (freed_at is none
      or any span in spans { ends_a_lock(span, trip_places) and freed_at == span.start })
}

proof fn own_entries_decide(
  name: Text,
  own: [Entry],
  log: [Entry],
  spans: [Span],
  trip_places: Set<Text>,
) {
  require is_in_order(log)
    and own == log.filter(one => one.bike == name and not one.event.is_about_place())
  claim is_own_log(own)
  claim every moment: Int {
    is_held(moment, own, spans, trip_places) == is_locked_at(moment, name, log, spans, trip_places)
  }
}

proof fn last_freeing_decides(
  entries: [Entry],
  history: History,
  index: Size,
  freed_at: Int?,
  trip_places: Set<Text>,
) {
  require index < history.spans.size
    and is_last_freed(freed_at, history.spans[..index + 1], trip_places)
  claim every moment in history.spans[index].start..history.spans[index].end {
    is_held_since(moment, entries, freed_at) == is_held(moment, entries, history.spans, trip_places)
  }
}

proof fn latest_entry_decides(entries: [Entry], count: Size, wait: Span, freed_at: Int?) {
  require is_own_log(entries) and count <= entries.size
  claim every moment: Int {
    if (count == 0 or entries[count - 1].at <= moment)
        and (count == entries.size or moment < entries[count].at) {
      (state_of(wait, entries[..count].last(), freed_at) == :parked)
        == (wait.state == :parked and not is_held_since(moment, entries, freed_at))
    }
  }
}
