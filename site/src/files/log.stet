// Reads the rows of a CSV file that's the crew's log.
import csv
import ../rules/entry { Entry, Event }
import ./cells { Unreadable, bike_spellings, cell_at, position_of, stamp_of }
import ./sheet { LogRows, Sheet, SkippedRow }
import ./stamp { Stamp }

// The positions of a log's columns, and whether it's the crew's download, filled in.
pub data LogLayout { bike: Int, time: Int, event: Int, station: Int?, is_download: Bool }

pub fn log_layout_of(headings: [Text]) -> LogLayout? {
  LogLayout {
    bike: try position_of(headings, bike_spellings),
    time: try position_of(headings, "time"),
    event: try position_of(headings, "event"),
    station: position_of(headings, "station"),
    is_download: position_of(headings, "passedover") is not none,
  }
}

// `stamps` has the times of the rows that were skipped too.
data Draft { layout: LogLayout, rows: List<(Entry, Stamp)> = [], stamps: List<Stamp> = [] }

// Reads the rows that are left in `reader`.
pub fn read_log(name: Str, edit reader: csv.Reader, layout: LogLayout) -> Sheet {
  var draft = Draft { layout }, skipped = List<SkippedRow>()
  while reader.next() {
    draft.add(reader.row) catch problem {
      skipped.push(SkippedRow { line: reader.line, reason: problem.reason })
    }
  }

  clock = earliest_offset(draft.stamps)
  entries = draft.rows.map(((entry, stamp)) => Entry { ..entry, at: stamp.on_clock(clock) })
  Sheet {
    name,
    rows: :log(LogRows { entries, is_download: layout.is_download }),
    skipped,
    clock,
    has_bare_time: draft.stamps.any(stamp => stamp.offset is none),
  }
}

fn Draft.add(edit self, cells: [Text]) fails Unreadable {
  (time, word) = (cell_at(cells, @layout.time), cell_at(cells, @layout.event))
  if time is none and word is none { return }
  bike = cell_at(cells, @layout.bike) else fail Unreadable { reason: "It has no bike." }
  stamp = stamp_of(time else fail Unreadable { reason: "It has no time." })
  @stamps.push(stamp)
  event = event_of(word else fail Unreadable { reason: "It has no event." })
  station = cell_at(cells, @layout.station)
  if event.is_about_place() and station is none {
    fail Unreadable { reason: "It says {event.name}, but has no station." }
  }

  @rows.push((Entry { bike, at: stamp.local, event, station }, stamp))
}

fn event_of(word: Str) -> Event fails Unreadable {
  Event.from_name(word.lower_ascii()) else fail Unreadable {
    reason: "“{word.first_bytes(40)}” isn't locked, unlocked, mended, sound, absent or seen.",
  }
}

// Going by the first row instead would let the order of the rows move the times with no offset.
fn earliest_offset(stamps: [Stamp]) -> Int? {
  stamps.filter_map(stamp => stamp.offset.map(offset => (stamp.local - offset, offset))).min()?.1
}
