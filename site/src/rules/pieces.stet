// Cuts one wait at the crew's sightings, before any part of it is judged.
import ./entry { Entry }
import ./history { Span }

// A piece runs to the next one, or else to the end of the wait. Each but the first begins with a
// sighting, and `since` is that entry's own time, even if it's after the season's end. `is_missed`
// says that the crew logged the bike as absent from this station during the piece.
pub data Piece { station: Text, since: Int, is_missed: Bool = false }

pub fn pieces_of(wait: Span, entries: [Entry]) -> List<Piece> {
  proved require every one in entries { one.event is :absent | :seen }
  claim result.size > 0 and result[0].station == wait.from.station
  claim matches_sightings(result, entries)
  claim if entries.all(one => one.event == :absent) {
    result.size == 1 and result[0].is_missed == entries.any(one => one.station == wait.from.station)
  }

  var pieces: List<Piece> = [Piece { station: wait.from.station, since: wait.start }]
  for index, entry in entries {
    invariant pieces.size > 0 and pieces[0].station == wait.from.station
    invariant matches_sightings(pieces, entries[..index])
    invariant if entries.all(one => one.event == :absent) {
      pieces.size == 1
        and pieces[0].is_missed == entries[..index].any(one => one.station == wait.from.station)
    }

    station = entry.station else continue
    if entry.event == :seen {
      pieces.push(Piece { station, since: entry.at })
    } else if station == pieces[pieces.size - 1].station {
      pieces[pieces.size - 1].is_missed = true
    }
  }

  pieces
}

pub spec fn Piece.begins_with(self, entry: Entry) -> Bool {
  entry.event == :seen and entry.station == @station and entry.at == @since
}

// Each piece but the first begins with a sighting, and each sighting begins such a piece.
spec fn matches_sightings(pieces: [Piece], entries: [Entry]) -> Bool {
  (every i in 1..pieces.size {
    any one in entries { pieces[i].begins_with(one) }
  })
    and every one in entries {
      one.event != :seen
        or one.station is none
        or any i in 1..pieces.size { pieces[i].begins_with(one) }
    }
}
