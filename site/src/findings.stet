// The findings as flat rows, for tables and downloads.
import fields
import ./rules/bike { Bike }
import ./rules/entry { Entry }
import ./rules/fleet { Clash }
import ./rules/history { Span }
import ./rules/journey { Journey }
import ./rules/season { Gap, Season }
import ./rules/stock { Stock }
import ./rules/strays { Stray }
import ./rules/terms { van_moves_at }
import ./words

pub data HollowRow { station: Text, start: Int, length: Int, bikes: Text }
pub HollowRow is fields.Fields

pub fn hollow_rows(stocks: Map<Text, Stock>) -> List<HollowRow> {
  var rows = List<HollowRow>()
  for station, stock in stocks {
    for hollow in stock.hollows {
      bikes = stock.bikes_during(hollow).join(", ")
      rows.push(HollowRow {
        station,
        start: hollow.start,
        length: hollow.end - hollow.start,
        bikes,
      })
    }
  }

  rows
}

pub data BikeRow { name: Text, rides: Int, passes: Int, quick_returns: Int, gaps: Int, points: Int }
pub BikeRow is fields.Fields

pub fn bike_row(bike: Bike) -> BikeRow {
  BikeRow {
    name: bike.name,
    rides: bike.rides(),
    passes: bike.passes(),
    quick_returns: bike.quick_returns(),
    gaps: bike.gaps().size,
    points: bike.worst_spell()?.evidence.points() else 0,
  }
}

// `position` is the gap's place in the season's list of them.
pub data GapRow {
  position: Int,
  bike: Text,
  start: Int,
  length: Int,
  from: Text,
  to: Text,
  reason: Text,
}

pub GapRow is fields.Fields

pub fn gap_row(position: Int, gap: Gap) -> GapRow {
  span = gap.span
  :gap(doubt) = span.state else panic("a Gap holds a gap")
  has_moved = doubt == :moved or span.to.station != span.from.station
  GapRow {
    position,
    bike: gap.bike,
    start: span.start,
    length: span.end - span.start,
    from: words.place(span.from),
    to: if has_moved { words.place(span.to) } else { "" },
    reason: doubt.text,
  }
}

pub data DepotRow { name: Text, moves: Int }
pub DepotRow is fields.Fields

pub fn depot_rows(season: Season) -> List<DepotRow> {
  // Each place that the analysis treats as a depot is listed once, and no other is.
  claim every place: Text {
    result.count(row => row.name == place) == if season.depots.has(place) { 1 } else { 0 }
  }

  claim every row in result {
    row.moves == season.bikes.values().sum(bike => van_moves_at(row.name, bike.history.spans))
  }

  var moves = Map<Text, Int>()
  for _, bike in season.bikes {
    invariant every place: Text {
      (moves.get(place) else 0)
          + _rest.entry_list().sum(entry => van_moves_at(place, entry.value.history.spans))
        == season.bikes.values().sum(one => van_moves_at(place, one.history.spans))
    }

    count_van_moves(edit moves, bike.history.spans)
  }

  var rows = List<DepotRow>()
  for name in season.depots { rows.push(DepotRow { name, moves: moves.get(name) else 0 }) }
  rows
}

fn count_van_moves(edit moves: Map<Text, Int>, spans: [Span]) {
  claim every place: Text {
    (moves.get(place) else 0) == ((old moves).get(place) else 0) + van_moves_at(place, spans)
  }

  for index, span in spans {
    invariant every place: Text {
      (moves.get(place) else 0)
        == ((old moves).get(place) else 0) + van_moves_at(place, spans[..index])
    }

    if span.state != :moving(:van) { continue }
    moves.get_or_insert(span.from.station, 0) += 1
    if span.to.station != span.from.station { moves.get_or_insert(span.to.station, 0) += 1 }
  }
}

// `position` is the entry's place in the season's list of them.
pub data EntryRow { position: Int, bike: Text, at: Int, event: Text, station: Text }
pub EntryRow is fields.Fields

pub fn entry_row(position: Int, entry: Entry) -> EntryRow {
  Entry { bike, at, event, station } = entry
  EntryRow { position, bike, at, event: event.label, station: station else "" }
}

pub data LeftOutRow { position: Int, record: Text, reason: Text }
pub LeftOutRow is fields.Fields

pub fn clash_row(position: Int, clash: Clash) -> LeftOutRow {
  reason = if clash.journey == clash.earlier {
    "It repeats another row."
  } else {
    "The bike was still on a {journey_text(clash.earlier)}."
  }

  LeftOutRow {
    position,
    record: "Bike {clash.journey.bike}'s {journey_text(clash.journey)}",
    reason,
  }
}

pub fn stray_row(position: Int, stray: Stray) -> LeftOutRow {
  Stray { entry, flaw } = stray
  reason: Text = match flaw {
    :unknown_bike => "The bike has no trip or van move."
    :unknown_station => "No trip that was kept uses “{entry.station else ""}”."
    :too_early => "It's from before the bike's first record."
    :under_way(journey) => "The bike was on a {journey_text(journey)}."
    :contradicted => "Another entry has it at another station then."
  }

  LeftOutRow {
    position,
    record: "Bike {entry.bike}'s entry “{entry.event.name}”, {words.full_moment(entry.at)}",
    reason,
  }
}

fn journey_text(journey: Journey) -> Text {
  kind = if journey.carrier == :van { "van move" } else { "trip" }
  "{kind} to {journey.to.station}, {words.period(journey.start, journey.end)}"
}
