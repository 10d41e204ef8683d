// The CSV files that the page offers for download.
import csv
import ../findings { HollowRow }
import ../rules/bike { Spell }
import ../rules/entry { Entry }
import ../rules/journey { Journey, minute }
import ../words
import ./trips { Column }

pub fn journeys_csv(journeys: [Journey]) -> Text {
  var out = csv.Writer.for_programs(',')
  out.write_row(Column.all.map(column => "{column.heading}"))
  for one in journeys {
    out.write_row([
      one.bike,
      words.timestamp(one.start),
      one.from.station,
      one.from.dock else "",
      words.timestamp(one.end),
      one.to.station,
      one.to.dock else "",
    ])
  }

  out.take_text()
}

pub fn entries_csv(entries: [Entry]) -> Text {
  var out = csv.Writer.for_programs(',')
  out.write_row(["bike", "time", "event", "station"])
  for one in entries {
    out.write_row([one.bike, words.timestamp(one.at), one.event.name, one.station else ""])
  }

  out.take_text()
}

// The last two columns are for the crew to fill in, which makes the file a log.
pub fn suspects_csv(suspects: [Spell]) -> Text {
  var out = csv.Writer.for_people(',')
  out.write_row([
    "bike", "status", "station", "dock", "from", "until", "passed_over", "quick_returns", "points",
    "time", "event",
  ])
  for spell in suspects {
    out.write_row([
      spell.bike,
      spell.outcome.label,
      spell.last_place().station,
      spell.last_place().dock else "",
      words.timestamp(spell.start),
      words.timestamp(spell.end),
      "{spell.evidence.passes}",
      "{spell.evidence.quick_returns}",
      "{spell.evidence.points()}",
      "",
      "",
    ])
  }

  out.take_text()
}

pub fn hollows_csv(rows: [HollowRow]) -> Text {
  var out = csv.Writer.for_people(',')
  out.write_row(["station", "from", "until", "minutes", "bikes"])
  for row in rows {
    (from, until) = (words.timestamp(row.start), words.timestamp(row.start + row.length))
    out.write_row([
      row.station,
      from,
      until,
      (F64(row.length) / F64(minute)).to_fixed(1),
      row.bikes,
    ])
  }

  out.take_text()
}
