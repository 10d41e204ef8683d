// The CSV files that the page offers for download.
import csv
import ../rules/journey { Journey }
import ../words
import ./sheet { Column }

pub fn journeys_csv(journeys: [Journey]) -> Text {
  var out = csv.Writer.for_programs(',')
  out.write_row(Column.all.map(column => "{column.heading}"))
  for one in journeys {
    out.write_row([
      one.bike,
      words.timestamp(one.start),
      one.from.station,
      one.from.dock else "",
      words.timestamp(one.end),
      one.to.station,
      one.to.dock else "",
    ])
  }

  out.take_text()
}
