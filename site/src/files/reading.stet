// Reads a CSV file as trips or van moves, or else as the crew's log, going by its headings.
import csv
import ./cells { Unreadable }
import ./log { log_layout_of, read_log }
import ./sheet { Sheet }
import ./trips { read_trips, trip_layout_of }

pub fn read_sheet(name: Str, text: Str) -> Sheet fails Unreadable {
  read_rows(name, text) catch csv.ParseError(error) {
    fail Unreadable { reason: "It isn't valid CSV, at line {error.line}." }
  }
}

fn read_rows(name: Str, text: Str) -> Sheet {
  separator = csv.guess_separator(text)
  repaired = csv.repair(text, separator, csv.Leniency { quotes: :allow_bare })
  var reader = csv.reader(repaired, separator)
  if not reader.next() { fail Unreadable { reason: "It's empty." } }
  layout = trip_layout_of(reader.row) catch problem {
    return read_log(name, edit reader, log_layout_of(reader.row) else fail problem)
  }

  read_trips(name, edit reader, layout)
}
