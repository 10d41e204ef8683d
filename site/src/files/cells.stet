// Reads the headings and the cells of a CSV file, whichever kind it is.
import unicode
import ./stamp

pub data Unreadable { reason: Text }

pub const bike_spellings = "bike bikeid bikenumber bikeno vehicleid vehicle"

// A heading is matched by its letters alone, and earlier spellings are preferred.
pub fn position_of(headings: [Text], spellings: Str) -> Int? {
  plain = headings.map(heading => letters(heading, ""))
  spellings.words().list().filter_map(spelling => plain.find(spelling)).first()
}

pub fn letters(text: Str, filler: Str) -> Text {
  var kept = ""
  for char in text.lower_ascii().chars {
    if char is 'a'..='z' { kept.push_char(char) } else { kept.add(filler) }
  }

  kept
}

// What exports put in a cell that has no value.
const missing_marks = ["", "NULL", "null", "NA", "N/A", "#N/A", "NaN", "nan", "None", "\\N"]

pub fn cell_at(cells: [Text], position: Int?) -> Text? {
  text = unicode.trim(try cells.get(try position))
  if missing_marks.has(text) { none } else { text }
}

pub fn stamp_of(text: Str) -> stamp.Stamp fails Unreadable {
  stamp.parse(text) else fail Unreadable {
    reason: "“{text.first_bytes(40)}” isn't a time such as 2026-04-01 08:15.",
  }
}
