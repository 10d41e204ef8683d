// Reads the times in a file.
import time
import ../rules/journey { day, hour, minute }

// Exports use dates such as 1970 and 9999 to mean "unknown", and one would stretch the season.
const first_year = 1990
const last_year = 2098

// A time as it was written, with its offset from UTC in seconds, if it gave one.
pub data Stamp { local: Int, offset: Int? }

// The time on a clock with this offset. A stamp with no offset is taken to be on that clock.
pub fn Stamp.on_clock(self, clock: Int?) -> Int {
  if @offset is some(own) and clock is some(wanted) { @local - own + wanted } else { @local }
}

// Reads 2026-04-01 08:15, which may have a T for its space, seconds, and a Z or an offset. It
// refuses 4/1/2026, since that's a different day in different countries.
pub fn parse(text: Str) -> Stamp? {
  (date_text, some(rest)) =
    text.cut(if text.has('T') and not text.ends_with("UTC") { 'T' } else { ' ' }) else return none
  date = try time.Date.parse(date_text)
  if not (first_year <= date.year <= last_year) { return none }
  (clock_text, offset) = try split_offset(rest)
  clock = try time.TimeOfDay.parse(padded(clock_text.trim()))
  Stamp { local: date.day_number() * day + clock.ms_since_midnight() / 1000, offset }
}

// A spreadsheet writes 08:15 as 8:15.
fn padded(clock: Str) -> Text {
  if clock.find(':') == 1 { "0{clock}" } else { clock }
}

fn split_offset(text: Str) -> (Str, Int?)? {
  if (text.strip_suffix("Z") else text.strip_suffix("UTC")) is some(clock) {
    return (clock, some(0))
  }

  if text.cut('+') is (clock, some(ahead)) { return (clock, some(try parse_offset(ahead))) }
  if text.cut('-') is (clock, some(behind)) { return (clock, some(-(try parse_offset(behind)))) }
  (text, none)
}

fn parse_offset(text: Str) -> Int? {
  digits = text.replace(":", "")
  number = try digits.parse_digits(10)
  match digits.size {
    2 => number * hour
    4 => number / 100 * hour + number % 100 * minute
    else => none
  }
}
