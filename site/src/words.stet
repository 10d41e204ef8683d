// How the page writes times, lengths of time and places.
import time
import ./rules/journey { Place, day, hour, minute }

const weekdays = ["Mon", "Tue", "Wed", "Thu", "Fri", "Sat", "Sun"]

pub fn date_of(at: Int) -> time.Date {
  time.date(Moment.checked_from_ms(at * 1000) else panic("times are checked as they're read"))
}

pub fn month(at: Int) -> Text { time.month_names[date_of(at).month - 1].first_bytes(3) }

pub fn date(at: Int) -> Text { "{month(at)} {date_of(at).day}" }

pub fn full_date(at: Int) -> Text { "{date(at)}, {date_of(at).year}" }

pub fn clock(at: Int) -> Text {
  "{(at % day / hour).zero_pad(2)}:{(at % hour / minute).zero_pad(2)}"
}

pub fn moment(at: Int) -> Text {
  "{weekdays[date_of(at).weekday() - 1]} {date(at)}, {clock(at)}"
}

pub fn full_moment(at: Int) -> Text { "{full_date(at)}, {clock(at)}" }

// The form that files use.
pub fn timestamp(at: Int) -> Text { "{date_of(at)} {clock(at)}:{(at % minute).zero_pad(2)}" }

pub fn period(start: Int, end: Int) -> Text {
  if start / day == end / day { return "{moment(start)} – {clock(end)}" }
  if end - start < 3 * day { return "{moment(start)} – {moment(end)}" }
  is_one_year = date_of(start).year == date_of(end).year
  "{if is_one_year { date(start) } else { full_date(start) }} – {full_date(end)}"
}

pub fn duration(seconds: Int) -> Text {
  if seconds < minute { return "{seconds} s" }
  if seconds < hour { return "{seconds / minute} min" }
  if seconds < day {
    return with_rest("{seconds / hour} h", seconds % hour / minute, "min")
  }

  with_rest("{seconds / day} d", seconds % day / hour, "h")
}

fn with_rest(whole: Str, rest: Int, unit: Str) -> Text {
  if rest == 0 { whole } else { "{whole} {rest} {unit}" }
}

pub fn hours(seconds: Int) -> Text { (F64(seconds) / F64(hour)).to_fixed(1) }

pub fn utc_offset(seconds: Int) -> Text {
  if seconds == 0 { return "UTC" }
  (sign, size) = (if seconds < 0 { "-" } else { "+" }, seconds.abs())
  "UTC{sign}{(size / hour).zero_pad(2)}:{(size % hour / minute).zero_pad(2)}"
}

pub fn place(spot: Place) -> Text {
  if spot.dock is some(dock) { "{spot.station}, dock {dock}" } else { spot.station }
}

expect moment(1_775_031_305) == "Wed Apr 1, 08:15"
expect timestamp(1_775_031_305) == "2026-04-01 08:15:05"
expect period(hour, 2 * hour) == "Thu Jan 1, 01:00 – 02:00"
expect period(hour, day) == "Thu Jan 1, 01:00 – Fri Jan 2, 00:00"
expect period(0, 40 * day) == "Jan 1 – Feb 10, 1970"
expect period(0, 400 * day) == "Jan 1, 1970 – Feb 5, 1971"

expect [59, 60, hour, 90 * minute, day, 50 * hour].map(duration)
  == ["59 s", "1 min", "1 h", "1 h 30 min", "1 d", "2 d 2 h"]

expect [0, -4 * hour, 345 * minute, -30 * minute].map(utc_offset)
  == ["UTC", "UTC-04:00", "UTC+05:45", "UTC-00:30"]
