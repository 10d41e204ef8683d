// The labels along the time axis, from years down to minutes.
import ../rules/journey { day, hour, minute }
import ../words
import ./frame { Frame }

const most_ticks = 8
const first_monday = 4 * day

const steps: List<Int> = [1, 2, 5, 10, 15, 30].map(n => n * minute)
  + [1, 2, 3, 6, 12].map(n => n * hour)
  + [1, 2, 3, 7, 14].map(n => n * day)

const month_steps = [1, 2, 3, 6, 12, 24, 60, 120, 240]

// Every other tick is minor, and a narrow screen leaves its label out.
pub data Tick { key at: Int, label: Text, is_minor: Bool }

pub fn ticks_of(frame: Frame) -> List<Tick> {
  step = steps.first_where(one => frame.length() <= one * most_ticks) else return month_ticks(frame)
  var ticks = List<Tick>()
  for count in (frame.start() - first_monday).ceil_div(step)..=(frame.end()
      - first_monday).floor_div(step) {
    at = first_monday + count * step
    label = if at % day == 0 { words.date(at) } else { words.clock(at) }
    ticks.push(Tick { at, label, is_minor: count % 2 != 0 })
  }

  ticks
}

fn month_ticks(frame: Frame) -> List<Tick> {
  step = month_steps.first_where(months => frame.length() <= months * 30 * day * most_ticks)
    else return []
  var ticks = List<Tick>()
  for month in words.date_of(frame.start())
      .year_month()
      .through(words.date_of(frame.end()).year_month()) {
    at = month.first_day().day_number() * day
    count = Int(month.year) * 12 + month.month - 1
    if count % step == 0 and frame.has(at) {
      ticks.push(Tick {
        at,
        label: "{words.month(at)} {month.year}",
        is_minor: count / step % 2 != 0,
      })
    }
  }

  ticks
}
