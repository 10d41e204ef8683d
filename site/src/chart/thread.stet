// One bike's way through the stations' rows, as a line that's level while it stands.
import ../rules/evidence { is_quick_return }
import ../rules/history { Span }
import ./frame { Frame, chart_width }

// With more spans than this in view, the line would be a scribble.
const most_spans = 90

// Row n of the chart runs from y = n to y = n + 1.
pub data Thread {
  stays: Text = "",
  locks: Text = "",
  rides: Text = "",
  quick_returns: Text = "",
  vans: Text = "",
  gaps: Text = "",
}

pub fn thread_of(frame: Frame, in_view: [Span], stations: [Text]) -> Thread {
  var thread = Thread {}
  if in_view.size > most_spans { return thread }

  for span in in_view {
    (from, to) = (height_of(span.from.station, stations), height_of(span.to.station, stations))
    line = line_between(frame.x(span.start), from, frame.x(span.end), to)
    match span.state {
      :parked => thread.stays.add(line)
      :locked => thread.locks.add(line)
      :moving(:rider) if is_quick_return(span) => thread.quick_returns.add(line)
      :moving(:rider) => thread.rides.add(line)
      :moving(:van) => thread.vans.add(line)
      :gap(_) => thread.gaps.add(line)
      :checked(_) => {}
    }
  }

  thread
}

// A depot has no row, so the line leaves by the bottom of the chart.
fn height_of(station: Str, stations: [Text]) -> F64 {
  F64(stations.find(station) else stations.size) + 0.5
}

// The line is cut at the chart's edges, since zoomed in it could be millions of pixels long.
fn line_between(x1: F64, y1: F64, x2: F64, y2: F64) -> Text {
  slope = if x2 > x1 { (y2 - y1) / (x2 - x1) } else { 0.0 }
  (left, right) = (max(x1, 0.0), min(x2, chart_width))
  (from, to) = (y1 + slope * (left - x1), y2 - slope * (x2 - right))
  "M{left.to_fixed(1)} {from.to_fixed(2)}L{right.to_fixed(1)} {to.to_fixed(2)}"
}
