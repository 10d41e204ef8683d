// SVG paths for the timeline. Whatever is too small to see is merged, so that a path stays short
// however many months it covers.
import ../rules/stock { Level }
import ./frame { Frame, chart_width }

const thinnest_bar = 1.0
const narrowest_step = 3.0
const narrowest_label_percent = 3.0

pub data Stretch { start: Int, end: Int }

pub fn clamped_x(frame: Frame, at: Int) -> F64 { frame.x(at).clamp(0.0, chart_width) }

pub fn percent(frame: Frame, at: Int) -> F64 {
  (clamped_x(frame, at) * 100.0 / chart_width).round_to(3)
}

// A level line for each stretch, which a thick stroke makes into a bar. They have to be in order.
pub fn bars(frame: Frame, stretches: [Stretch]) -> Text {
  var runs = List<(F64, F64)>()
  for stretch in stretches {
    if not frame.overlaps(stretch.start, stretch.end) { continue }
    left = clamped_x(frame, stretch.start)
    right = max(clamped_x(frame, stretch.end), left + thinnest_bar)
    if runs.last() is some(last) and left <= last.1 {
      runs[runs.size - 1] = (last.0, max(last.1, right))
    } else {
      runs.push((left, right))
    }
  }

  runs.map(((left, right)) => "M{left.to_fixed(1)} 0H{right.to_fixed(1)}").join("")
}

// A line of no length at each time, which a round cap makes into a dot.
pub fn marks(frame: Frame, times: [Int]) -> Text {
  times.filter(at => frame.has(at)).map(at => "M{frame.x(at).to_fixed(1)} 0h0").join("")
}

// `left` and `width` are percentages.
pub data Label { text: Text, left: F64, width: F64 }

pub fn label_for(frame: Frame, start: Int, end: Int, text: Str) -> Label? {
  (left, right) = (percent(frame, start), percent(frame, end))
  if right - left < narrowest_label_percent { return none }
  Label { text, left, width: right - left }
}

// The area under a count that changes at each level. It rises from 0, one unit for each bike.
pub fn area(frame: Frame, levels: [Level], count: fn(Level) -> Int) -> Text {
  first = max(levels.partition_point(level => level.at <= frame.start()) - 1, 0)
  past = min(levels.partition_point(level => level.at < frame.end()), levels.size - 1)
  if first >= past { return "" }

  left = clamped_x(frame, levels[first].at)
  var outline = Outline { path: "M{left.to_fixed(1)} 0", drawn_to: left, reached: left }
  for i in first..past {
    outline.extend(clamped_x(frame, levels[i + 1].at), count(levels[i]))
  }

  outline.flush()
  "{outline.path}V0Z"
}

// Steps that are too narrow to see wait here, and are drawn together at their average height.
data Outline { path: Text, drawn_to: F64, reached: F64, waiting_area: F64 = 0.0 }

fn Outline.extend(edit self, x: F64, height: Int) {
  if x - @reached >= narrowest_step { @flush() }
  @waiting_area += (x - @reached) * F64(height)
  @reached = x
  if @reached - @drawn_to >= narrowest_step { @flush() }
}

fn Outline.flush(edit self) {
  if @reached <= @drawn_to { return }
  @path.add("V{(@waiting_area / (@reached - @drawn_to)).to_fixed(1)}H{@reached.to_fixed(1)}")
  @drawn_to = @reached
  @waiting_area = 0.0
}
