// The part of the season that the timeline shows.
import ../rules/journey { minute }

pub const shortest = 5 * minute

// Every chart is this many units wide, and is stretched to fit the page.
pub const chart_width = 1000.0

// A frame is kept in milliseconds, since at the closest zoom a pixel is less than a second.
const ms = 1000

pub type Frame { low: Int, high: Int, left: Int, right: Int }
  // No gesture can lose the season, or squeeze the frame to nothing.
  claim @low <= @left and @left + shortest * ms <= @right <= @high

pub fn Frame.new(start: Int, end: Int) -> Frame {
  (low, high) = (start * ms, max(end, start + shortest) * ms)
  Frame { low, high, left: low, right: high }
}

pub fn Frame.start(self) -> Int { @left.floor_div(ms) }

pub fn Frame.end(self) -> Int { @right.ceil_div(ms) }

pub fn Frame.length(self) -> Int { (@right - @left) / ms }

pub fn Frame.is_whole(self) -> Bool { @left == @low and @right == @high }

pub fn Frame.whole(self) -> Frame { Frame { ..self, left: @low, right: @high } }

pub fn Frame.has(self, at: Int) -> Bool { @left <= at * ms <= @right }

pub fn Frame.overlaps(self, start: Int, end: Int) -> Bool {
  start * ms < @right and @left < end * ms
}

// Where a time is drawn. It's off the chart for a time outside the frame.
pub fn Frame.x(self, at: Int) -> F64 { F64(at * ms - @left) * chart_width / F64(@right - @left) }

// The time that's drawn this fraction of the way across.
pub fn Frame.time_at(self, fraction: F64) -> Int { (@left + scaled(@right - @left, fraction)) / ms }

pub fn Frame.show(edit self, start: Int, end: Int) {
  length = max(end - start, shortest) * ms
  @place((start + end) * ms / 2 - length / 2, length)
}

pub fn Frame.center_on(edit self, at: Int) {
  @place(at * ms - (@right - @left) / 2, @right - @left)
}

// Magnifies by `scale`, and moves the time that was `from` of the way across to `to` of the way.
pub fn Frame.pan_and_zoom(edit self, from: F64, to: F64, scale: F64) {
  held = @left + scaled(@right - @left, from)
  length = scaled(@right - @left, 1.0 / scale).clamp(shortest * ms, @high - @low)
  @place(held - scaled(length, to), length)
}

fn Frame.place(edit self, left: Int, length: Int) {
  fitted = length.clamp(shortest * ms, @high - @low)
  @left = left.clamp(@low, @high - fitted)
  @right = @left + fitted
}

fn scaled(length: Int, factor: F64) -> Int {
  (F64(length) * factor).round().to_int_clamped(-(1 << 50), 1 << 50)
}
