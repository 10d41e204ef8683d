// What the person is looking at.
import ./chart/frame { Frame }
import ./study

pub var shown = Frame(study.current.start, study.current.end)

pub fn follow(from: F64, to: F64, scale: F64) { @shown.follow(from, to, scale) }

pub fn zoom_to(length: Int) {
  middle = @shown.time_at(0.5)
  @shown.show(middle - length / 2, middle + length / 2)
}

pub fn show_season() { @shown = @shown.whole() }

pub fn start_over() { @shown = Frame(study.current.start, study.current.end) }
