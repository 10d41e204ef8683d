fn labels(start: Int, end: Int) -> Text {
  ticks_of(Frame(start, end)).map(tick => tick.label).join(", ")
}

expect labels(hour, hour + 5 * minute) == "01:00, 01:01, 01:02, 01:03, 01:04, 01:05"
expect labels(20 * hour, 30 * hour) == "20:00, 22:00, Jan 2, 02:00, 04:00, 06:00"
expect labels(0, 30 * day) == "Jan 5, Jan 12, Jan 19, Jan 26"
expect labels(day, 130 * day) == "Feb 1970, Mar 1970, Apr 1970, May 1970"

test "any frame has a few ticks, all inside it" (start: u32, length: u32) {
  frame = Frame(start, Int(start) + length)
  ticks = ticks_of(frame)
  expect 2 <= ticks.size <= most_ticks + 1
  expect ticks.all(tick => frame.has(tick.at))
}
