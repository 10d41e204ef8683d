test "zooming keeps the time under the pointer where it is" {
  var frame = Frame(0, 8000)
  frame.pan_and_zoom(0.25, 0.25, 2.0)
  expect (frame.start(), frame.end()) == (1000, 5000)
  expect frame.x(2000) == 250.0 and frame.time_at(0.25) == 2000
}

test "zooming stops at five minutes without sliding, and at the whole season" {
  var frame = Frame(0, 8000)
  for _ in 0..20 { frame.pan_and_zoom(0.5, 0.5, 2.0) }
  expect (frame.start(), frame.end()) == (3850, 4150)
  frame.pan_and_zoom(0.5, 0.5, 0.0)
  expect frame.is_whole()
}

test "a drag stops at the season's edge" {
  var frame = Frame(0, 8000)
  frame.show(1000, 3000)
  frame.pan_and_zoom(0.5, 0.25, 1.0)
  expect (frame.start(), frame.end()) == (1500, 3500)
  frame.pan_and_zoom(0.0, 5.0, 1.0)
  expect (frame.start(), frame.end()) == (0, 2000)
}
