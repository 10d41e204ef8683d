fn middle() -> Frame {
  var frame = Frame(0, 30_000)
  frame.show(10_000, 20_000)
  frame
}

fn area_of(counts: [(Int, Int)]) -> Text {
  area(
    middle(),
    counts.map(((at, standing)) => Level { at, standing, suspect: 0 }),
    level => level.standing,
  )
}

test "bars are cut at the frame, and tiny ones are widened and merged" {
  stretches = [(0, 100), (9000, 11_000), (15_000, 15_001), (15_005, 15_006), (19_000, 25_000)]
  expect bars(middle(), stretches.map(((start, end)) => Stretch { start, end }))
    == "M0.0 0H100.0M500.0 0H501.5M900.0 0H1000.0"
}

expect area_of([]) == "" and area_of([(0, 4), (9000, 0)]) == ""
expect area_of([(0, 9), (5000, 2), (12_000, 3), (25_000, 0)]) == "M0.0 0V2.0H200.0V3.0H1000.0V0Z"
expect area_of([(11_000, 2), (11_020, 4), (11_040, 0)]) == "M100.0 0V3.0H104.0V0Z"
