import ./helpers { day, landmarks }

fn outline_on(width: F64) -> Text {
  levels = [(10, 0.01), (40, 0.04), (50, 0.01)].map(((at, share)) => Level { date: day(at), share })
  stroke = Stroke(levels, Scale { from: day(0), to: day(99), width }, 20.0)
  stroke.outline()
}

test "a stroke runs between its dates, and is thickest where the share is highest" {
  (start, thickest, end) = landmarks(outline_on(1028.0))
  expect (start, end) == (119.0, 519.0)
  expect (thickest - 419.0).abs() <= 7.0
}

test "a stroke that would be a speck is widened about its middle" {
  (start, _, end) = landmarks(outline_on(48.0))
  expect (start, end) == (12.1, 28.1)
}
