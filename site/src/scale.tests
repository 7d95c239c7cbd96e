import ./helpers { day }

test "days are evenly spaced between the margins" {
  scale = Scale { from: day(0), to: day(9), width: 128.0 }
  expect [scale.x(day(0)), scale.x(day(4)), scale.x(day(9))] == [19.0, 59.0, 109.0]
}

fn labels(from: Int, to: Int, width: F64) -> Text {
  Scale { from: day(from), to: day(to), width }.ticks().map(tick => tick.label).join(", ")
}

expect labels(60, 90, 360.0) == "Mar 2020"
expect labels(305, 424, 1000.0) == "Nov 2020, Dec, 2021, Feb"
expect labels(0, 1095, 360.0) == "2020, 2021, 2022"
expect labels(0, 7304, 360.0) == "2020, 2025, 2030, 2035"
