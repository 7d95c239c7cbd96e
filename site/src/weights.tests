import ./helpers { day }

fn in_days(numbers: [Int]) -> List<F64> {
  of_dates(numbers.map(number => day(number))).map(weight => F64(weight) / 2.0)
}

expect in_days([]) == [] and in_days([5]) == [1.0]

test "an entry stands for half of the gap on each side" {
  expect in_days([0, 7, 14, 15, 16, 20]) == [7.0, 7.0, 4.0, 1.0, 2.5, 4.0]
}

test "a silence counts for 31 days, however long it is" {
  silence = each(31, 32, 365, 2_000_000)
  expect in_days([0, 1, 1 + silence, 2 + silence]) == [1.0, 16.0, 16.0, 1.0]
  expect in_days([0, silence]) == [31.0, 31.0]
}

type Pace = Int where 1 <= it <= 40

test "at a steady pace, every entry has the same weight" (pace: Pace, more: u8) {
  size = Int(more) + 2
  expect in_days(List.filled_by(size, at => at * pace)) == List.filled(size, F64(min(pace, 31)))
}
