// How much of the calendar each entry stands for, which is its weight in an average.
import time { Date }

// A silence isn't writing, so no gap between two entries counts for more days than this.
const longest_gap = 31

// A time in half days, since two entries have equal parts of the gap between them.
pub type Weight = Int where 2 <= it <= 2 * longest_gap

// The days that count between an entry and the next. The first and the last entries have only one
// gap each, which serves for both sides, so a steady diary's entries all have the same weight.
spec fn gap_after(dates: [Date], at: Int) -> Int {
  if dates.size < 2 { return 1 }
  earlier = at.clamp(0, dates.size - 2)
  min(time.days_between(dates[earlier], dates[earlier + 1]), 31)
}

// An entry stands for half of the gap on each side of it.
pub spec fn weight_at(dates: [Date], at: Int) -> Int {
  gap_after(dates, at - 1) + gap_after(dates, at)
}

pub fn of_dates(dates: [Date]) -> List<Weight> {
  proved require every later in 1..dates.size { dates[later - 1] < dates[later] }
  claim result.size == dates.size
  claim every at, weight in result { weight == weight_at(dates, at) }

  if dates.size < 2 { return List.filled(dates.size, Weight(2)) }
  gaps = List.filled_by(
    dates.size - 1,
    at => min(time.days_between(dates[at], dates[at + 1]), longest_gap),
  )
  List.filled_by(dates.size, at => Weight(gaps[max(at - 1, 0)] + gaps[min(at, gaps.size - 1)]))
}

// Where there's no silence, entries share out the days between them, and none is counted twice.
pub proof fn weights_add_up(dates: [Date], weights: [Weight], first: Size, last: Size) {
  require first <= last < dates.size and weights.size == dates.size
  require every at, weight in weights { weight == weight_at(dates, at) }
  require every at in first..last { time.days_between(dates[at], dates[at + 1]) <= 31 }
  claim weights[first..last + 1].sum()
    == gap_after(dates, first - 1)
      + 2 * time.days_between(dates[first], dates[last])
      + gap_after(dates, last)

  if first < last { weights_add_up(dates, weights, first, last - 1) }
}
