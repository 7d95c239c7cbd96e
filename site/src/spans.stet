// How much of the calendar each entry stands for, which is its weight in an average.
import time { Date }

// A silence isn't writing, so no gap between two entries counts for more days than this.
const longest_gap = 31

// A time in half days, since two entries have equal parts of the gap between them.
pub type Span = Int where 2 <= it <= 2 * longest_gap

spec fn gap_after(dates: [Date], at: Int) -> Int {
  require 0 <= at < dates.size - 1

  min(time.days_between(dates[at], dates[at + 1]), 31)
}

// An entry stands for half of the gap on each side of it. The first and the last have only one gap,
// which serves for both sides, so a steady diary's entries all have the same span.
pub spec fn span_at(dates: [Date], at: Int) -> Int {
  require 0 <= at < dates.size

  if dates.size == 1 { return 2 }
  gap_after(dates, max(at - 1, 0)) + gap_after(dates, min(at, dates.size - 2))
}

pub fn of_dates(dates: [Date]) -> List<Span> {
  proved require every later in 1..dates.size { dates[later - 1] < dates[later] }
  claim result.size == dates.size
  claim every at, span in result { span == span_at(dates, at) }

  if dates.size < 2 { return List.filled(dates.size, Span(2)) }
  gaps = List.filled_by(
    dates.size - 1,
    at => min(time.days_between(dates[at], dates[at + 1]), longest_gap),
  )
  List.filled_by(dates.size, at => Span(gaps[max(at - 1, 0)] + gaps[min(at, gaps.size - 1)]))
}
