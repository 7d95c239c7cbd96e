// Where each date falls along the timeline.
import time { Date }

// The room at each side of the dates, in pixels.
const margin = 14.0

// The timeline runs from the start of `from` to the end of `to`.
pub data Scale { from: Date, to: Date, width: F64 }

// A line across the timeline, where a month begins.
pub data Tick { x: F64, label: Text, is_year: Bool }

// Returns where the middle of a day falls.
pub fn Scale.x(self, date: Date) -> F64 { @start_of(date) + @day_width() / 2.0 }

pub fn Scale.start_of(self, date: Date) -> F64 {
  margin + F64(time.days_between(@from, date)) * @day_width()
}

pub fn Scale.day_width(self) -> F64 {
  (@width - 2.0 * margin) / F64(time.days_between(@from, @to) + 1)
}

// Marks as many months or years as there's room to name.
pub fn Scale.ticks(self) -> List<Tick> {
  months_apart = @months_between_ticks()
  var ticks = List<Tick>()
  for month in @from.year_month().through(@to.year_month()) {
    if (month.year * 12 + month.month - 1) % months_apart != 0 { continue }
    name = time.month_names[month.month - 1][..3]
    label = if month.month == 1 {
      "{month.year}"
    } else if ticks.is_empty() {
      "{name} {month.year}"
    } else {
      Text(name)
    }

    ticks.push(Tick { x: @start_of(month.first_day()), label, is_year: month.month == 1 })
  }

  ticks
}

// Months get more room than years, since the first of them names its year too.
fn Scale.months_between_ticks(self) -> Int {
  month_width = 30.4 * @day_width()
  [1, 2, 3, 6].first_where(months => F64(months) * month_width >= 95.0)
    else [12, 24, 60, 120, 600, 2400].first_where(months => F64(months) * month_width >= 44.0)
    else 24_000
}
