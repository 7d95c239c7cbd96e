// Reads the date that's typed to correct an entry's.
import time { Date, Month }

pub table Refusal | reason: Str {
  missing         | "A date needs a day, a month and a year."
  wrong_year      | "The year has to be from 1000 to 9999, in figures."
  no_such_day     | "That isn’t a day in the calendar."
}

spec fn is_typed(date: Date, day: Str, month: Month, year: Str) -> Bool {
  day.trim().to_int() == date.day and month == date.month and year.trim().to_int() == date.year
}

// Fails with a Refusal.
pub fn read(day: Str, month: Month, year: Str) -> Date {
  // It's the very day that was typed, and never one nearby.
  claim if succeeds {
    is_typed(result, day, month, year) and 1000 <= result.year <= 9999
  }

  claim every date: Date {
    if is_typed(date, day, month, year) and date.year >= 1000 { succeeds }
  }

  if day.trim().is_empty() or year.trim().is_empty() { fail Refusal.missing }
  year_number = year.trim().to_int() else fail Refusal.wrong_year
  if not (1000 <= year_number <= 9999) { fail Refusal.wrong_year }
  day_number = day.trim().to_int() else fail Refusal.no_such_day
  Date.of(year_number, month, day_number) else fail Refusal.no_such_day
}
