import time { Date }
import ./diary { Diary, Passage }

// Day 0 is 1 January 2020.
pub fn day(number: Int) -> Date {
  Date { year: 2020, month: 1, day: 1 }.plus_days(number) else panic("no such day")
}

// Returns a diary with an entry for each of the first `days` days.
pub fn diary_of(days: Int, text_on: fn(Int) -> Text) -> Diary {
  Diary(List.filled_by(days, number => Passage { date: day(number), text: text_on(number) }))
}

// This has ten words.
pub const ordinary = "Woke early, walked the dog and cooked a plain supper."
