// Months as numbers that a slider can count, from January of the year 0.
import time { Date, YearMonth }
import widgets/range_slider { Range }
import ./diary { Diary }

pub fn number(date: Date) -> Int { date.year * 12 + date.month - 1 }

pub fn numbered(month: Int) -> YearMonth { YearMonth { year: month / 12, month: month % 12 + 1 } }

// Returns the months from a diary's first entry to its last.
pub fn extent(diary: Diary) -> Range {
  first = diary.entries.first() else return Range { low: 0, high: 0 }
  Range { low: number(first.date), high: number(diary.entries[diary.entries.size - 1].date) }
}

// Returns how many words were written in each month that has an entry.
pub fn words_written(diary: Diary) -> Map<Int, Int> {
  var totals = Map<Int, Int>()
  for entry in diary.entries { totals.get_or_insert(number(entry.date), 0) += entry.length }

  totals
}
