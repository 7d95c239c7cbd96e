// A season counts by how long it lasted, however often she wrote in it.
import time { Date }
import ./diary { Diary, Passage }
import ./obsessions

const home = "Rain, tea, toast, bees."
const away = "Rain, tea, toast, Lisbon."

const first_monday = Date { year: 2010, month: 1, day: 4 }
const last_monday = Date { year: 2012, month: 12, day: 31 }

fn is_monday(date: Date) -> Bool { date.weekday() == 1 }

fn three_years(writes_on: fn(Date) -> Bool, text_on: fn(Date) -> Str) -> Diary {
  dates = first_monday.through(last_monday).filter(date => writes_on(date))
  Diary(dates.map(date => Passage { date, text: text_on(date) }))
}

fn strokes(diary: Diary) -> List<Text> {
  obsessions.find(diary).map(it => "{it.label} {it.beginning.date} {it.end.date}").sorted()
}

fn away_in_2011(date: Date) -> Str {
  if date.year == 2011 { away } else { home }
}

fn is_early_june(date: Date, days: Int) -> Bool {
  date.year == 2011 and date.month == 6 and date.day <= days
}

test "a year away is one stroke, in a weekly diary" {
  diary = three_years(is_monday, away_in_2011)
  expect diary.entries.size == 157
  expect strokes(diary) == ["Lisbon 2011-01-03 2011-12-26"]
}

test "a year away is still that one stroke if it's written daily" {
  diary = three_years(date => is_monday(date) or date.year == 2011, away_in_2011)
  expect diary.entries.size == 470
  expect strokes(diary) == ["Lisbon 2011-01-01 2011-12-31"]
}

test "a daily half year at the end makes no stroke of the years before it" {
  (is_daily, size, stroke) =
    each((false, 157, "Lisbon 2012-07-02 2012-12-31"), (true, 314, "Lisbon 2012-07-01 2012-12-31"))

  left = Date { year: 2012, month: 7, day: 1 }
  diary = three_years(
    date => is_monday(date) or is_daily and date >= left,
    date => if date >= left { away } else { home },
  )

  expect diary.entries.size == size
  expect strokes(diary) == [stroke]
}

test "ten days of flu are found within a daily year away" {
  diary = three_years(
    date => is_monday(date) or date.year == 2011,
    date => if is_early_june(date, 10) { "Rain, tea, flu, Lisbon." } else { away_in_2011(date) },
  )

  expect strokes(diary) == ["Lisbon 2011-01-01 2011-12-31", "flu 2011-06-01 2011-06-10"]
}

test "a weekly year away is one stroke, in a daily diary" {
  diary = three_years(date => is_monday(date) or date.year != 2011, away_in_2011)
  expect diary.entries.size == 780
  expect strokes(diary) == ["Lisbon 2011-01-03 2011-12-26"]
}

test "a stray entry from long ago doesn't stand for the years since" {
  year = Date { year: 2011, month: 1, day: 1 }.through(Date { year: 2011, month: 12, day: 31 })
  var passages = year.map(date => Passage {
    date,
    text: if is_early_june(date, 20) { home } else { "Rain, tea, toast, jam." },
  })

  passages.push(Passage { date: Date { year: 1990, month: 6, day: 1 }, text: home })
  expect strokes(Diary(passages)) == ["bees 2011-06-01 2011-06-20"]
}

test "the entry before a silence is still only one entry" {
  last_words = Date { year: 2010, month: 12, day: 27 }
  diary = three_years(
    date => is_monday(date) and date.year != 2011,
    date => if date == last_words { "Volcano, volcano, volcano, volcano." } else { home },
  )

  expect diary.entries.size == 105
  expect strokes(diary) == []
}
