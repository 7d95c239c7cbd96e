// A season counts by how long it lasted, however often she wrote in it.
import random
import time { Date }
import ./diary { Diary, Passage }
import ./helpers { Pace, Season, babble, day, days_written, diary_on, strokes }
import ./obsessions

const home = "Rain, tea, toast, bees."
const away = "Rain, tea, toast, Lisbon."

const first_monday = Date { year: 2010, month: 1, day: 4 }
const last_monday = Date { year: 2012, month: 12, day: 31 }

fn is_monday(date: Date) -> Bool { date.weekday() == 1 }

fn three_years(writes_on: fn(Date) -> Bool, text_on: fn(Date) -> Str) -> Diary {
  dates = first_monday.through(last_monday).filter(date => writes_on(date))
  Diary(dates.map(date => Passage { date, text: text_on(date) }))
}

fn away_in_2011(date: Date) -> Str {
  if date.year == 2011 { away } else { home }
}

fn is_early_june(date: Date, days: Int) -> Bool {
  date.year == 2011 and date.month == 6 and date.day <= days
}

test "a year away is one stroke, in a weekly diary" {
  diary = three_years(is_monday, away_in_2011)
  expect diary.entries.size == 157
  expect strokes(diary) == ["Lisbon 2011-01-03 2011-12-26"]
}

test "a year away is still that one stroke if it's written daily" {
  diary = three_years(date => is_monday(date) or date.year == 2011, away_in_2011)
  expect diary.entries.size == 470
  expect strokes(diary) == ["Lisbon 2011-01-01 2011-12-31"]
}

test "a daily half year at the end makes no stroke of the years before it" {
  (is_daily, size, stroke) =
    each((false, 157, "Lisbon 2012-07-02 2012-12-31"), (true, 314, "Lisbon 2012-07-01 2012-12-31"))

  left = Date { year: 2012, month: 7, day: 1 }
  diary = three_years(
    date => is_monday(date) or is_daily and date >= left,
    date => if date >= left { away } else { home },
  )

  expect diary.entries.size == size
  expect strokes(diary) == [stroke]
}

test "ten days of flu are found within a daily year away" {
  diary = three_years(
    date => is_monday(date) or date.year == 2011,
    date => if is_early_june(date, 10) { "Rain, tea, flu, Lisbon." } else { away_in_2011(date) },
  )

  expect strokes(diary) == ["Lisbon 2011-01-01 2011-12-31", "flu 2011-06-01 2011-06-10"]
}

test "a weekly year away is one stroke, in a daily diary" {
  diary = three_years(date => is_monday(date) or date.year != 2011, away_in_2011)
  expect diary.entries.size == 780
  expect strokes(diary) == ["Lisbon 2011-01-03 2011-12-26"]
}

test "a stray entry from long ago doesn't stand for the years since" {
  year = Date { year: 2011, month: 1, day: 1 }.through(Date { year: 2011, month: 12, day: 31 })
  var passages = year.map(date => Passage {
    date,
    text: if is_early_june(date, 20) { home } else { "Rain, tea, toast, jam." },
  })

  passages.push(Passage { date: Date { year: 1990, month: 6, day: 1 }, text: home })
  expect strokes(Diary(passages)) == ["bees 2011-06-01 2011-06-20"]
}

test "the entry before a silence is still only one entry" {
  last_words = Date { year: 2010, month: 12, day: 27 }
  diary = three_years(
    date => is_monday(date) and date.year != 2011,
    date => if date == last_words { "Volcano, volcano, volcano, volcano." } else { home },
  )

  expect diary.entries.size == 105
  expect strokes(diary) == []
}

fn ends(days: [Int]) -> Text { "{day(days[0])} {day(days[days.size - 1])}" }

type Start = Int where 0 <= it <= 812
type Length = Int where 84 <= it <= 280

test "a season away is one stroke, at whatever pace it and the rest were written" (
  start: Start,
  length: Length,
  usual: Pace,
  pace: Pace,
) {
  season = Season { from: start, to: start + length, pace }
  days = days_written(usual, season)
  diary = diary_on(days, number => Text(if season.has(number) { away } else { home }))
  expect strokes(diary) == ["Lisbon {ends(days.filter(number => season.has(number)))}"]
}

type Onset = Int where 400 <= it <= 630
type Brisk = Int where 1 <= it <= 7

// She's away from day 400 to day 699, and one season of that has far more of Lisbon, or far less.
test "a season flares if it has more of the word, and a lull makes no flare, at any pace" (
  start: Onset,
  is_lull: Bool,
  usual: Brisk,
  pace: Brisk,
) {
  season = Season { from: start, to: start + 70, pace }
  days = days_written(usual, season)
  diary = diary_on(days, number => {
    if not (400 <= number < 700) { return "and ".repeat(40) }
    uses = if not season.has(number) { 4 } else if is_lull { 1 } else { 20 }
    "Lisbon ".repeat(uses) + "and ".repeat(40 - uses)
  })

  [lisbon] = obsessions.find(diary) else panic("there's one")
  flared = lisbon.flares.map(flare => "{flare.from} {flare.to}")
  during = ends(days.filter(number => season.has(number)))
  expect flared == if is_lull { [] } else { [during] }
}

test "a journey that's written daily doesn't hide a second one to the same place" (pace: Pace) {
  (first, second) = (Season { from: 100, to: 240, pace }, Season { from: 700, to: 798, pace: 7 })
  days = days_written(7, first)
  diary = diary_on(days, it => Text(if first.has(it) or second.has(it) { away } else { home }))
  expect strokes(diary)
    == [first, second].map(trip => "Lisbon {ends(days.filter(number => trip.has(number)))}")
}

test "home words that grow rare on a daily journey get no stroke, among random words" {
  set_time_limit(120s)
  seed = each(0..10)
  var rng = random.new(seed)
  season = Season { from: 910 * (seed % 3) / 2, to: 910 * (seed % 3) / 2 + 182, pace: 1 }
  diary = diary_on(days_written(7, season), number => {
    chance = if season.has(number) { 0.05 } else { 0.6 }
    homely = List.filled_by(8, at => if rng.chance(chance) { "home{at} " } else { "" })
    homely.join("") + babble(edit rng, 40)
  })

  expect strokes(diary).filter(stroke => stroke.starts_with("home")) == []
}

// A slow model of an average. It walks the calendar, and asks each morning and afternoon which
// entry is nearest. Time is in quarters of a day. Returns the average over the entries that are
// `chosen`.
fn by_the_calendar(diary: Diary, word: Str, chosen: fn(Int) -> Bool) -> F64 {
  noons = diary.entries.map(entry => 4 * time.days_between(day(0), entry.date))
  (first, last) = (noons[0], noons[noons.size - 1])
  (from, to) = (first - (noons[1] - first) / 2, last + (last - noons[noons.size - 2]) / 2)
  var shares = List<F64>(), nearest = 0
  for moment in from + 1..to by 2 {
    if noons.get(nearest + 1) is some(next) and next - moment < moment - noons[nearest] {
      nearest += 1
    }

    if (moment - noons[nearest]).abs() > 2 * 31 or not chosen(nearest) { continue }
    share = diary.entries[nearest].share(word)
    shares.push(F64(share.uses) / F64(share.words))
  }

  shares.sum() / F64(shares.size)
}

type Gap = Int where 1 <= it <= 45

test "every burst and flare has the calendar's own averages" (gaps: List<Gap>, seed: u8) {
  var rng = random.new(seed), days: List<Int> = [0]
  for at in 0..150 {
    days.push(days[at] + (gaps.get(at % (gaps.size + 1)) else 7))
  }

  diary = diary_on(days, number => {
    most = if days[70] <= number < days[76] {
      24
    } else if days[50] <= number < days[90] {
      4
    } else {
      0
    }

    uses = if most > 0 { most - rng.below(3) } else if rng.chance(0.1) { 1 } else { 0 }
    "Bees ".repeat(uses) + "and ".repeat(30 + rng.below(20))
  })

  found = obsessions.find(diary)
  expect not found.is_empty()
  for burst in found.flat_map(it => [it.burst] + it.flares.map(flare => flare.burst)) {
    (stretch, within) = (burst.stretch, burst.within)
    inside = by_the_calendar(diary, "bees", at => stretch.first <= at <= stretch.last)
    outside = by_the_calendar(
      diary,
      "bees",
      at => within.first <= at < stretch.first or stretch.last < at <= within.last,
    )

    expect burst.inside.fraction().is_near(inside, 1e-8)
    expect burst.outside.fraction().is_near(outside, 1e-8)
  }
}

// The sums are multiplied together, and centuries of one-word entries make them too large for an
// Int.
test "a monthly diary of a thousand years has its obsession" {
  days = List.filled_by(12_000, at => 31 * at)
  diary = diary_on(days, it => if 31 * 4000 <= it < 31 * 8000 { "Lisbon." } else { "Bees." })
  expect strokes(diary) == ["Lisbon {ends(days[4000..8000])}"]
}
