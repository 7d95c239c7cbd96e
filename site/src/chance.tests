// Words that are drawn at one rate throughout have no obsessions, so any that's found is chance.
// These tests count such coincidences, and how many planted bursts are still found among them.
import random
import ./diary { Diary, Passage }
import ./helpers { Season, babble, day, days_written, diary_of, diary_on }
import ./obsessions

// There are 20,000 words, and the nth comes up 1/n as often as the first.
const odds_up_to = running_odds(20_000)

fn running_odds(words: Int) -> List<F64> {
  var sums = List<F64>()
  for rank in 1..=words { sums.push((sums.last() else 0.0) + 1.0 / F64(rank)) }

  sums
}

fn drawn(edit rng: random.Rng, length: Int) -> Text {
  List
    .filled_by(length, _ => {
      odds = rng.float() * odds_up_to[odds_up_to.size - 1]
      "w{odds_up_to.partition_point(sum => sum <= odds)}"
    })
    .join(" ")
}

test "five daily diaries average under two obsessions, from a week to a year, at any length" {
  set_time_limit(5m)
  (entries, length) = (each(7, 14, 30, 100, 365), each(40, 100, 300, 1000))
  var rng = random.new(entries * length)
  found =
    List.filled_by(5, _ => obsessions.find(diary_of(entries, _ => drawn(edit rng, length))).size)
  expect found.sum() < 2 * found.size
}

test "ten entries running are a stroke, in a month of long entries and in a year of longer ones" {
  set_time_limit(5m)
  (entries, length, first) = each((30, 300, 10), (365, 1000, 60))
  var rng = random.new(entries)
  diary = diary_of(entries, number => {
    drawn(edit rng, length) + if first <= number < first + 10 { " Marta came." } else { "" }
  })

  expect obsessions.find(diary)
      .filter(it => it.word == "marta")
      .map(it => (it.beginning.date, it.end.date))
    == [(day(first), day(first + 9))]
}

// Each tenfold step between the two is as likely as any other.
fn somewhere(edit rng: random.Rng, range: (Int, Int)) -> Int {
  (low, high) = range
  (F64(low) * (F64(high) / F64(low)).pow(rng.float())).round().to_int_clamped(low, high)
}

// Half the diaries are daily, and half have entries of one length. Each has ten words that are
// planted in most of a dozen entries, if `is_planted`, and in a few strays elsewhere.
fn any_diary(edit rng: random.Rng, entries: Int, length: Int, is_planted: Bool = false) -> Diary {
  (longest_gap, spread) = ([1, 14][rng.below(2)], [1, 3][rng.below(2)])
  starts = List.filled_by(if is_planted { 10 } else { 0 }, _ => rng.below(entries - 12))
  var passages = List<Passage>(), number = 0
  for at in 0..entries {
    var text = drawn(edit rng, somewhere(edit rng, (max(length / spread, 1), length * spread)))
    for topic, start in starts {
      if rng.chance(if start <= at < start + 12 { 0.8 } else { 0.01 }) { text.add(" real{topic}") }
    }

    passages.push(Passage { date: day(number), text })
    number += somewhere(edit rng, (1, longest_gap))
  }

  Diary(passages)
}

test "a diary of any size and pace has under one obsession by chance, on average" {
  set_time_limit(5m)
  entries = each((2, 6), (6, 15), (15, 50), (50, 200))
  length = each((3, 30), (30, 300), (300, 3000))
  var rng = random.new(entries.0 * length.0)
  found = List.filled_by(16, _ => {
    (its_entries, its_length) = (somewhere(edit rng, entries), somewhere(edit rng, length))
    obsessions.find(any_diary(edit rng, its_entries, its_length)).size
  })

  expect found.sum() < found.size
}

test "19 clear bursts in 20 are found, among entries of any length" {
  set_time_limit(5m)
  length = each((3, 30), (30, 300), (300, 1000))
  var rng = random.new(length.0), real = 0
  for _ in 0..12 {
    (entries, its_length) = (somewhere(edit rng, (100, 300)), somewhere(edit rng, length))
    found = obsessions.find(any_diary(edit rng, entries, its_length, is_planted: true))
    real += Set.of(found.map(it => it.word).filter(word => word.starts_with("real"))).size
  }

  expect real >= 114
}

// Each diary has some two thousand words that could be picked by mistake.
test "a year of daily entries of random words has under one coincidence, on average" {
  set_time_limit(120s)
  days = days_written(7, Season { from: 365, to: 730, pace: 1 })
  coincidences = List.filled_by(12, seed => {
    var rng = random.new(seed)
    obsessions.find(diary_on(days, _ => babble(edit rng, 40))).size
  })

  expect coincidences.sum() < coincidences.size
}

type Habit = weekly | now_and_then | in_spurts | daily_for_a_season | weekly_for_a_season

fn Habit.gap(self, edit rng: random.Rng, at: Int) -> Int {
  match self {
    :weekly => 7
    :now_and_then => [1, 1, 2, 3, 5, 8, 14][rng.below(7)]
    :in_spurts => if rng.chance(0.08) { 5 + rng.below(60) } else { 1 }
    :daily_for_a_season => if 60 <= at < 180 { 1 } else { 7 }
    :weekly_for_a_season => if 100 <= at < 140 { 7 } else { 1 }
  }
}

// Each diary has ten planted words, each in most of a dozen entries and in a few strays elsewhere.
test "at any pace, 19 real bursts in 20 are found, with under one coincidence to a diary" {
  set_time_limit(120s)
  habit = each(Habit.all)
  var real = 0, coincidences = 0
  for seed in 0..8 {
    var rng = random.new(seed), days: List<Int> = [0]
    for at in 0..239 { days.push(days[at] + habit.gap(edit rng, at)) }

    spells = List.filled_by(10, at => (days[22 * at + 10], days[22 * at + 21]))
    found = obsessions.find(diary_on(days, number => {
      var text = babble(edit rng, 40)
      for at, (from, to) in spells {
        if rng.chance(if from <= number <= to { 0.8 } else { 0.01 }) { text.add(" real{at}") }
      }

      text
    }))

    coincidences += found.count(it => not it.word.starts_with("real"))
    for at, (from, to) in spells {
      if found.any(
        it => it.word == "real{at}" and it.beginning.date < day(to) and it.end.date > day(from)
      ) {
        real += 1
      }
    }
  }

  expect real >= 76 and coincidences < 8
}
