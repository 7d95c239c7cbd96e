// Words that are drawn at one rate throughout have no obsessions, so any that's found is chance.
import random
import ./diary { Diary }
import ./helpers { day, diary_of }
import ./obsessions

// There are 20,000 words, and the nth comes up 1/n as often as the first.
const odds_up_to = running_odds(20_000)

fn running_odds(words: Int) -> List<F64> {
  var sums = List<F64>()
  for rank in 1..=words { sums.push((sums.last() else 0.0) + 1.0 / F64(rank)) }

  sums
}

fn drawn(edit rng: random.Rng, length: Int) -> Text {
  List
    .filled_by(length, _ => {
      odds = rng.float() * odds_up_to[odds_up_to.size - 1]
      "w{odds_up_to.partition_point(sum => sum <= odds)}"
    })
    .join(" ")
}

test "five daily diaries average under two obsessions, from a week to a year, at any length" {
  set_time_limit(5m)
  (entries, length) = (each(7, 14, 30, 100, 365), each(40, 100, 300, 1000))
  var rng = random.new(entries * length)
  found =
    List.filled_by(5, _ => obsessions.find(diary_of(entries, _ => drawn(edit rng, length))).size)
  expect found.sum() < 2 * found.size
}

test "ten entries running are a stroke, in a month of long entries and in a year of longer ones" {
  set_time_limit(5m)
  (entries, length, first) = each((30, 300, 10), (365, 1000, 60))
  var rng = random.new(entries)
  diary = diary_of(entries, number => {
    drawn(edit rng, length) + if first <= number < first + 10 { " Marta came." } else { "" }
  })

  expect obsessions.find(diary)
      .filter(it => it.word == "marta")
      .map(it => (it.beginning.date, it.end.date))
    == [(day(first), day(first + 9))]
}
