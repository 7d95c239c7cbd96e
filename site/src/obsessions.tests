import random
import ./helpers { Season, babble, day, days_written, diary_of, diary_on, ordinary }

fn summary(diary: Diary) -> List<Text> {
  find(diary).map(it => "{it.label} {it.beginning.date} {it.peak.date} {it.end.date}")
}

fn text(quotation: Quotation) -> Text { quotation.pieces.map(it => it.text).join("") }

expect find(diary_of(each(0, 1, 2, 30), _ => ordinary)).is_empty()
expect find(diary_of(30, _ => "…")).is_empty()

test "an obsession has its dates, its figures and its three sentences" {
  diary = diary_of(30, number => match number {
    10 => "{ordinary} Met Marta. Liked Marta."
    11 | 13 => "{ordinary} Marta rang."
    12 => "Saw Marta. Marta, Marta!"
    14 => "{ordinary} Marta packed. Marta’s gone."
    else => Text(ordinary)
  })

  expect summary(diary) == ["Marta 2020-01-11 2020-01-13 2020-01-15"]
  [marta] = find(diary) else panic("there's one")
  by_hand = (2.0 / 14.0 + 1.0 / 12.0 + 3.0 / 4.0 + 1.0 / 12.0 + 2.0 / 14.0) / 5.0
  expect marta.burst.inside.fraction().is_near(by_hand, 1e-8)
  expect (marta.burst.outside.parts, marta.burst.outside.time) == (0, 2 * 25)
  expect (text(marta.beginning), text(marta.peak), text(marta.end))
    == ("Met Marta.", "Marta, Marta!", "Marta’s gone.")
}

test "a word that's repeated all through one entry is no obsession" {
  diary = diary_of(30, number => if number == 9 { "Tax! ".repeat(500) } else { Text(ordinary) })
  expect summary(diary) == []
}

test "a long obsession can flare, and peaks there and not at a stray short entry" {
  diary = diary_of(400, number => match number {
    110 => "Bees."
    165 => "{ordinary} {"Bees, bees! ".repeat(6)}"
    160..=169 => "{ordinary} {"Bees, bees! ".repeat(4)}"
    100..=199 if number % 2 == 0 => "{ordinary} The bees."
    else => Text(ordinary)
  })

  expect summary(diary) == ["bees {day(100)} {day(165)} {day(198)}"]
  expect find(diary)[0].flares.map(flare => (flare.from, flare.to)) == [(day(160), day(169))]
}

// Returns a diary of random words, and the same diary with a season of it rewritten.
fn with_season(seed: Int, rewrite: fn(Str) -> Text) -> (Diary, Diary) {
  var rng = random.new(seed)
  before = diary_of(300, _ => babble(edit rng, 40))
  after = diary_of(300, at => {
    usual = before.entries[at].text
    if 100 <= at < 130 { rewrite(usual) } else { usual }
  })

  (before, after)
}

// The added words change each word's usual share a little, so only the season itself is checked.
test "a season of far longer entries has no obsession" {
  seed = each(1..=12)
  var rng = random.new(-seed)
  (_, wordy) = with_season(seed, usual => "{usual} {babble(edit rng, 760)}")
  expect find(wordy).all(found => found.end.date < day(100) or found.beginning.date >= day(130))
}

test "a season of writing everything twenty times makes no obsession anywhere" {
  (before, after) = with_season(each(1..=12), usual => "{usual} ".repeat(20))
  expect summary(after) == summary(before)
}

type Word = bees | rain | tax
fn written(words: [Word]) -> Text { words.map(word => "{word.name} ").join("") }

type Times = Int where 1 <= it <= 9

test "repeating each entry any number of times changes no burst" (days: List<(List<Word>, Times)>) {
  once = diary_of(days.size + 20, at => "{ordinary} {written(days.get(at)?.0 else [])}")
  more = diary_of(once.entries.size, at => once.entries[at].text.repeat(days.get(at)?.1 else 1))
  expect find(more).map(it => (it.word, it.burst, it.flares))
    == find(once).map(it => (it.word, it.burst, it.flares))
}

type Start = Int where 200 <= it <= 1000
type Length = Int where 0 <= it <= 365
type Topics = Int where 1 <= it <= 12

// Her topics come round in turn, so in the season each is used seven times as often by the
// calendar.
test "a season of more entries about the usual things adds no obsession, and hides none" (
  start: Start,
  length: Length,
  topics: Topics,
) {
  days = days_written(7, Season { from: start, to: start + length, pace: 1 })
  busy = diary_on(days, number => {
    at = days.partition_point(other => other < number)
    "{ordinary} Topic{at % topics}. {if 70 <= number <= 112 { "Marta." } else { "" }}"
  })

  expect find(busy).map(it => (it.word, it.beginning.date, it.end.date))
    == [(Text("marta"), day(70), day(112))]
}
