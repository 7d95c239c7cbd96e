// Writing more about other things doesn't turn routine words into obsessions.
import random
import ./diary { Diary }
import ./helpers { babble, day, diary_of, strokes }
import ./obsessions

const short = "Woke early and walked the dog."

const long = "{short} Later we drove along the coast road, bought bread, cheese and apples, sat beside an old stone harbour wall, watched three fishing boats unload their catch, then came slowly home through green lanes while evening light faded behind distant hills."

// It has the 400 days from 1 January 2020. `ending` is added to the entries of `season`.
fn written(short_days: (Str, Str), season: (Str, Str), ending: Str) -> Diary {
  diary_of(400, number => {
    date = "{day(number)}"
    usual = if short_days.0 <= date <= short_days.1 { short } else { long }
    if season.0 <= date <= season.1 { "{usual} {ending}" } else { usual }
  })
}

const no_days = ("", "")

test "a stretch of short entries makes no obsession of her routine" {
  short_days = each(("2020-01-01", "2020-04-09"), ("2020-06-01", "2020-08-31"))
  expect strokes(written(short_days, no_days, "")) == []
}

test "a real obsession among short entries keeps its stroke" {
  diary = written(("2020-01-01", "2020-04-09"), ("2020-02-01", "2020-02-20"), "Bees.")
  expect strokes(diary) == ["Bees 2020-02-01 2020-02-20"]
}

test "a word that's in every entry has a stroke when it's suddenly used far more" {
  diary = written(no_days, ("2020-08-01", "2020-08-20"), "Dog, dog, dog, dog, dog.")
  expect strokes(diary) == ["dog 2020-08-01 2020-08-20"]
}

test "a month of short entries makes no flare" {
  diary = written(("2020-04-01", "2020-04-30"), ("2020-03-01", "2020-06-30"), "Marta.")
  expect obsessions.find(diary).all(found => found.flares.is_empty())
  expect strokes(diary) == ["Marta 2020-03-01 2020-06-30"]
}

const routine_chances = [0.8, 0.6, 0.5, 0.5, 0.3, 0.25, 0.15, 0.1]

test "after a line a day and then a page a day, her routine has no strokes and the bees have one" {
  set_time_limit(10m)
  var routine_strokes = 0, with_bees = 0
  for seed in 0..10 {
    var rng = random.new(seed)
    found = obsessions.find(diary_of(1826, number => {
      var text = babble(edit rng, if number < 365 { 3 + rng.below(5) } else { 150 + rng.below(95) })
      for at, chance in routine_chances {
        if rng.chance(chance) { text.add(" routine{at}") }
      }

      if rng.chance(if 150 <= number < 210 { 0.7 } else { 0.02 }) { text.add(" Bees") }
      text
    }))

    routine_strokes += found.count(it => it.word.starts_with("routine"))
    seasons = found.filter(it => it.word == "bees").map(it => it.burst.stretch)
    if seasons.any(it => 120 <= it.first < 165 and 195 <= it.last < 240) { with_bees += 1 }
  }

  expect routine_strokes < 10
  expect with_bees >= 9
}

type Start = Int where 0 <= it <= 140
type Length = Int where 0 <= it <= 60
type Wordiness = Int where 0 <= it <= 500

// The other words are few, so a long entry repeats them far more than a real one would.
fn padded(text: Str, words: Int) -> Text {
  "{text} {List.filled_by(words, at => "pad{at % 20}").join(" ")}"
}

fn strokes_and_flares(diary: Diary) -> List<Text> {
  obsessions.find(diary).filter(it => not it.word.starts_with("pad")).flat_map(found => {
    [found.burst].map(it => "{found.word} {it.stretch.first}..={it.stretch.last}")
      + found.flares.map(it => "{found.word} flared {it.from} {it.to}")
  })
}

test "however long a season's entries and the rest are, her routine has no stroke or flare" (
  start: Start,
  length: Length,
  inside: Wordiness,
  outside: Wordiness,
) {
  set_time_limit(120s)
  diary = diary_of(200, number => {
    routine = "Tea, tea and toast. {if number % 3 == 0 { "Tom rang." } else { "" }}"
    padded(routine, if start <= number < start + length { inside } else { outside })
  })

  expect strokes_and_flares(diary) == []
}

type Onset = Int where 0 <= it <= 45
type Uses = Int where 8 <= it <= 30

test "a routine word that's used far more among short entries has a stroke for just those days" (
  start: Onset,
  uses: Uses,
  later: Wordiness,
) {
  set_time_limit(120s)
  diary = diary_of(240, number => {
    dogs = "Dog. ".repeat(if start <= number < start + 15 { uses } else { 1 })
    padded("{dogs}Tea and toast.", if number < 60 { 5 } else { 30 + later })
  })

  expect strokes_and_flares(diary) == ["dog {start}..={start + 14}"]
}
