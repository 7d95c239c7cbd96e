// Writing more about other things doesn't turn routine words into obsessions.
import ./diary { Diary }
import ./helpers { day, diary_of }
import ./obsessions

const short = "Woke early and walked the dog."

const long = "{short} Later we drove along the coast road, bought bread, cheese and apples, sat beside an old stone harbour wall, watched three fishing boats unload their catch, then came slowly home through green lanes while evening light faded behind distant hills."

// It has the 400 days from 1 January 2020. `ending` is added to the entries of `season`.
fn written(short_days: (Str, Str), season: (Str, Str), ending: Str) -> Diary {
  diary_of(400, number => {
    date = "{day(number)}"
    usual = if short_days.0 <= date <= short_days.1 { short } else { long }
    if season.0 <= date <= season.1 { "{usual} {ending}" } else { usual }
  })
}

const no_days = ("", "")

fn strokes(diary: Diary) -> List<Text> {
  obsessions.find(diary).map(it => "{it.label} {it.beginning.date} {it.end.date}")
}

test "a stretch of short entries makes no obsession of her routine" {
  short_days = each(("2020-01-01", "2020-04-09"), ("2020-06-01", "2020-08-31"))
  expect strokes(written(short_days, no_days, "")) == []
}

test "a real obsession among short entries keeps its stroke" {
  diary = written(("2020-01-01", "2020-04-09"), ("2020-02-01", "2020-02-20"), "Bees.")
  expect strokes(diary) == ["Bees 2020-02-01 2020-02-20"]
}

test "a word that's in every entry has a stroke when it's suddenly used far more" {
  diary = written(no_days, ("2020-08-01", "2020-08-20"), "Dog, dog, dog, dog, dog.")
  expect strokes(diary) == ["dog 2020-08-01 2020-08-20"]
}

test "a month of short entries makes no flare" {
  diary = written(("2020-04-01", "2020-04-30"), ("2020-03-01", "2020-06-30"), "Marta.")
  expect obsessions.find(diary).all(found => found.flares.is_empty())
  expect strokes(diary) == ["Marta 2020-03-01 2020-06-30"]
}
