import ./helpers { bracketed, courtship, day, hive, lexicon_of, visit, walks }
import ./obsessions

fn read_all(diary: Diary, label: Str) -> List<Text> {
  key = "subject {label}"
  citations(diary, key).map(it => it.quote(diary, key)).map(it => "{it.date} {bracketed(it)}")
}

test "a subject with no stroke can be followed through the whole diary" {
  diary = Diary(courtship()).with_names_joined(lexicon_of(["Tom, Mr Hale", "Nobody"]))
  expect totals(diary, "subject Tom")
    == Totals { uses: 400, entries: 400, first: day(0), last: day(399) }
  expect read_all(diary, "Tom")
    == List.filled_by(400, at => "{day(at)} {if at < 100 { "[Mr. Hale]." } else { "[Tom]." }}")
  expect totals(diary, "subject Nobody") == Totals {} and read_all(diary, "Nobody") == []
}

test "a phrase's words aren't uses of it by themselves" {
  diary = Diary(visit()).with_names_joined(lexicon_of(["New York"]))
  expect totals(diary, "subject New York")
    == Totals { uses: 20, entries: 20, first: day(152), last: day(171) }
  expect diary.entries.sum(entry => entry.length) == 3241
}

test "subjects that share a sentence each show all of it, with their own marks" {
  sentence = "Tom saw Tom Hale’s farm, and then HALE-FARM."
  diary = Diary(walks(number => if number == 182 { sentence } else { "" }))
    .with_names_joined(lexicon_of(["Tom", "Tom Hale", "Hale Farm"]))
  expect ["Tom", "Tom Hale", "Hale Farm"].flat_map(label => read_all(diary, label)) == [
    "2020-07-01 [Tom] saw Tom Hale’s farm, and then HALE-FARM.",
    "2020-07-01 Tom saw [Tom Hale’s] farm, and then HALE-FARM.",
    "2020-07-01 Tom saw Tom Hale’s farm, and then [HALE-FARM].",
  ]
  expect ["Tom", "Tom Hale", "Hale Farm"].all(label => totals(diary, "subject {label}").uses == 1)
  expect obsessions.find(diary).is_empty()
}

test "a sentence is shown once, however many uses it has" {
  diary = Diary(hive()).with_names_joined(lexicon_of(["bees, bee, hive, Bees"]))
  expect totals(diary, "subject bees")
    == Totals { uses: 4, entries: 1, first: day(182), last: day(182) }
  expect read_all(diary, "bees") == ["2020-07-01 [Bee], [bees], [hive], [bees]."]
}

test "a sentence that's written twice is shown twice, and a wrapped name keeps its line break" {
  text = "We walked the whole way along the river, and back. Then New\nYork. New York! New York!"
  diary = Diary(walks(number => if number == 0 { text } else { "" }))
    .with_names_joined(lexicon_of(["New York"]))
  expect read_all(diary, "New York")
    == ["2020-01-01 Then [New\nYork].", "2020-01-01 [New York]!", "2020-01-01 [New York]!"]
}
