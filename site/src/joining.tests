// The obsessions of diaries that have subjects.
import random
import ./diary { Diary }
import ./helpers {
  babble, bracketed, courtship, day, diary_of, hive, illness, lexicon_of, ordinary, visit, walks,
}
import ./nesting
import ./obsessions { Obsession }
import ./quotations
import ./wording

fn found(diary: Diary, lists: [Str]) -> List<Obsession> {
  obsessions.with_subjects(obsessions.find(diary), diary.with_names_joined(lexicon_of(lists)))
}

fn strokes(diary: Diary, lists: [Str]) -> List<Text> {
  found(diary, lists).map(it => "{wording.title(it)}, in {it.entries.size}").sorted()
}

test "three names of one man make one obsession" {
  diary = Diary(illness())
  expect strokes(diary, []) == [
    "Dad, 1 March 2020 to 28 March 2020, in 10",
    "Father, 2 March 2020 to 29 March 2020, in 10",
    "Papa, 3 March 2020 to 30 March 2020, in 10",
  ]
  [dad] = found(diary, ["Dad, Father, Papa"]) else panic("there's one")
  expect wording.title(dad) == "Dad, 1 March 2020 to 30 March 2020"
  expect wording.figures(dad)
    == "4 weeks, in 30 of 30 entries. It averaged 1 word in 7, and no other entry uses it."
  expect (bracketed(dad.beginning), bracketed(dad.end)) == ("[Dad].", "[Papa’s].")
  expect strokes(diary, ["Papa, Dad"]) == [
    "Father, 2 March 2020 to 29 March 2020, in 10",
    "Papa, 1 March 2020 to 30 March 2020, in 20",
  ]
}

test "a change of name is no obsession" {
  diary = Diary(courtship())
  expect ["Mr", "Hale"].all(label => found(diary, []).any(it => it.label == label))
  expect strokes(diary, ["Tom, Mr Hale"]) == []
}

test "a phrase is one use, and its words count as themselves elsewhere" {
  [city] = found(Diary(visit()), ["New York"]) else panic("there's one")
  expect wording.title(city) == "New York, 1 June 2020 to 20 June 2020"
  expect wording.figures(city)
    == "20 days, in 20 of 20 entries. It averaged 1 word in 10, and no other entry uses it."
  expect bracketed(city.peak) == "[New York]."
}

test "a subject in one entry has no obsession, and one of a dull word can have one" {
  diary = Diary(hive())
  expect strokes(diary, []) == []
  expect strokes(diary, ["bees, bee, hive, Bees", "August"])
    == ["August, 1 May 2020 to 20 May 2020, in 20"]
}

test "a word is neither quoted nor marked where a name has taken it" {
  diary = Diary(walks(number => match number {
    10..=29 => "New York. York, not new york. New York!"
    else => "New York."
  }))

  [york] = found(diary, ["New York"]) else panic("there's one")
  expect york.label == "York"
  expect [york.beginning, york.peak, york.end].all(it => bracketed(it) == "[York], not new york.")
  entry = diary.with_names_joined(lexicon_of(["New York"])).entries[10]
  expect bracketed(quotations.quote_whole(entry, "subject New York"))
    == "Woke early and walked the dog. [New York]. York, not [new york]. [New York]!"
}

test "a subject can have several strokes, and flare" {
  diary = Diary(walks(number => match number {
    20..=39 => "The hive, the hive."
    260..=269 => "Bees, hive! Bees, hive! Bees, hive! Bees, hive!"
    200..=299 if number % 2 == 0 => "The bees."
    else => ""
  }))

  bees = found(diary, ["bees, hive"])
  expect bees.map(it => (it.beginning.date, it.end.date))
    == [(day(20), day(39)), (day(200), day(298))]
  expect bees[1].flares.map(flare => (flare.from, flare.to)) == [(day(260), day(269))]
}

// Random words, with a season of Dad's names, and some faint seasons of other words.
fn drawn(seed: Int) -> Diary {
  var rng = random.new(seed)
  diary_of(200, number => {
    names = List.filled_by(3, _ => ["Dad", "Papa", "Father"][rng.below(3)]).join(" ")
    dad = if rng.chance(if 50 <= number < 80 { 0.7 } else { 0.05 }) { names } else { "" }
    topic = if rng.chance(0.3) { "Topic{number / 20}" } else { "" }
    said = "{babble(edit rng, 1 + rng.below(20))} {topic}. "
    "{said.repeat(1 + rng.below(2))}{dad}"
  })
}

test "a subject has just what one word would have in the place of its names" {
  diary = drawn(each(1..=6))
  renamed =
    diary_of(200, at => diary.entries[at].text.replace("Papa", "Dad").replace("Father", "Dad"))
  as_word = obsessions.find(renamed).filter(it => it.label == "Dad")
  as_subject = found(diary, ["Dad, Papa, Father"]).filter(it => it.label == "Dad")
  expect not as_word.is_empty()
  expect as_subject.map(it => (it.burst, it.flares, it.levels, it.peak.date))
    == as_word.map(it => (it.burst, it.flares, it.levels, it.peak.date))
}

test "a word that's in no name keeps exactly its obsessions" {
  diary = drawn(each(1..=6))
  others = obsessions.find(diary)
    .filter(it => not ["dad", "papa", "father", "w1", "w2", "w3"].has(it.word))
  expect not others.is_empty()
  expect found(diary, ["Dad, Papa, Father", "w1, w2 w3"])
      .filter(it => it.label != "Dad" and it.label != "w1")
    == others
}

test "writing each entry several times over changes none of a subject's strokes" {
  once = drawn(each(1..=6))
  more = diary_of(200, at => "{once.entries[at].text}\n\n".repeat(1 + at / 40))
  lists = ["Dad, Papa, Father Dad", "w1, w2 w1"]
  expect found(more, lists).map(it => (it.word, it.burst, it.flares))
    == found(once, lists).map(it => (it.word, it.burst, it.flares))
}

test "a subject that fills short entries has no stroke, if the long ones use it as often" {
  diary = diary_of(200, number => if number < 40 {
    Text("Rang Mr. Hale.")
  } else {
    "{"{ordinary} ".repeat(5)}Saw Tom."
  })

  expect not found(diary, ["Tom, Mr Hale"]).any(it => it.label == "Tom")
}

test "a subject nests in a word's obsession, and a word in a subject's" {
  diary = Diary(walks(number => match number {
    130..=139 => "Papa had a scan."
    160..=169 => "Dad at St. Mary’s."
    100..=199 => ["Dad.", "Papa."][number % 2]
    300..=309 => "Bees. Queen bee."
    250..=349 => "Bees."
    else => ""
  }))

  families = nesting.families(found(diary, ["Dad, Papa", "St Mary", "the queen, queen bee"]))
  expect families
      .map(it => "{it.host.label}: {it.guests.map(guest => guest.label).sorted().join(", ")}")
      .sorted()
    == ["Bees: the queen", "Dad: St Mary, scan"]
}
