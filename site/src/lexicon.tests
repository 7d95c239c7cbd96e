import ./helpers { lexicon_of }

// Writes each use of a subject as its label, and then the words that it took.
fn uses(lists: [Str], text: Str) -> List<Text> {
  lexicon_of(lists).terms(text).filter(term => term.name is not none).map(term => {
    sentence = text[term.sentence.start..term.sentence.end]
    "{term.key.trim_prefix("subject ")}: {sentence[term.place.start..term.place.end]}"
  })
}

test "the longest name is taken at each word, in whatever order the subjects were made" {
  lists = ["Tom", "Tom Hale", "Hale Farm"]
  (first, step) = (each(0..3), each(1, 2))
  made = List.filled_by(3, at => lists[(first + at * step) % 3])
  expect uses(made, "Tom saw Tom Hale’s farm, and then HALE-FARM.")
    == ["Tom: Tom", "Tom Hale: Tom Hale’s", "Hale Farm: HALE-FARM"]
}

test "a name crosses any spaces or punctuation, but not the end of a sentence" {
  expect uses(["New York"], "New,  “York”. All new. York next. New\nYork. Renew York, new Yorker.")
    == ["New York: New,  “York"]
  expect uses(["Tom, Mr Hale"], "Mr. Hale. Mr Tom.") == ["Tom: Mr. Hale", "Tom: Tom"]
}

test "a title or initials don't cut a name, or its sentence" {
  (name, sentence) = each(
    ("Mr. Hale", "I saw 'Mr. Hale' go."),
    ("Mr. Hale", "I saw *Mr. Hale* go."),
    ("Mr. Hale", "Then he came—Mr. Hale himself."),
    ("Dr. Rao", "Rang [[Dr. Rao]] again."),
    ("J. Smith", "All came (J. Smith too)."),
    ("É. Zola", "Read É. Zola."),
    ("U.S. Army", "The U.S. Army came."),
  )
  expect sentences.spans(sentence).size == 1
  expect uses([name], sentence) == ["{name}: {name}"]
}

test "a name goes on over a line that an editor wrapped, even in a short sentence" {
  text = "We walked the whole way along the river, and back. Then New\nYork."
  expect uses(["New York"], text) == ["New York: New\nYork"]
}

test "a longer name that falls short leaves its words to the others" {
  expect uses(["old man of the sea", "old", "the hill"], "Old man of the hill.")
    == ["old: Old", "the hill: the hill"]
  expect uses(["ha ha"], "Ha ha ha ha ha.") == ["ha ha: Ha ha", "ha ha: ha ha"]
}

test "the subjects cover their own keys and the words of their names, and nothing else" {
  lexicon = lexicon_of(["Tom, Mr Hale’s"])
  expect ["subject Tom", "tom", "mr", "hale"].all(word => lexicon.covers(word))
  expect not ["subject", "farm", "mr hale", ""].any(word => lexicon.covers(word))
}

type Word = tom | hale | farm
type Phrase = List<Word> where 1 <= it.size <= 3
type Sentence = List<(Word, Gap)> where it.size <= 12
type Sentences = List<Sentence> where it.size <= 4

table Gap | text: Str {
  space   | " "
  comma   | ", "
  dash    | "—"
  owner   | "’s "
}

fn spelled(phrase: [Word]) -> Text { phrase.map(word => Text(word.name)).join(" ") }

// This writer knows her sentences and her words, and tries every length of name at each one.
fn by_hand(sentence: [Word], names: [Text]) -> List<Text> {
  if sentence.is_empty() { return [] }
  for size in reverse 1..sentence.size + 1 {
    phrase = spelled(sentence[..size])
    if names.has(phrase) {
      return ["subject {phrase}"] + by_hand(sentence[size..], names)
    }
  }

  [Text(sentence[0].name)] + by_hand(sentence[1..], names)
}

test "a text has the terms that a plain reading finds" (phrases: List<Phrase>, written: Sentences) {
  names = Set.of(phrases.map(phrase => spelled(phrase))).into_list()
  text = written.map(it => it.map(((word, gap)) => "{word.name}{gap.text}").join("")).join(". ")
  expect lexicon_of(names.map(name => name[..])).terms(text).map(term => term.key)
    == written.flat_map(sentence => by_hand(sentence.map(it => it.0), names))
}

test "every word of a text is in just one term" (text: Text) {
  keys = words.keys(text)
  lexicon = lexicon_of([keys[..min(keys.size, 2)].join(" ") + " x"])
  expect lexicon.terms("{text} x").flat_map(term => term.name?.words else [term.key])
    == keys + ["x"]
}
