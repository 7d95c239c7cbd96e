import ./helpers { lexicon_of }

fn in_march(day: Int, text: Str) -> Passage {
  Passage { date: Date.of(2020, 3, day) else panic("no such day"), text }
}

test "entries are put in order, and a date has only one" {
  diary = Diary([in_march(9, "Late."), in_march(2, "Morning."), in_march(2, "Evening.")])
  expect diary.entries.map(entry => "{entry.date} {entry.text}")
    == ["2020-03-02 Morning.\n\nEvening.", "2020-03-09 Late."]
}

test "a trail has the word's share of every entry" {
  diary = Diary([in_march(1, "Bees, more bees!"), in_march(2, "No news."), in_march(3, "…")])
  expect diary.trail("bees").map(share => (share.uses, share.words)) == [(2, 3), (0, 2), (0, 0)]
}

fn tallies(text: Str) -> List<Int> {
  ["bees", "rain", "tax"].map(word => Diary([in_march(1, text)]).entries[0].share(word).tally())
}

test tallies {
  "Bees, bees and rain."               => [200, 100, 0]
  "Bees, bees, rain. Bees, bees, rain" => [200, 50, 0]
  "Bees, bees, bees."                  => [100, 0, 0]
  "…"                                  => [0, 0, 0]
}

type Day = Int where 1 <= it <= 4

test "an entry has the passages of its own date, and no others" (days: List<Day>) {
  passages = List.filled_by(days.size, at => in_march(days[at], "Passage {at}."))
  entries = Diary(passages).entries
  expect entries.size == Set.of(days).size
  for entry in entries {
    own = passages.filter(passage => passage.date == entry.date)
    expect entry.text == own.map(passage => passage.text).join("\n\n")
  }
}

table Written | text: Str {
  small       | "marta"
  name        | "Marta"
  shouted     | "MARTA"
  possessive  | "Marta’s"
  hyphenated  | "mar\u{ad}ta"
  accented    | "E\u{301}mile"
  other       | "Rain"
}

test "an entry knows each word's spelling with the fewest capitals" (written: List<Written>) {
  text = written.map(it => it.text).join(" ")
  entry = Diary([in_march(1, text)]).entries[0]
  for word, _ in entry.counts.uses {
    all = words.places(text, word).map(place => Text(words.spelling(text[place.start..place.end])))
    expect entry.spelling(word) == all.max()
  }
}

fn with_subjects(text: Str) -> Entry {
  Diary([in_march(1, text)]).with_names_joined(lexicon_of(["Dad, Papa", "New York"])).entries[0]
}

test "a joined entry counts each word once, and is as long as it was" {
  entry = with_subjects("New York, new dad! Papa’s York.")
  expect entry.counts.uses.map((key, uses) => "{key} {uses}")
    == ["subject New York 1", "new 1", "subject Dad 2", "york 1"]
  expect entry.length == 6 and entry.share("subject Dad").words == 6
}

fn subject_tallies(text: Str) -> List<Int> {
  ["subject Dad", "subject New York"].map(key => with_subjects(text).share(key).tally())
}

test subject_tallies {
  "Dad, Papa and rain."      => [200, 0]
  "Rain, Dad. Rain, Papa."   => [100, 0]
  "Dad, Papa, Papa."         => [100, 0]
  "New York."                => [0, 100]
  "New York, New York, Dad." => [50, 200]
}

test "a word isn't spelled as a name that took it has it" {
  expect with_subjects("York, and then new york.").spelling("york") == "York"
}
