import ./helpers { day, with_pasted }
import ./words

type Day = Int where 0 <= it <= 2

test "each day has just what was pasted for it, in order" (pastes: List<List<Day>>) {
  var saved = Map<Text, Passage>(), written = List<Passage>()
  for days in pastes {
    passages = List.filled_by(days.size, at => Passage {
      date: day(days[at]),
      text: "Line {written.size + at}.",
    })

    saved = with_pasted(saved, passages)
    expect to_add(saved, passages).is_empty()
    written.extend(passages)
  }

  for number in 0..=2 {
    own = written.filter(it => it.date == day(number)).map(it => it.text)
    expect (saved.get("{day(number)}")?.text else "") == own.join("\n\n")
  }
}

// An empty text stands for no entry.
fn undo(before: Str, after: Str, current: Str) -> Text {
  undone(Edit { before: entry(before), after: entry(after) }, entry(current))?.text else ""
}

fn entry(text: Str) -> Passage? {
  if text.is_empty() { none } else { Passage { date: day(0), text } }
}

test undo {
  "", "Rain.", "Rain."                => ""
  "", "Rain.", "Rain. Sun."           => "Rain. Sun."
  "Rain.", "Rain. Sun.", "Rain. Sun." => "Rain."
  "Rain.", "Rain. Sun.", ""           => ""
  "Rain.", "", ""                     => "Rain."
  "Rain.", "", "Snow."                => "Rain.\n\nSnow."
}

expect merged("Rain.", "Rain.") == "Rain."
expect merged("Rain.\n\nSun.", "Sun.") == "Rain.\n\nSun."
expect merged("Rain.", "Rain. Then sun.") == "Rain. Then sun."
expect merged("No rain.", "rain.") == "No rain.\n\nrain."

test "pasting a passage again changes nothing" (kept: Text, added: Text) {
  once = merged(kept, added)
  expect merged(once, added) == once
}

// Each paste is a list of passages, all for one day. Returns that day's entry.
fn after_pasting(pastes: [List<Text>]) -> Text {
  var saved = Map<Text, Passage>()
  for texts in pastes {
    saved = with_pasted(saved, texts.map(text => Passage { date: day(0), text }))
  }

  saved.get("{day(0)}")?.text else ""
}

test "a passage isn't lost in a later one that only begins with the same letters" {
  expect after_pasting([["Ann", "Anna rang"]]) == "Ann\n\nAnna rang"
  expect after_pasting([["Ran 5"], ["Ran 5.5 miles"]]) == "Ran 5\n\nRan 5.5 miles"
}

test "a day's second passage isn't repeated when it has grown" {
  expect after_pasting([["Morning.", "Evening."], ["Morning.", "Evening. Then bed."]])
    == "Morning.\n\nEvening. Then bed."
}

test "an older copy of a day adds nothing" {
  expect after_pasting([["Rain. Then sun."], ["Rain."]]) == "Rain. Then sun."
}

table Scribble | text: Str {
  letter       | "a"
  digit        | "5"
  stop         | "."
  apostrophe   | "'"
  space        | " "
  line         | "\n"
}

test "no word of a day is lost, and pasting it all again changes nothing" (
  notes: List<List<Scribble>>,
) {
  texts = notes.map(note => Text("a{note.map(it => it.text).join("")}".trim()))
  entry = after_pasting([texts])
  expect texts.all(text => words.keys(text).all(word => words.keys(entry).has(word)))
  expect after_pasting([texts, texts]) == entry
}

table Pause | text: Str {
  word      | " "
  sentence  | ". "
  line      | "\n"
  paragraph | "\n\n"
  passage   | "|"
}

// Returns the passages of a day, as they stood when it had reached some length.
fn written_so_far(pauses: [Pause], length: Int) -> List<Text> {
  text = "ink" + List.filled_by(length, at => "{pauses[at].text}ink{at}").join("")
  text.split('|').list().map(passage => Text(passage))
}

test "copies of a day that's being written leave just the fullest, in whatever order they come" (
  pauses: List<Pause>,
  moments: List<u8>,
) {
  lengths = moments.map(moment => Int(moment) % (pauses.size + 1))
  fullest = written_so_far(pauses, lengths.max() else return)
  expect after_pasting(lengths.map(it => written_so_far(pauses, it))) == fullest.join("\n\n")
}

test "a long passage that has grown takes its beginning's place, with nothing more" {
  grown = "Evening." + " Rain.".repeat(500)
  expect after_pasting([["Morning.\n\nEvening."], [grown]]) == "Morning.\n\n{grown}"
}

test "pasting a long day again changes nothing" {
  long = List.filled(5000, "Rain.").join(" ")
  expect after_pasting([[long], [long]]) == long
}

expect merged("Morning.\n\n\nEvening.", "Evening. Bed.") == "Morning.\n\n\nEvening. Bed."
