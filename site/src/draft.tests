import ./diary { Diary }
import ./helpers { day, strokes, walks, written_out }

const note = "[[2019-03-03]] | [[2019-03-05]]\n\nMet Marta."

// Rewrites a text's links in one notation or the other.
fn notated(text: Str, is_markdown: Bool) -> Text {
  if is_markdown { text.replace("[[", "[").replace("]]", "](note.md)") } else { text }
}

fn with_note(text: Str) -> Draft {
  var draft = Draft()
  expect draft.add_file("2019-03-04.md", text)
  draft
}

test "a date beside a note's link is still a heading" {
  (line, entry) = each(
    ("5 March 2019: see [[2019-03-01]]", "see [[2019-03-01]]"),
    ("2019-03-05 - [[2019-03-06]]", "[[2019-03-06]]"),
    ("[[2019-03-01]], 5 March 2019", "[[2019-03-01]]"),
    ("[[Lisbon]], 5 March 2019", "[[Lisbon]]"),
    ("[2019-03-05] [[Marta]]", "[[Marta]]"),
  )
  expect written_out(with_note("Sun.\n\n{line}").read(:day_first))
    == ["2019-03-04 Sun.", "2019-03-05 {entry}"]
}

test "notes that begin with Markdown links to their neighbors are each their own day's entry" {
  var draft = Draft(), notes = walks(number => if 60 <= number < 80 { "Marta." } else { "" })
  for number, edit written in notes {
    (before, after) = (day(number - 1), day(number + 1))
    written.text = "[{before}]({before}.md) | [{after}]({after}.md)\n\n{written.text}"
    expect draft.add_file("{written.date}.md", written.text)
  }

  paste = draft.read(:day_first)
  expect paste == Paste { passages: notes }
  expect strokes(Diary(paste.passages)) == ["Marta 2020-03-01 2020-03-20"]
}

test "a date in square brackets is still a note's heading, if it links to nothing" {
  (text, entry) = each(
    ("[4 March 2019]\nMarta came.", "Marta came."),
    ("[4 March 2019] (at home)", "(at home)"),
    ("[4 March 2019]\n(Marta came.)", "(Marta came.)"),
  )
  var draft = Draft()
  expect draft.add_file("2019-03-05.md", text)
  expect written_out(draft.read(:day_first)) == ["2019-03-04 {entry}"]
}

test "what's pasted above or below a note is read as a paste, even with the same links" {
  var draft = with_note(note)
  draft.rewrite("[[2019-03-03]]\u{2028}Snow.\n{draft.text}")
  draft.rewrite("{draft.text}\n[[2019-03-05]]\nRain.")
  expect written_out(draft.read(:day_first))
    == ["2019-03-03 Snow.", "2019-03-04 {note}", "2019-03-05 Rain."]
}

test "a note's links are still links when she edits them" {
  (part, mended) = each(
    ("[[2019-03-03]] | [[2019-03-05]]", "[[2019-03-02]]"),
    (" | ", "\n\n"),
    ("\n\nMet", " Met"),
    ("Marta", "Ann"),
  )
  is_markdown = each(false, true)
  var draft = with_note(notated(note, is_markdown))
  draft.rewrite(draft.text.replace(notated(part, is_markdown), notated(mended, is_markdown)))
  expect written_out(draft.read(:day_first))
    == ["2019-03-04 {notated(note.replace(part, mended), is_markdown)}"]
}

test "a note's links are forgotten once the form is emptied" {
  var draft = with_note(note)
  draft.rewrite("")
  draft.rewrite("\n[[2019-03-03]] Snow.")
  expect written_out(draft.read(:day_first)) == ["2019-03-03 Snow."]
}

type Step = open(Text) | append(Text) | replace_all(Text) | add

test "each line has its origin, whatever is opened or typed" (steps: List<Step>) {
  var draft = Draft()
  for step in steps {
    match step {
      :open(text) => _ = draft.add_file("2019-03-04.md", text)
      :append(text) => draft.rewrite(draft.text + text)
      :replace_all(text) => draft.rewrite(text)
      :add => draft.hand_back(draft.read(:day_first).leftovers)
    }

    expect draft.origins.size == line_breaks.plain(draft.text).count("\n") + 1
  }
}

test "a file's lines are counted after a draft that ends with an old Mac's line break" {
  var draft = Draft()
  draft.rewrite("2019-03-01 Snow.\r")
  expect draft.add_file("2019-03-04.md", note)
  expect written_out(draft.read(:day_first)) == ["2019-03-01 Snow.", "2019-03-04 {note}"]
}

// Returns the form as it is once the text has been added.
fn after_adding(text: Str) -> Draft {
  var draft = Draft()
  draft.rewrite(text)
  draft.hand_back(draft.read(:day_first).leftovers)
  draft
}

const two_faults = "5 Marhc 2019\nTuesday\nRain.\n\n11 March 2019\nFog.\n\nTuesday\nMarta came."

test "only the Tuesday that was handed back is held, whatever else changes at once" {
  (text, dated, left) = each(
    ("5 March 2019\nTuesday\nRain.\n\nTuesday\nAnn came.", "Tuesday\nRain.", "Tuesday\nAnn came."),
    ("5 March 2019\nRain.\nTuesday \nMarta came.", "Rain.", "Tuesday \nMarta came."),
  )
  var draft = after_adding(two_faults)
  draft.rewrite(text)
  expect written_out(draft.read(:day_first)) == ["2019-03-05 {dated}", "no_year {left}"]
}

test "of two like lines, the one that's left may be the heading, so it's held" {
  var draft = after_adding(two_faults)
  draft.rewrite(draft.text.replace("Marhc", "March"))
  draft.rewrite("5 March 2019\nTuesday\nMarta came.")
  expect written_out(draft.read(:day_first)) == ["no_year Tuesday\nMarta came."]
}

test "a piece is still held if she empties the form, and pastes or types it back" {
  var draft = after_adding(two_faults)
  (whole, step) = (draft.text.replace("Marhc", "March"), each(1, 100))
  while not draft.text.is_empty() {
    draft.rewrite(Text(draft.text.first_bytes(max(draft.text.size - step, 0))))
  }

  for typed in 0..whole.size by step { draft.rewrite(whole.first_bytes(typed + step)) }

  expect written_out(draft.read(:day_first))
    == ["2019-03-05 Tuesday\nRain.", "no_year Tuesday\nMarta came."]
}

test "a day that's pasted afresh has its own weekday, though a piece began the same way" {
  var draft = after_adding(two_faults)
  draft.rewrite("")
  draft.rewrite("12 March 2019\nTuesday\nMarta came.")
  expect written_out(draft.read(:day_first)) == ["2019-03-12 Tuesday\nMarta came."]
}

test "deleting a piece's own heading joins it to the one above" {
  var draft = after_adding(two_faults)
  draft.rewrite(draft.text.replace("Marhc", "March").replace("Tuesday\nMarta", "Marta"))
  expect written_out(draft.read(:day_first)) == ["2019-03-05 Tuesday\nRain.\n\nMarta came."]
}

test "writing that had no heading takes one that's put above it, but doesn't join another day" {
  var draft = after_adding("Notes.\n\n4 March 2019\nRain.")
  draft.rewrite("1 March 2019\nSnow.\n\nNotes.")
  expect written_out(draft.read(:day_first)) == ["2019-03-01 Snow.", "no_date Notes."]
  draft.rewrite("1 March 2019\nSnow.\n\n2 March 2019\n\nNotes.")
  expect written_out(draft.read(:day_first)) == ["2019-03-01 Snow.", "2019-03-02 Notes."]
}

test "a date that was handed back can still be read in the other order" {
  draft = after_adding("13/1/2019\nRain.\n1/14/2019\nSnow.")
  expect written_out(draft.read(:day_first)) == ["no_such_day 1/14/2019\nSnow."]
  expect written_out(draft.read(:month_first)) == ["2019-01-14 Snow."]
}
