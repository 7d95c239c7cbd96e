import random
import time { Date }
import ./diary { Diary, Passage }
import ./draft { Draft }
import ./edits { Edit }
import ./lexicon { Lexicon }
import ./obsessions
import ./pasting { Paste }
import ./quotations { Quotation }
import ./subjects { Subjects }

// Day 0 is 1 January 2020.
pub fn day(number: Int) -> Date {
  Date { year: 2020, month: 1, day: 1 }.plus_days(number) else panic("no such day")
}

// Returns a diary with an entry for each of these days.
pub fn diary_on(days: [Int], text_on: fn(Int) -> Text) -> Diary {
  Diary(days.map(number => Passage { date: day(number), text: text_on(number) }))
}

// Returns a diary with an entry for each of the first `days` days.
pub fn diary_of(days: Int, text_on: fn(Int) -> Text) -> Diary {
  diary_on(List.filled_by(days, number => number), text_on)
}

// The days between one entry and the next.
pub type Pace = Int where 1 <= it <= 14

pub data Season { from: Int, to: Int, pace: Pace }

pub fn Season.has(self, number: Int) -> Bool { @from <= number < @to }

// Returns the days of three years on which she writes, at her usual pace but for one season.
pub fn days_written(usual: Pace, season: Season) -> List<Int> {
  List
    .filled_by(1092, number => number)
    .filter(number => number % (if season.has(number) { season.pace } else { usual }) == 0)
}

// Writes out each obsession's label and its first and last dates, sorted.
pub fn strokes(diary: Diary) -> List<Text> {
  obsessions.find(diary).map(it => "{it.label} {it.beginning.date} {it.end.date}").sorted()
}

// Each is a subject's names, with commas between. Its key is made from its first.
pub fn lexicon_of(lists: [Str]) -> Lexicon {
  var made = Subjects()
  for list in lists {
    names = list.split_text(", ").map(name => Text(name))
    subjects.put(edit made, subjects.key_for(names[0]), names) catch refusal {
      panic("{refusal.reason()}")
    }
  }

  Lexicon(made)
}

// This has ten words.
pub const ordinary = "Woke early, walked the dog and cooked a plain supper."

// Draws words as a language does, with a few that are common and thousands that are rare.
pub fn babble(edit rng: random.Rng, length: Int) -> Text {
  List.filled_by(length, _ => "w{(3000.0).pow(rng.float()).to_int_clamped()}").join(" ")
}

// Reads the points back from an SVG path.
pub fn points_of(path: Str) -> List<(F64, F64)> {
  path.split_in(ascii_set("MLQCZ ")).filter_map(pair => {
    (x, y) = pair.cut(',')
    some((try x.to_float(), try y?.to_float()))
  })
}

// Returns where a stroke's outline begins, is thickest and ends.
pub fn landmarks(outline: Str) -> (F64, F64, F64) {
  points = points_of(outline)
  upper = List.filled_by(points.size / 2, at => at)
  thickest = upper.max_by(at => points[points.size - 1 - at].1 - points[at].1) else panic("no ink")
  middle = (points[thickest].0 + points[points.size - 1 - thickest].0) / 2.0
  (points[0].0, middle, points[upper.size - 1].0)
}

// This has six words.
pub const walk = "Woke early and walked the dog."

// Returns the 400 days from 1 January 2020 to 3 February 2021. Each has the walk, and then whatever
// is added for its number.
pub fn walks(added_on: fn(Int) -> Str) -> List<Passage> {
  List.filled_by(400, number => {
    Passage { date: day(number), text: "{walk} {added_on(number)}".trim() }
  })
}

// He's in the entries from 1 to 30 March 2020.
pub fn illness() -> List<Passage> {
  walks(number => if 60 <= number < 90 { ["Dad.", "Father.", "Papa’s."][number % 3] } else { "" })
}

// He changes his name after 9 April 2020.
pub fn courtship() -> List<Passage> {
  walks(number => if number < 100 { "Mr. Hale." } else { "Tom." })
}

// She's there from 1 to 20 June 2020, and in York on 1 October.
pub fn visit() -> List<Passage> {
  walks(number => match number {
    152..=171 => "Nothing new. New York."
    274 => "Nothing new. York."
    else => "Nothing new."
  })
}

// The bees are on 1 July 2020, and August is from 1 to 20 May.
pub fn hive() -> List<Passage> {
  walks(number => match number {
    121..=140 => "August."
    182 => "Bee, bees, hive, bees."
    else => ""
  })
}

// Writes what's marked in square brackets.
pub fn bracketed(quotation: Quotation) -> Text {
  quotation.pieces.map(it => if it.is_marked { "[{it.text}]" } else { it.text }).join("")
}

// Writes each passage after its date, and then each leftover after its trouble.
pub fn written_out(paste: Paste) -> List<Text> {
  paste.passages.map(it => "{it.date} {it.text}")
    + paste.leftovers.map(it => "{it.trouble.name} {it.text}")
}

// Writes out what a text gives when it's pasted.
pub fn pieces_of(text: Str) -> List<Text> { written_out(pasting.read(text, :day_first)) }

// Returns the form's text once a file has been opened below what it had, or none if the file is
// left out.
pub fn with_file(typed: Str, name: Str, contents: Str) -> Text? {
  var form = Draft()
  form.rewrite(typed)
  if form.add_file(name, contents) { form.text } else { none }
}

// There is one for each kind of line that a paste can have.
pub table AnyLine | text: Str {
  blank           | ""
  prose           | "Rain again."
  wrapped         | "I was trying to remember, all through supper, whether we met on"
  heading         | "4 March 2019"
  inline          | "5 March 2019. Snow."
  doubled         | "2019-03-06: 2019-03-07"
  yearless        | "March 8"
  weekday         | "Monday"
  figures         | "3/5/2019 saw Marta"
  quote           | "> She wrote this."
  bracket         | ">"
  labeled         | "Lisbon, 9 March 2019"
  loose           | "Monday 4th"
  range           | "5–6 March 2019"
}

// Returns the saved entries once these edits have been made.
pub fn applied(take saved: Map<Text, Passage>, edits: Map<Text, Edit>) -> Map<Text, Passage> {
  for key, change in edits {
    if change.after is some(after) { saved[key] = after } else { _ = saved.swap_remove(key) }
  }

  saved
}

// Returns the saved entries once these passages have been added, which mustn't delete any.
pub fn with_pasted(saved: Map<Text, Passage>, passages: [Passage]) -> Map<Text, Passage> {
  added = edits.to_add(saved, passages)
  if added.any((_, change) => change.after is none) { panic("a paste deletes nothing") }
  applied(saved, added)
}
