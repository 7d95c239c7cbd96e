// A made-up diarist writes days in the ways that README.md allows. She knows which day each piece
// of writing belongs to, so she can say just what a paste should give, without reading it.
import time { Date }
import ./copies
import ./dates { Order }
import ./diary { Diary, Passage }
import ./draft { Draft }
import ./helpers { with_file }
import ./pasting { Paste }

type Spelling = iso | figures | day_then_month | month_then_day

fn spell(date: Date, spelling: Spelling, order: Order) -> Text {
  (month, year) = (time.month_names[date.month - 1], date.year.zero_pad(4))
  match spelling {
    :iso => "{date}"
    :figures if order == :day_first => "{date.day}/{date.month}/{year}"
    :figures => "{date.month}/{date.day}/{year}"
    :day_then_month => "{date.day} {month} {year}"
    :month_then_day => "{month} {date.day}, {year}"
  }
}

type Shorthand = ordinal | reversed | figures | named_month | day_and_month

fn weekday_and_day(date: Date, shorthand: Shorthand) -> Text {
  weekday = ["Monday", "Tues", "WED", "Thur.", "friday", "Saturday,", "Sun"][date.weekday() - 1]
  match shorthand {
    :ordinal => "{weekday} the {date.day}th"
    :reversed => "{date.day} {weekday}"
    :figures => "{weekday} {date.day}/{date.month}"
    :named_month => "{weekday} – {time.month_names[date.month - 1]} {date.day}"
    :day_and_month => "{weekday} {date.day} {time.month_names[date.month - 1]}"
  }
}

table Link | text: Str {
  hyphen   | "-"
  en_dash  | "–"
  spaced   | " — "
  word     | " to "
}

type RangeForm = in_full | one_month | no_year

// The range runs from the first of the month.
fn range_to(last: Date, form: RangeForm, link: Link, spelling: Spelling, order: Order) -> Text {
  (first, month) = (Date { ..last, day: 1 }, time.month_names[last.month - 1])
  days = "1{link.text}{last.day}"
  short = if spelling == :month_then_day { "{month} {days}" } else { "{days} {month}" }
  match form {
    :in_full => "{spell(first, spelling, order)}{link.text}{spell(last, spelling, order)}"
    :one_month => "{short} {last.year.zero_pad(4)}"
    :no_year => short
  }
}

table Decoration | before: Str | after: Str {
  plain          | ""          | ""
  title          | "## "       | ""
  bold           | "**"        | "**"
  colon          | "  "        | ":"
}

fn Decoration.line(self, heading: Str) -> Text { "{@before}{heading}{@after}\n" }

table Label | text: Str {
  place     | "Lisbon"
  count     | "Day 12"
  illness   | "Covid-19"
  evening   | "Tuesday evening"
  weather   | "Sea, sun"
  longest   | "Écija-on-Genil (Spain) – day 3"
}

table SetOff | before: Str     | after: Str {
  comma      | ", "            | ""
  hyphen     | " - "           | ""
  en_dash    | "\u{a0}–\u{a0}" | ""
  em_dash    | "—"             | ""
  round      | " ("            | ")"
  square     | " ["            | "]"
}

table Writing | text: Str {
  capital     | "Rain again."
  small       | "saw Marta"
  unfinished  | "Rain\nWalked all the way to the harbour and back again with Marta and the dog"
  memory      | "Sun.\n\nWe met on 1 May 2015.\n1 May 2015 was a Friday."
  deadline    | "Work.\n\nDeadline: 12 April 2019\nDentist, 13 April 2019"
}

type Head =
  | alone
  | bracketed
  | labeled(Label, SetOff)
  | beside_writing
  | weekday(Shorthand)
  | range(RangeForm, Link)

data Day { date: Date, spelling: Spelling, decoration: Decoration, head: Head, writing: Writing }

type Notebook {
  order: Order,
  text: Text = "",
  dated: List<Passage> = [],
  undated: List<Text> = [],
  latest: Head? = none,
}

fn Notebook.write(edit self, day: Day) {
  date = spell(day.date, day.spelling, @order)
  var entry = Text(day.writing.text)
  heading = match day.head {
    :alone => day.decoration.line(date)
    :bracketed => "\n" + day.decoration.line("({date})")
    :labeled(label, set_off) => {
      entry = "{label.text}\n{entry}"
      "\n" + day.decoration.line("{label.text}{set_off.before}{date}{set_off.after}")
    }
    :weekday(shorthand) => day.decoration.line(weekday_and_day(day.date, shorthand))
    :range(form, link) => day.decoration.line(range_to(day.date, form, link, day.spelling, @order))
    // She only needs a colon when she changes to this style.
    :beside_writing => if @latest is none | some(:beside_writing) { "{date} " } else { "{date}: " }
  }

  section = "{heading}{day.writing.text}\n"
  @text.add(section)
  @latest = day.head

  // Beside a Sunday's date, "Sun." is its weekday, and the writing begins below.
  if day.head == :beside_writing and day.date.weekday() == 7 and entry.starts_with("Sun.\n") {
    @latest = :alone
  }

  if day.head is :weekday(_) | :range(_, _) {
    @undated.push(section.trim())
  } else {
    @dated.push(Passage { date: day.date, text: entry })
  }
}

test "each day's writing is kept whole, and never under another day" (
  days: List<Day>,
  order: Order,
) {
  var notebook = Notebook { order }
  for day in days { notebook.write(day) }

  paste = pasting.read(notebook.text, order)
  expect paste.passages == notebook.dated
  expect paste.leftovers.map(leftover => leftover.text) == notebook.undated
}

test "a copy of her diary reads back as the same entries" (days: List<Day>, order: Order) {
  var notebook = Notebook { order }
  for day in days { notebook.write(day) }

  entries = Diary(notebook.dated).entries.map(it => Passage { date: it.date, text: it.text })
  expect pasting.read(copies.write(entries), order) == Paste { passages: entries }
}

// In each of these, % stands for a weekday's name, $ for its first three letters, and # for a time.
table Stamp | before: Str | text: Str {
  weekday   | ", "        | "%"
  short     | " "         | "$"
  stopped   | ". "        | "$."
  bracketed | " "         | "($)"
  dashed    | " – "       | "%"
  starred   | " "         | "% **#**"
  time      | ", "        | "#"
  at_time   | " "         | "at #"
  both      | " "         | "$ #"
  reversed  | " | "       | "#, %"
}

table Hour | text: Str {
  evening  | "9pm"
  spaced   | "12 AM"
  dotted   | "9.15 p.m."
  clock    | "21:14"
  seconds  | "00:14:05"
  noon     | "noon"
}

data Stamped { day: Day, stamp: Stamp, hour: Hour, is_lowercase: Bool }

// It's what follows the date, and stays in the entry.
fn Stamped.kept(self) -> Text {
  names = ["Monday", "Tuesday", "Wednesday", "Thursday", "Friday", "Saturday", "Sunday"]
  name = names[@day.date.weekday() - 1]
  text = @stamp.text.replace("%", name).replace("$", name[..3]).replace("#", @hour.text)
  if @is_lowercase { text.lower_ascii() } else { text }
}

fn Stamped.heading(self, order: Order) -> Text {
  "{spell(@day.date, @day.spelling, order)}{@stamp.before}{@kept()}"
}

type Below = writing(Writing) | sentence(Date) | repeat(Shorthand) | heading(Day) | blank

test "the lines below a date are read the same with a weekday or a time after it" (
  top: Stamped,
  lines: List<Below>,
  order: Order,
) {
  var notebook = Notebook { order }
  for line in lines {
    match line {
      :writing(writing) => notebook.text.add("{writing.text}\n")
      :sentence(date) => notebook.text.add("{spell(date, :day_then_month, order)} haunts me.\n")
      :repeat(shorthand) => notebook.text.add("{weekday_and_day(top.day.date, shorthand)}\n")
      :heading(day) => notebook.write(day)
      :blank => notebook.text.add("\n")
    }
  }

  // Under the bare date, an entry with nothing in it is left out.
  var due = pasting.read("{top.day.date}\n{notebook.text}", order)
  paste = pasting.read("{top.heading(order)}\n{notebook.text}", order)
  first = paste.passages[0]
  expect first.date == top.day.date and first.text.starts_with(top.kept())
  rest = first.text[top.kept().size..].trim()
  if not rest.is_empty() {
    expect due.passages.remove(0) == Passage { ..first, text: rest }
  }

  expect due == Paste { ..paste, passages: paste.passages[1..] }
}

test "each day that has a weekday or a time after its date is its own entry" (
  files: List<(Stamped, List<Stamped>)>,
  order: Order,
) {
  var texts = List<(Text, Text)>(), passages = List<Passage>()
  for (first, rest) in files {
    days = [first] + rest
    texts.push(
      ("diary.txt", days.map(it => "{it.heading(order)}\n{it.day.writing.text}").join("\n"))
    )
    for it in days {
      passages.push(Passage { date: it.day.date, text: "{it.kept()}\n{it.day.writing.text}" })
    }
  }

  expect opened(texts, order) == Paste { passages }
}

table LineBreak | text: Str {
  windows       | "\r\n"
  old_mac       | "\r"
  vertical_tab  | "\u{b}"
  next_line     | "\u{85}"
  line          | "\u{2028}"
  paragraph     | "\u{2029}"
}

test "her diary is the same whichever line breaks it has, pasted or in a file" (
  days: List<Day>,
  order: Order,
  line_break: LineBreak,
) {
  var notebook = Notebook { order }
  for day in days { notebook.write(day) }

  (usual, other) = (notebook.text, notebook.text.replace("\n", line_break.text))
  expect pasting.read(other, order) == pasting.read(usual, order)
  expect with_file("2000-01-01 Rain.", "diary.txt", other)
    == with_file("2000-01-01 Rain.", "diary.txt", usual)
}

table Unseen    | mark: Str  | space: Str {
  byte_order    | "\u{feff}" | "\u{202f}"
  left_to_right | "\u{200e}" | "\u{2009}"
  zero_width    | "\u{200b}" | "\u{3000}"
  embedding     | "\u{202a}" | "\u{c}"
}

// There's a mark at the start of each line, and wherever a space or punctuation ends.
fn Unseen.added_to(self, text: Str) -> Text {
  var marked = "{@mark}{text}"
  for end in ["\n", " ", "/", "-", ","] { marked = marked.replace(end, "{end}{@mark}") }

  marked.replace(" ", @space)
}

fn Unseen.taken_from(self, text: Str) -> Text {
  text.replace(@mark, "").replace(@space, " ").trim()
}

test "characters that she can't see make no difference to her days" (
  days: List<Day>,
  order: Order,
  unseen: Unseen,
) {
  var notebook = Notebook { order }
  for day in days { notebook.write(day) }

  paste = pasting.read(unseen.added_to(notebook.text), order)
  expect paste.passages.map(it => Passage { ..it, text: unseen.taken_from(it.text) })
    == notebook.dated
  expect paste.leftovers.map(it => unseen.taken_from(it.text)) == notebook.undated
}

type Slip = dropped | doubled | swapped | changed

// The slip is anywhere but in the first character.
fn Slip.made_in(self, part: Str, place: u8) -> Text {
  at = 1 + Int(place) % (part.size - if self == :swapped { 2 } else { 1 })
  (before, key, after) = (part[..at], part[at..=at], part[at + 1..])
  match self {
    :dropped => "{before}{after}"
    :doubled => "{before}{key}{key}{after}"
    :swapped => "{before}{after[..1]}{key}{after[1..]}"
    :changed => "{before}{if key[0].is_digit() { "7" } else { "x" }}{after}"
  }
}

type Year = Int where 1900 <= it <= 2100

test "one slip in a month's name or a year never puts her writing under the day above" (
  day: Day,
  year: Year,
  order: Order,
  slip: Slip,
  place: u8,
) {
  date = Date.of(year, day.date.month, day.date.day) else return
  part = each(Text(time.month_names[date.month - 1]), "{year}")
  heading = spell(date, day.spelling, order).replace(part, slip.made_in(part, place))
  text = each(
    "1 May 1066\nRain.\n{day.decoration.line(heading)}{day.writing.text}",
    "1 May 1066 Rain.\n{heading} {day.writing.text}",
  )
  expect pasting.read(text, order).passages[0].text == "Rain."
}

test "each of her files gives its own days, whatever was opened before it" (
  files: List<(Day, List<Day>)>,
  order: Order,
) {
  var draft = "", dated = List<Passage>(), undated = List<Text>()
  for (first, rest) in files {
    var notebook = Notebook { order }
    for day in [first] + rest { notebook.write(day) }

    draft = with_file(draft, "diary.txt", notebook.text) else panic("it was left out")
    dated.extend(notebook.dated)
    undated.extend(notebook.undated)
  }

  paste = pasting.read(draft, order)
  expect paste.passages == dated
  expect paste.leftovers.map(leftover => leftover.text) == undated
}

test "a note is dated by its name, however its title shortens that date" (
  day: Day,
  shorthand: Shorthand,
) {
  note = "{day.decoration.line(weekday_and_day(day.date, shorthand))}{day.writing.text}".trim()
  draft = with_file("", "{day.date}.md", note) else panic("it was left out")
  expect pasting.read(draft, :day_first)
    == Paste { passages: [Passage { date: day.date, text: note }] }
}

// In each of these lines, % stands for a link.
table Linked | text: Str {
  alone      | "%"
  pair       | "% | %"
  arrows     | "<< % | % >>"
  range      | "% - %"
  title      | "## %"
  item       | "- %: dentist"
  field      | "Date: %"
  labeled    | "Yesterday, %"
  quoted     | "> %"
  sentence   | "Thought about % again."
}

table Target | before: Str | after: Str {
  bare       | ""          | ""
  weekday    | "Monday, "  | ""
  alias      | ""          | "|that day"
  section    | ""          | "#Plans"
}

// In each of these, % stands for a date as she spells it, and $ for the same date in a file's name.
table Notation | text: Str {
  wiki         | "[[%]]"
  markdown     | "[%]($.md)"
  bold         | "[**%**]($.md)"
  titled       | "[%](../$.md \"That day\")"
  nested       | "[[Diary] %](<$.md>)"
  no_address   | "[%]()"
  worded       | "[Yesterday]($)"
  in_folder    | "[Before](notes(old)/day-$)"
}

data Reference { line: Linked, notation: Notation, target: Target, day: Day, has_gap: Bool }

// It's a line with a link, and some writing below it.
fn Reference.text(self, order: Order) -> Text {
  shown = "{@target.before}{spell(@day.date, @day.spelling, order)}{@target.after}"
  link = @notation.text.replace("%", shown).replace("$", "{@day.date}")
  "{if @has_gap { "\n" } else { "" }}{@line.text.replace("%", link)}\nRain again."
}

// A note may have one more heading, with links below that too. In a journal, a link is a heading.
type Document = note(Date, Reference, (Day, Reference)?) | journal(Date, is_markdown: Bool)

fn opened(files: [(Text, Text)], order: Order) -> Paste {
  var draft = Draft()
  for (name, text) in files { expect draft.add_file(name, text) }

  draft.read(order)
}

test "a link is writing wherever it stands in a note, and still a heading in other files" (
  documents: List<Document>,
  order: Order,
) {
  var files = List<(Text, Text)>(), passages = List<Passage>()
  for document in documents {
    match document {
      :note(date, top, more) => {
        var text = top.text(order)
        passages.push(Passage { date, text: text.trim() })
        if more is some((day, below)) {
          heading = "{spell(day.date, day.spelling, order)}:"
          text.add("\n{heading}\n{below.text(order)}")
          passages.push(Passage { date: day.date, text: below.text(order).trim() })
        }

        files.push(("{date}.md", text))
      }
      :journal(date, false) => {
        files.push(("journal.md", "[[{date}]]\nSun."))
        passages.push(Passage { date, text: "Sun." })
      }
      :journal(date, true) => {
        files.push(("journal.md", "[{date}]({date}.md)\nSun."))
        passages.push(Passage { date, text: "({date}.md)\nSun." })
      }
    }
  }

  paste = opened(files, order)
  expect paste == Paste { passages }
  expect pasting.read(copies.write(paste.passages), order) == paste
}
