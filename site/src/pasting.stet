// Cuts pasted text into dated passages. A date is never guessed: writing under a date that can't be
// read is handed back, since the entry above it would give it the wrong one.
import time { Date }
import unicode
import ./copy_marks
import ./dates { Order, Written }
import ./diary { Passage }
import ./line_breaks
import ./links
import ./looks
import ./loose_dates
import ./sentences
import ./stamps

part pasting_claims

const decoration = ascii_set(" \t#*_=[-")
const closing_decoration = ascii_set(" \t#*_=]")
const separators = [":", "—", "–", "-", "|"]

const signs = ["-", "–", "−", "."]

const linking_words = [
  "was", "is", "will", "would", "has", "when", "which", "and", "or", "'s", "’s",
]

const nearby_days = 60
const most_label_words = 4

pub table Trouble | reason: Str {
  no_date         | "has no date above it"
  no_such_day     | "isn’t a day in the calendar"
  mistyped        | "seems to have a slip in its month or year"
  no_year         | "needs a day, a month and a year in four figures"
  range           | "is a range of days, and needs a single date"
}

// Writing that couldn't be dated, just as it was pasted, with its heading if it has one.
pub data Leftover { text: Text, trouble: Trouble }

pub data Paste { passages: List<Passage> = [], leftovers: List<Leftover> = [] }

// What follows a date on its own line. A stamp stays in the entry, but isn't the start of its
// writing.
type Beside = nothing | stamp | writing

// A line that begins an entry. `size` is how many of its bytes come before the entry's own text.
// `label` is any words before its date, such as a place, which become the entry's first line.
type Heading { date: Written, size: Size, label: Text = "", beside: Beside = :nothing }

// `rest` is the end of the line, after the date and its punctuation.
fn Heading.before(rest: Str, line: Str, date: Written) -> Heading {
  beside: Beside = if unicode.trim_where(rest, is_ornament).is_empty() {
    :nothing
  } else if stamps.is_stamp(rest, date) {
    :stamp
  } else {
    :writing
  }

  Heading { date, size: line.size - with_sign(rest, line).size, beside }
}

// A heading is read from its line as that's seen. Returns its size in the line itself.
fn Heading.size_in(self, line: Str, seen: Str) -> Size {
  looks.size_showing(line, seen[..@size].char_count())
}

// Takes the end of a text, and gives back any sign that was cut off its first number. So the dash
// of "5 March 2019 -5°C" isn't lost as the heading's punctuation.
fn with_sign(rest: Str, text: Str) -> Str {
  if not (rest.bytes.first() is some('0'..='9')) { return rest }
  cut_off = text[..text.size - rest.size]
  for sign in signs {
    if cut_off.strip_suffix(sign) is some(before) and ends_apart(before) {
      return text[before.size..]
    }
  }

  rest
}

fn ends_apart(text: Str) -> Bool {
  var rest = text
  last = rest.next_back() else return true
  last.is_space()
}

// What the lines above say about how to read the next.
type Above {
  heading: Heading? = none,
  // This is from the latest heading that wasn't of the labeled kind, which may be only a plan.
  leading_date: Written? = none,
  is_mid_sentence: Bool = false,
  is_blank: Bool = true,
}

// A piece of what was pasted, from the start of one heading to the start of the next.
type Section { heading: Heading?, text: Text } where text.is_boundary(heading?.size else 0)

// `is_linked` says which lines are a daily note's and have links, whose dates are never headings.
// `is_handed_back` says which lines begin a piece that was handed back, and so begin one still.
pub fn read(text: Str, order: Order, is_linked: [Bool] = [], is_handed_back: [Bool] = []) -> Paste {
  // No section's writing is dropped. It's under its own heading's date, or else it's handed back.
  claim every section in sections(text, order, is_linked, is_handed_back) {
    section.is_empty()
      or (any passage in result.passages { section.gives(passage) })
      or any leftover in result.leftovers { section.hands_back(leftover) }
  }

  // Nothing is made up or repeated.
  claim every passage in result.passages {
    any section in sections(text, order, is_linked, is_handed_back) { section.gives(passage) }
  }

  claim every leftover in result.leftovers {
    any section in sections(text, order, is_linked, is_handed_back) { section.hands_back(leftover) }
  }

  claim result.passages.size + result.leftovers.size
    == sections(text, order, is_linked, is_handed_back).count(it => not it.is_empty())

  var paste = Paste {}
  for section in sections(text, order, is_linked, is_handed_back) { paste.add(section) }

  paste
}

fn sections(pasted: Str, order: Order, is_linked: [Bool], is_handed_back: [Bool]) -> List<Section> {
  claim result.flat_map(section => section.text.bytes) == line_breaks.plain(pasted).bytes
  claim every section in result { section.is_well_headed(order) }

  text = line_breaks.plain(pasted)
  var found = List<Section>(), above = Above {}
  var start = 0, at = 0, number = 0
  while at < text.size {
    invariant found.flat_map(section => section.text.bytes) == text.bytes[..start]
    invariant if above.heading is some(heading) { heads(heading, text.bytes[start..at], order) }

    line = first_line(text[at..])
    seen = looks.as_seen(line)
    has_links = is_linked.get(number) == true
    var next =
      leading_heading(seen, order, above, has_links) else other_weekday(seen, above.heading)
    if next?.date == Written.no_year and repeats_heading(seen, above.heading, text[start..at]) {
      next = none
    }

    if next is some(heading) {
      above.leading_date = heading.date
    } else if above.is_blank {
      next = trailing_heading(seen, order, has_links)
    }

    // Writing that was handed back with no heading is mended by putting one straight above it.
    is_held = is_handed_back.get(number) == true
    if is_held and next is none { next = heading_by_itself(seen, order, has_links) }
    if next is not none or is_held and not is_only_heading(text[start..at], above.heading) {
      found.push(Section { heading: above.heading, text: text[start..at] })
      above.heading = next.map(heading => Heading { ..heading, size: heading.size_in(line, seen) })
      start = at
    }

    above.is_mid_sentence = next is none and sentences.runs_on(seen)
    above.is_blank = looks.is_blank(line)
    at += line.size
    number += 1
  }

  found.push(Section { heading: above.heading, text: text[start..] })
  found
}

// It has its line break, if there is one.
fn first_line(text: Str) -> Str {
  claim text.is_empty() or is_within_first_line(result.bytes, text.bytes)

  if text.find('\n') is some(end) { text[..=end] } else { text }
}

fn Paste.add(edit self, section: Section) {
  claim if section.is_empty() {
    self == old self
  } else if section.heading?.date is some(:whole(_)) {
    @leftovers == old @leftovers
      and @passages.last() is some(last)
      and section.gives(last)
      and @passages == old @passages + [last]
  } else {
    @passages == old @passages
      and @leftovers.last() is some(last)
      and section.hands_back(last)
      and @leftovers == old @leftovers + [last]
  }

  heading = section.heading
  writing = unicode.trim(section.text[(heading?.size else 0)..])
  label = heading?.label else ""
  body = if label.is_empty() or writing.is_empty() {
    "{label}{writing}"
  } else {
    "{label}\n{writing}"
  }

  has_nothing = label.is_empty() and looks.is_blank(writing)
  if has_nothing and heading?.date is none | some(:whole(_)) { return }
  text = unicode.trim(section.text)
  match heading?.date {
    some(:whole(date)) =>
      @passages.push(Passage { date, text: copy_marks.unquoted(date, section.text) else body })
    some(:no_such_day) => @leftovers.push(Leftover { text, trouble: :no_such_day })
    some(:mistyped) => @leftovers.push(Leftover { text, trouble: :mistyped })
    some(:no_year) => @leftovers.push(Leftover { text, trouble: :no_year })
    some(:range) => @leftovers.push(Leftover { text, trouble: :range })
    none => @leftovers.push(Leftover { text, trouble: :no_date })
  }
}

fn undecorated(line: Str) -> Str {
  line.trim_start_chars(decoration).trim_prefix("Date:").trim_start_chars(decoration)
}

// Reads a line that begins with its date.
fn leading_heading(line: Str, order: Order, above: Above, has_links: Bool) -> Heading? {
  if has_links and links.has_first_digit(line) { return none }
  if has_links and links.has_last_digit(line) { return heading_in(line, order, above) }
  loose_heading(line) else heading_in(line, order, above)
}

// Reads a line that ends with its date.
fn trailing_heading(line: Str, order: Order, has_links: Bool) -> Heading? {
  if has_links and links.has_last_digit(line) { none } else { labeled_heading(line, order) }
}

// Reads a line that's known to begin a piece, whatever is above it.
fn heading_by_itself(line: Str, order: Order, has_links: Bool) -> Heading? {
  leading_heading(line, order, Above {}, has_links)
    else trailing_heading(line, order, has_links)
    else lone_weekday(line).map(_ => Heading { date: :no_year, size: line.size })
}

// Reads a line such as "Tuesday 5th" or "5–6 March 2019".
fn loose_heading(line: Str) -> Heading? {
  claim if result is some(heading) { heading.size == line.size and heading.date is not :whole(_) }

  Heading { date: try loose_dates.read(unadorned(line)), size: line.size }
}

// "Monday 4th", straight below "4 March 2019", is the second line of that heading. `section` is the
// current one, so far.
fn repeats_heading(line: Str, current: Heading?, section: Str) -> Bool {
  current?.date is some(:whole(day))
    and is_only_heading(section, current)
    and loose_dates.repeats(unadorned(line), day)
}

fn is_only_heading(section: Str, heading: Heading?) -> Bool {
  its = heading else return false
  end = if its.beside == :stamp { first_line(section).size } else { its.size }
  looks.is_blank(section[end..])
}

fn unadorned(line: Str) -> Str { unicode.trim_where(undecorated(line), is_ornament) }

fn heading_in(line: Str, order: Order, above: Above) -> Heading? {
  claim if result is some(heading) {
    heading.size <= line.size and begins_with_date(line, order, heading.date)
  }

  bare = undecorated(line)
  (date, after) = try dates.read_start(bare, order)
  rest = after.trim_start_chars(closing_decoration)
  if unicode.trim(rest).is_empty() { return Heading { date, size: line.size } }
  if separators.first_where(mark => rest.starts_with(mark)) is some(separator) {
    return Heading.before(rest[separator.size..], line, date)
  }

  words = rest.trim_start_chars(ascii_set(" ,."))
  heading = Heading.before(words, line, date)

  // A date with only a stamp is as good as alone, but a full stop may make it a sentence's end.
  if heading.beside == :stamp and date != :no_year and not stamps.has_full_stop(words) {
    return heading
  }

  // Nobody writes 2019-03-04 in a sentence.
  if is_about_date(words, date, above) and Date.parse(bare.first_bytes(10)) is none { return none }
  heading
}

// Tells "1 May 2015 was the day" from "5 March 2019 went to town", by the words after the date.
// When those leave it in doubt, a date that's near the current entry's begins the next one.
fn is_about_date(words: Str, written: Written, above: Above) -> Bool {
  if linking_words.has(words.cut_in(ascii_set(" ,\r\n")).0) { return true }

  // A diarist who began the last entry beside its date is doing so again.
  if above.heading?.beside == Beside.writing and written != :no_year { return false }
  if above.is_mid_sentence { return true }
  if not sentences.starts_lowercase(words.trim_prefix("at ")) { return false }
  :whole(date) = written else return written == :no_year
  is_far(date, above.heading?.date) and is_far(date, above.leading_date)
}

fn is_far(date: Date, other: Written?) -> Bool {
  other is some(:whole(day)) and time.days_between(day, date).abs() > nearby_days
}

// Reads a line such as "Lisbon, 5 March 2019" or "(5 March 2019)".
fn labeled_heading(line: Str, order: Order) -> Heading? {
  claim if result is some(heading) { heading.size == line.size }

  (bare, ending) =
    unicode.split_suffix_where(line, c => is_ornament(c) or c is ')' | ']' | '}' | '>' | ':' | '.')
  if not (bare.bytes.last() is some('0'..='9')) { return none }

  // The last mark that will do is taken, or else "Sea, sun, 5 March 2019" would lose its "sun" as a
  // weekday.
  var found: Heading? = none
  for (at, char) in unicode.char_indices(bare) {
    if not (dates.is_dash(char) or char is ',' | '(' | '[' | '{' | '<') { continue }
    var after = bare[at..]
    _ = after.next_char()

    // The dash of "Lisbon, 5–6 March 2019" doesn't set a date off, and the hyphen of "Covid-19, 25
    // March 2020" doesn't begin a range.
    is_range = (char != '-' or after.starts_with(" ")) and loose_dates.is_range_with_year(after)
    date = if is_range { Written.range } else { only_date(after, order) else continue }
    label = label_in(bare[..at], ending.has('.')) else break
    found = Heading { date, size: line.size, label }
    if is_range { break }
  }

  found
}

// Reads a text that's only a date, with its year.
fn only_date(text: Str, order: Order) -> Written? {
  (date, rest) =
    try dates.read_start(text.trim_start_chars(ascii_set(" \t*_")).trim_prefix("the "), order)
  if rest.is_empty() and date != :no_year { date } else { none }
}

// Takes the punctuation off what comes before a date. Returns none if it reads as a sentence, as
// "We met on Friday" does in a line that has a full stop.
fn label_in(before: Str, has_stop: Bool) -> Str? {
  label = with_sign(
    unicode.trim_where(before, is_ornament),
    unicode.split_suffix_where(before, is_ornament).0,
  )
  words = unicode
    .split_where(label, c => is_ornament(c) and c != '-')
    .filter(word => word.char_list().any(unicode.is_word_char))
  if words.size > most_label_words { return none }
  if has_stop and words.size > 2 and words.any(word => sentences.starts_lowercase(word)) {
    return none
  }

  // A bracket that's still open goes around the whole heading.
  if label.has(')') or label.has(']') { label } else { label.trim_start_chars(ascii_set("([ \t")) }
}

fn is_ornament(char: Char) -> Bool {
  char.is_space() or dates.is_dash(char) or char is ',' | '#' | '*' | '_' | '='
}

// A line that says only "Tuesday", in Monday's entry, begins another day without dating it.
fn other_weekday(line: Str, current: Heading?) -> Heading? {
  claim if result is some(heading) { heading.size == line.size and heading.date is not :whole(_) }

  weekday = try lone_weekday(line)
  some(:whole(date)) = current?.date else return none
  if date.weekday() == weekday { none } else { Heading { date: :no_year, size: line.size } }
}

// Reads a line that has only a weekday's full name.
fn lone_weekday(line: Str) -> Int? {
  name = line.trim().trim_start_chars(decoration).trim_end_chars(ascii_set("#*_=]:"))
  weekday = try dates.weekday_named(name)
  if name.lower_ascii().ends_with("day") { weekday } else { none }
}

// Returns the order that makes real days of more of the text's dates, or none if it's a tie.
pub fn likelier_order(day_first: Paste, month_first: Paste) -> Order? {
  if day_first.leftovers.size < month_first.leftovers.size { return :day_first }
  if month_first.leftovers.size < day_first.leftovers.size { return :month_first }
  none
}

// A daily note is dated by its name, as in 2019-03-04.md.
pub fn date_in_name(name: Str) -> Date? { Date.parse(name.first_bytes(10)) }

// Returns a draft's text with a file's added. Only `Draft.add_file` also keeps track of its links.
// Returns none if the file's first lines would fall under the draft's last date.
pub fn with_file(draft: Str, name: Str, text: Str) -> Text? {
  var dated = line_breaks.plain(unicode.trim(text))
  line = Text(first_line(dated))
  opening = looks.as_seen(line)
  is_note = date_in_name(name) is not none
  heading = leading_heading(opening, :day_first, Above {}, is_note)
    else trailing_heading(opening, :day_first, is_note)
  if heading is some(found) and found.date != :no_year {
    // Below another file, "9 July 2019 saw Marta" could be a sentence, unless it has a colon.
    writing = dated[found.size_in(line, opening)..]
    if not draft.is_blank() and found.beside != :nothing and sentences.starts_lowercase(writing) {
      date = unicode.split_suffix_where(opening[..found.size], char => not char.is_digit()).0
      dated = "{date}: {writing}"
    }
  } else if date_in_name(name) is some(date) {
    dated = "{date}\n{dated}"
  } else if not draft.is_blank() and heading is none {
    return none
  }

  if draft.is_blank() { dated } else { "{draft}\n\n{dated}" }
}
