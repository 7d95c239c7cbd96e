// Judges whether a line begins an entry, and what date it gives. `role_of` has the rules, in order.
import time { Date }
import unicode
import ./dates { Order, Written }
import ./links
import ./looks
import ./loose_dates
import ./sentences
import ./stamps

const decoration = ascii_set(" \t#*_=[-")
const closing_decoration = ascii_set(" \t#*_=]")
const separators = [":", "—", "–", "-", "|"]

const signs = ["-", "–", "−", "."]

const linking_words = [
  "was", "is", "will", "would", "has", "when", "which", "and", "or", "'s", "’s",
]

const nearby_days = 60
const most_label_words = 4

// What the form remembers of a line, which its text doesn't show. A pasted line has neither.
pub data Origin {
  // It's from a daily note and has links, whose dates are never headings.
  has_links: Bool = false,
  // It begins a piece that was handed back, and so begins one still.
  is_handed_back: Bool = false,
}

// The text has its line break, and is judged as it's `seen`. A date at either end may be in one of
// a daily note's links.
pub type Line {
  pub readonly text: Str,
  pub readonly seen: Text,
  starts_in_link: Bool,
  ends_in_link: Bool,
  is_handed_back: Bool,
}

pub fn Line.new(text: Str, origin: Origin) -> Line {
  claim result.text == text and result.seen == looks.as_seen(text)

  seen = looks.as_seen(text)
  Line {
    text,
    starts_in_link: origin.has_links and links.has_first_digit(seen),
    ends_in_link: origin.has_links and links.has_last_digit(seen),
    is_handed_back: origin.is_handed_back,
    seen,
  }
}

// What follows a date on its own line. A stamp stays in the entry, but isn't the start of its
// writing.
pub type Beside = nothing | stamp | writing

// A line that begins an entry. `size` is how many of its bytes come before the entry's own text.
// `label` is any words before its date, such as a place, which become the entry's first line.
pub data Heading { date: Written, size: Size, label: Text = "", beside: Beside = :nothing }

// Any line but one of writing begins a new piece of the paste.
pub type Role =
  | writing
  | leading(Heading)
  // Its date comes last, so it may be only a plan.
  | labeled(Heading)
  // It only begins a piece because it did when that was handed back.
  | handed_back(Heading?)

pub fn Role.heading(self) -> Heading? {
  match self {
    :writing => none
    :leading(heading) | :labeled(heading) => heading
    :handed_back(heading) => heading
  }
}

// What the lines above say about how to read the next.
pub data Above {
  // This is the heading of the piece that they end in.
  heading: Heading? = none,
  // Whether that piece has a heading, and no writing yet.
  is_only_heading: Bool = false,
  // This is from the latest heading whose role was `leading`.
  leading_date: Written? = none,
  is_mid_sentence: Bool = false,
  is_blank: Bool = true,
}

// Takes in one more line.
pub fn Above.add(edit self, line: Line, role: Role) {
  claim @heading == if role == :writing { old @heading } else { role.heading() }

  @is_blank = looks.is_blank(line.text)
  @is_mid_sentence = role.heading() is none and sentences.runs_on(line.seen)
  if role is :leading(heading) { @leading_date = heading.date }
  if role == :writing {
    @is_only_heading = @is_only_heading and @is_blank
  } else {
    @heading = role.heading()
    @is_only_heading = @heading is some(heading)
      and (heading.beside == :stamp or looks.is_blank(line.text[heading.size..]))
  }
}

// The first rule that fits decides.
pub fn role_of(line: Line, order: Order, above: Above) -> Role {
  claim if result.heading() is some(heading) {
    heading.size <= line.text.size and is_dated_by(heading, line.seen, order)
  }

  // A leading heading with no date to read, such as a weekday alone, is its line and dates nothing.
  claim if result is :leading(heading) and not begins_with_date(line.seen, order, heading.date) {
    heading.size == line.text.size and heading.date is not :whole(_)
  }

  // A date that comes first begins an entry, unless it only repeats the heading above.
  if with_date_first(line, order, above) is some(heading) and not is_repeat(heading, line, above) {
    return :leading(heading)
  }

  // "Tuesday", in Monday's entry, begins another day without dating it.
  weekday = lone_weekday(line.seen)
  if weekday is not none and above.heading?.date is some(:whole(day)) and weekday != day.weekday() {
    return :leading(Heading.all_of(line, :no_year))
  }

  // A date that comes last needs a blank line above it.
  if above.is_blank and with_date_last(line, order) is some(heading) { return :labeled(heading) }

  if not line.is_handed_back { return :writing }

  // A piece that was handed back keeps its heading, whatever is now above it.
  if by_itself(line, order) is some(heading) { return :handed_back(heading) }
  if weekday is not none { return :handed_back(Heading.all_of(line, :no_year)) }

  // One that had no heading is mended by putting one straight above it.
  if above.is_only_heading { :writing } else { :handed_back(none) }
}

// A whole date is read from the start of the heading's own line, or from its end.
pub spec fn is_dated_by(heading: Heading, line: Str, order: Order) -> Bool {
  opaque
  heading.date is not :whole(_)
    or begins_with_date(line, order, heading.date)
    or label_and_date(line, order) == some((heading.label, heading.date))
}

spec fn begins_with_date(line: Str, order: Order, date: Written) -> Bool {
  dates.read_start(undecorated(line), order) is some((written, _)) and written == date
}

// Reads a line that has its date at either end, as if nothing were above it.
pub fn by_itself(line: Line, order: Order) -> Heading? {
  with_date_first(line, order, Above {}) else with_date_last(line, order)
}

// Reads a line such as "4 March 2019" or "2019-03-04: Rain."
fn with_date_first(line: Line, order: Order, above: Above) -> Heading? {
  claim if result is some(heading) {
    heading.size <= line.text.size and begins_with_date(line.seen, order, heading.date)
      or heading.size == line.text.size and heading.date is not :whole(_)
  }

  if line.starts_in_link { return none }

  // "Tuesday 5th" and "5–6 March 2019" take up the line, and so run to its end too.
  if not line.ends_in_link and loose_dates.read(unadorned(line.seen)) is some(loose) {
    return Heading.all_of(line, loose)
  }

  bare = undecorated(line.seen)
  (date, after) = try dates.read_start(bare, order)
  rest = after.trim_start_chars(closing_decoration)
  if unicode.trim(rest).is_empty() { return Heading.all_of(line, date) }
  if separators.first_where(mark => rest.starts_with(mark)) is some(separator) {
    return Heading.before(rest[separator.size..], line, date)
  }

  words = rest.trim_start_chars(ascii_set(" ,."))
  heading = Heading.before(words, line, date)

  // A date with only a stamp is as good as alone, but a full stop may make it a sentence's end.
  if heading.beside == :stamp and date != :no_year and not stamps.has_full_stop(words) {
    return heading
  }

  // Nobody writes 2019-03-04 in a sentence.
  if is_about_date(words, date, above) and Date.parse(bare.first_bytes(10)) is none { return none }
  heading
}

// Tells "1 May 2015 was the day" from "5 March 2019 went to town", by the words after the date.
// When those leave it in doubt, a date that's near the current entry's begins the next one.
fn is_about_date(words: Str, written: Written, above: Above) -> Bool {
  if linking_words.has(words.cut_in(ascii_set(" ,\r\n")).0) { return true }

  // A diarist who began the last entry beside its date is doing so again.
  if above.heading?.beside == Beside.writing and written != :no_year { return false }
  if above.is_mid_sentence { return true }
  if not sentences.starts_lowercase(words.trim_prefix("at ")) { return false }
  :whole(date) = written else return written == :no_year
  is_far(date, above.heading?.date) and is_far(date, above.leading_date)
}

fn is_far(date: Date, other: Written?) -> Bool {
  other is some(:whole(day)) and time.days_between(day, date).abs() > nearby_days
}

// "Monday 4th", straight below "4 March 2019", is the second line of that heading.
fn is_repeat(heading: Heading, line: Line, above: Above) -> Bool {
  heading.date == :no_year
    and above.is_only_heading
    and above.heading?.date is some(:whole(day))
    and loose_dates.repeats(unadorned(line.seen), day)
}

// Reads a line such as "Lisbon, 5 March 2019" or "(5 March 2019)".
fn with_date_last(line: Line, order: Order) -> Heading? {
  claim if result is some(heading) { heading.size == line.text.size }

  if line.ends_in_link { return none }
  (label, date) = try label_and_date(line.seen, order)
  Heading { date, size: line.text.size, label }
}

// Returns the words that come before the date that ends a line, and that date.
fn label_and_date(line: Str, order: Order) -> (Text, Written)? {
  (bare, ending) =
    unicode.split_suffix_where(line, c => is_ornament(c) or c is ')' | ']' | '}' | '>' | ':' | '.')
  if not (bare.bytes.last() is some('0'..='9')) { return none }

  // The last mark that will do is taken, or else "Sea, sun, 5 March 2019" would lose its "sun" as a
  // weekday.
  var found: (Text, Written)? = none
  for (at, char) in unicode.char_indices(bare) {
    if not (dates.is_dash(char) or char is ',' | '(' | '[' | '{' | '<') { continue }
    var after = bare[at..]
    _ = after.next_char()

    // The dash of "Lisbon, 5–6 March 2019" doesn't set a date off, and the hyphen of "Covid-19, 25
    // March 2020" doesn't begin a range.
    is_range = (char != '-' or after.starts_with(" ")) and loose_dates.is_range_with_year(after)
    date = if is_range { Written.range } else { only_date(after, order) else continue }
    label = label_in(bare[..at], ending.has('.')) else break
    found = (Text(label), date)
    if is_range { break }
  }

  found
}

// Reads a text that's only a date, with its year.
fn only_date(text: Str, order: Order) -> Written? {
  (date, rest) =
    try dates.read_start(text.trim_start_chars(ascii_set(" \t*_")).trim_prefix("the "), order)
  if rest.is_empty() and date != :no_year { date } else { none }
}

// Takes the punctuation off what comes before a date. Returns none if it reads as a sentence, as
// "We met on Friday" does in a line that has a full stop.
fn label_in(before: Str, has_stop: Bool) -> Str? {
  label = with_sign(
    unicode.trim_where(before, is_ornament),
    unicode.split_suffix_where(before, is_ornament).0,
  )
  words = unicode
    .split_where(label, c => is_ornament(c) and c != '-')
    .filter(word => word.char_list().any(unicode.is_word_char))
  if words.size > most_label_words { return none }
  if has_stop and words.size > 2 and words.any(word => sentences.starts_lowercase(word)) {
    return none
  }

  // A bracket that's still open goes around the whole heading.
  if label.has(')') or label.has(']') { label } else { label.trim_start_chars(ascii_set("([ \t")) }
}

// Reads a line that has only a weekday's full name.
fn lone_weekday(line: Str) -> Int? {
  name = line.trim().trim_start_chars(decoration).trim_end_chars(ascii_set("#*_=]:"))
  weekday = try dates.weekday_named(name)
  if name.lower_ascii().ends_with("day") { weekday } else { none }
}

fn Heading.all_of(line: Line, date: Written) -> Heading { Heading { date, size: line.text.size } }

// `rest` is the end of the line as it's seen, after the date and its punctuation.
fn Heading.before(rest: Str, line: Line, date: Written) -> Heading {
  beside: Beside = if unicode.trim_where(rest, is_ornament).is_empty() {
    :nothing
  } else if stamps.is_stamp(rest, date) {
    :stamp
  } else {
    :writing
  }

  shown = line.seen[..line.seen.size - with_sign(rest, line.seen).size]
  Heading { date, size: looks.size_showing(line.text, shown.char_count()), beside }
}

// Takes the end of a text, and gives back any sign that was cut off its first number. So the dash
// of "5 March 2019 -5°C" isn't lost as the heading's punctuation.
fn with_sign(rest: Str, text: Str) -> Str {
  if not (rest.bytes.first() is some('0'..='9')) { return rest }
  cut_off = text[..text.size - rest.size]
  for sign in signs {
    if cut_off.strip_suffix(sign) is some(before) and ends_apart(before) {
      return text[before.size..]
    }
  }

  rest
}

fn ends_apart(text: Str) -> Bool {
  var rest = text
  last = rest.next_back() else return true
  last.is_space()
}

fn undecorated(line: Str) -> Str {
  line.trim_start_chars(decoration).trim_prefix("Date:").trim_start_chars(decoration)
}

fn unadorned(line: Str) -> Str { unicode.trim_where(undecorated(line), is_ornament) }

fn is_ornament(char: Char) -> Bool {
  char.is_space() or dates.is_dash(char) or char is ',' | '#' | '*' | '_' | '='
}
