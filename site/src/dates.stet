// Reads a date as a diarist writes it, and writes one as the page shows it.
import time { Date }

// How to read a date such as 4/3/2019.
pub type Order = day_first | month_first

// What was written may look like a date and yet not be one.
pub type Written = whole(Date) | no_such_day | mistyped | no_year | range

const weekdays = ["monday", "tuesday", "wednesday", "thursday", "friday", "saturday", "sunday"]
const digits = ascii_set("0123456789")
const letters = ascii_set_where(c => c is 'a'..='z' | 'A'..='Z')
const filler = ascii_set(" \t,.-")

pub fn long(date: Date) -> Text { "{date.day} {month_and_year(date)}" }

pub fn month_and_year(date: Date) -> Text { "{time.month_names[date.month - 1]} {date.year}" }

// Reads the date that a text begins with, and returns it with the rest of the text.
pub fn read_start(text: Str, order: Order) -> (Written, Str)? {
  var rest = text
  if weekday_named(text[..text.bytes.skip(0, letters)]) is not none {
    _ = take_run(edit rest, letters)
    rest = rest.trim_start_chars(filler).trim_prefix("the ")
  }

  in_figures(rest, order) else day_then_month(rest) else month_then_day(rest)
}

// Monday is 1.
pub fn weekday_named(name: Str) -> Int? {
  if name.equals_no_case_ascii("weds") { return 3 }
  weekdays.find_where(full => is_short_for(name, full)).map(at => at + 1)
}

pub fn month_named(name: Str) -> Int? {
  time.month_names.find_where(full => is_short_for(name, full)).map(at => at + 1)
}

fn is_short_for(name: Str, full: Str) -> Bool {
  name.size >= 3 and full.first_bytes(name.size).equals_no_case_ascii(name)
}

fn in_figures(text: Str, order: Order) -> (Written, Str)? {
  var rest = text
  first = take_run(edit rest, digits)
  mark = try ["-", "/", "."].first_where(it => rest.starts_with(it))
  rest = rest[1..]
  second = take_run(edit rest, digits)
  rest = try rest.strip_prefix(mark)
  third = take_run(edit rest, digits)

  (a, b, c) = (try first.to_int(), try second.to_int(), try third.to_int())
  if first.size == 4 and second.size <= 2 and third.size <= 2 { return (written(a, b, c), rest) }

  // A year of three or five figures is a slip, if it stands beside a day and a month.
  if third.size is 3 | 5 and may_be_day_and_month(a, b) { return (Written.mistyped, rest) }
  if first.size is 3 | 5 and may_be_day_and_month(b, c) and not rest.starts_with(mark) {
    return (Written.mistyped, rest)
  }

  if first.size > 2 or second.size > 2 or third.size is not 2 | 4 { return none }
  year: Int? = if third.size == 4 { c } else { none }
  match order {
    :day_first => (written(year, b, a), rest)
    :month_first => (written(year, a, b), rest)
  }
}

fn may_be_day_and_month(one: Int, other: Int) -> Bool {
  1 <= min(one, other) <= 12 and max(one, other) <= 31
}

fn day_then_month(text: Str) -> (Written, Str)? {
  var rest = text
  day = try take_day(edit rest)
  rest = rest.trim_start_chars(filler).trim_prefix("of ")
  month = take_run(edit rest, letters)
  year = take_year(edit rest)
  (try in_words(year, month, day), rest)
}

fn month_then_day(text: Str) -> (Written, Str)? {
  var rest = text
  month = take_run(edit rest, letters)
  rest = rest.trim_start_chars(filler).trim_prefix("the ")
  day = try take_day(edit rest)
  year = take_year(edit rest)
  (try in_words(year, month, day), rest)
}

// Only a day and a year together show that a word such as "Mary" was meant for a month.
fn in_words(year: Int?, name: Str, day: Int) -> Written? {
  if month_named(name) is some(month) { return written(year, month, day) }
  if year is not none and is_nearly_a_month(name) { :mistyped } else { none }
}

fn is_nearly_a_month(name: Str) -> Bool {
  time.month_names.any(full => [3, 4, full.size].any(size => {
    is_one_slip_from(name.lower_ascii(), full.first_bytes(size).lower_ascii())
  }))
}

// A letter after the first is left out, added, changed, or swapped with the next.
fn is_one_slip_from(typed: [u8], meant: [u8]) -> Bool {
  var same = 0
  while typed.get(same) is some(letter) and meant.get(same) == letter { same += 1 }

  if same == 0 { return false }
  (a, b) = (typed[same..], meant[same..])
  if a.is_empty() or b.is_empty() { return a.size + b.size == 1 }
  is_swapped = a.size >= 2 and b.starts_with([a[1], a[0]]) and a[2..] == b[2..]
  a[1..] == b or a == b[1..] or a[1..] == b[1..] or is_swapped
}

fn written(year: Int?, month: Int, day: Int) -> Written {
  known_year = year else return :no_year
  if Date.of(known_year, month, day) is some(date) { :whole(date) } else { :no_such_day }
}

fn take_day(edit rest: Str) -> Int? {
  number = take_run(edit rest, digits)
  ending = rest.first_bytes(2)
  if ["st", "nd", "rd", "th"].any(it => ending.equals_no_case_ascii(it)) { rest = rest[2..] }
  if number.size <= 2 { number.to_int() } else { none }
}

// Leaves the text alone if it doesn't go on with a year.
fn take_year(edit rest: Str) -> Int? {
  var after = rest.trim_start_chars(filler)
  number = take_run(edit after, digits)
  if number.size != 4 { return none }
  rest = after
  number.to_int()
}

// The range runs from the hyphen to the horizontal bar, and has the en and em dashes in it.
pub fn is_dash(char: Char) -> Bool { char is '-' | '−' | '\u{2010}'..='\u{2015}' }

fn take_run(edit rest: Str, set: AsciiSet) -> Str {
  end = rest.bytes.skip(0, set)
  run = rest[..end]
  rest = rest[end..]
  run
}
