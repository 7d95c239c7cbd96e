// Recognizes a line that's only about the calendar, and yet gives no single whole date.
import time { Date }
import unicode
import ./dates { Written }

// A hint, such as "th" or a slash, shows that a number is a day and not a score or a time.
type Part = weekday(Int) | number(Int) | month(Int) | year | dash | to | hint

// A line's shape has these letters for its parts, so "Tue 5/3" is "wnn".
table letter(part: Part) -> Str {
  :weekday(_)  => "w"
  :number(_)   => "n"
  :month(_)    => "m"
  :year        => "y"
  :dash or :to => "-"
  :hint        => ""
}

const weekday_shapes = ["wn", "wnn", "wny", "wnm", "wmn", "nw", "nnw", "nmw", "mnw"]

const range_shapes = [
  "n-n", "n-nm", "n-nmy", "nnm", "nnmy", "nm-nm", "nm-nmy", "nmy-nmy",
  "mn-n", "mn-ny", "mn-mn", "mn-mny", "mny-mny",
  "n-nn", "nn-n", "n-nnn", "n-nny", "nn-ny", "nn-nn", "nn-nny", "nny-nny", "ynn-ynn",
  "y-n-n-y-n-n", "n-n-y-n-n-y", "n-m-y-n-m-y",
]

// Reads a line that holds only a weekday with its day, or only a range of days.
pub fn read(line: Str) -> Written? {
  claim result is not some(:whole(_))

  parts = try parts_of(line)
  shape = parts.map(letter).join("")
  if weekday_shapes.has(shape.replace("-", "")) and not parts.has(:to) { return :no_year }
  if parts.all(part => part is :number(_) | :dash | :to) { return none }
  days = shape.replace("w", "")
  if shape == "w-w" or range_shapes.has(days.trim_chars(ascii_set("-"))) { :range } else { none }
}

pub fn is_range_with_year(text: Str) -> Bool {
  read(text) == Written.range and parts_of(text) is some(parts) and parts.has(:year)
}

// Whether a line such as "Monday 4th" says nothing that isn't true of the date.
pub fn repeats(line: Str, date: Date) -> Bool {
  parts = parts_of(line) else return false
  true_parts = [
    Part.weekday(date.weekday()),
    :number(date.day),
    :number(date.month),
    :month(date.month),
    :dash,
    :hint,
  ]
  parts.has(:number(date.day)) and parts.all(part => true_parts.has(part))
}

// Returns none as soon as it meets anything that isn't part of a date.
fn parts_of(line: Str) -> List<Part>? {
  var parts = List<Part>(), rest = line
  while not rest.is_empty() {
    (run, after) = if rest[0].is_digit() {
      unicode.split_prefix_where(rest, char => char.is_digit())
    } else {
      unicode.split_prefix_where(rest, unicode.is_letter)
    }

    rest = after
    if not run.is_empty() {
      word = run.lower_ascii()
      if word is not "the" | "of" | "from" { parts.push(try part_named(word)) }
      continue
    }

    match try rest.next_char() {
      '/' => parts.push(:hint)
      '&' => parts.push(:to)
      ':' => if not rest.starts_with(" ") and not rest.is_empty() { return none }  // It's a time.
      ' ' | '\t' | ',' | '.' | '(' | ')' | '[' | ']' | '*' | '_' => {}
      char => if dates.is_dash(char) { parts.push(:dash) } else { return none }
    }
  }

  parts
}

fn part_named(word: Str) -> Part? {
  match word.to_int() {
    some(_) if word.size == 4 => :year
    some(number) => if 1 <= number <= 31 { :number(number) } else { none }
    none if word is "st" | "nd" | "rd" | "th" => :hint
    none if word is "to" | "till" | "until" | "through" | "and" => :to
    none => dates.weekday_named(word).map(it => Part.weekday(it))
      else dates.month_named(word).map(it => Part.month(it))
  }
}
