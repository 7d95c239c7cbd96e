// A stamp is a weekday, a time of day or both, alone after a date, as in "4 March 2019, Mon 21:14".
import unicode
import ./dates { Written }

const parts_of_day = ["morning", "noon", "midday", "afternoon", "evening", "night", "midnight"]
const hour_endings = ["am", "pm", "a.m", "p.m", "o'clock", "o’clock"]

// Takes the rest of a date's line.
pub fn is_stamp(text: Str, date: Written) -> Bool {
  if is_iso_time(text.trim()) { return true }
  var rest = text, has_weekday = false, has_part_of_day = false, clock = List<Text>()
  while not rest.is_empty() {
    (run, after) = unicode.split_prefix_where(rest, char => not is_between_words(char))
    rest = unicode.split_prefix_where(after, is_between_words).1
    word = run.trim_chars(ascii_set(".:")).lower_ascii()
    if word is "" | "at" { continue }
    if not has_weekday and is_weekday(word, date) {
      has_weekday = true
    } else if parts_of_day.has(word) {
      has_part_of_day = true
    } else if word[0].is_digit() or hour_endings.has(word) {
      clock.push(word)
    } else {
      return false
    }
  }

  if clock.is_empty() { has_weekday or has_part_of_day } else { is_time(clock.join(" ")) }
}

// The stop of "Tue." or "p.m." isn't one.
pub fn has_full_stop(stamp: Str) -> Bool {
  stopped = stamp.trim_end().strip_suffix(".") else return false
  last = unicode.split_suffix_where(stopped, char => not is_between_words(char)).1.lower_ascii()
  is_short_weekday = dates.weekday_named(last) is not none and not last.ends_with("day")
  not is_short_weekday and not last.ends_with(".m")
}

fn is_between_words(char: Char) -> Bool {
  char.is_space()
    or dates.is_dash(char)
    or char is ',' | '|' | '·' | '@' | '#' | '*' | '_' | '=' | '(' | ')' | '[' | ']' | '<' | '>'
}

// On any day but a Sunday, "Sun" is the weather.
fn is_weekday(word: Str, date: Written) -> Bool {
  weekday = dates.weekday_named(word) else return false
  word != "sun" or date is :whole(day) and day.weekday() == weekday
}

// A number by itself could be anything, so an hour needs its minutes or an ending such as "pm".
fn is_time(text: Str) -> Bool {
  ending = hour_endings.first_where(it => text.ends_with(it)) else ""
  numbers = text.trim_suffix(ending).trim_end().split_in(ascii_set(":.h"))
  [hour, ..] = numbers else return false
  (numbers.size > 1 or not ending.is_empty())
    and numbers.size <= 3
    and hour.size <= 2
    and is_up_to(hour, 24)
    and numbers[1..].all(it => it.size == 2 and is_up_to(it, 59))
}

fn is_up_to(figures: Str, most: Int) -> Bool {
  figures.parse_digits(10) is some(number) and number <= most
}

// It's what a program puts after 2019-03-04, as in "T21:14:05+01:00".
fn is_iso_time(text: Str) -> Bool {
  text.strip_prefix("T") is some(rest)
    and is_time(rest.first_bytes(5))
    and rest.trim_chars(ascii_set("0123456789:.+-Z")).is_empty()
}
