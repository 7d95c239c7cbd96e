import ./helpers { AnyLine, pieces_of }

expect pieces_of(each(" \n", "\u{feff}\n\u{200b}")) == []
expect pieces_of("2019-03-04\n\n2019-03-05\nRain.") == ["2019-03-05 Rain."]

test "an entry runs from its date to the next, and keeps its own spacing" {
  expect pieces_of("5 March 2019\r\nRain.\r\n\r\n  More  rain.\r\n\r\n4 March 2019\r\nSun.")
    == ["2019-03-05 Rain.\n\n  More  rain.", "2019-03-04 Sun."]
}

test "a date begins an entry after an old Mac's line break, or a word processor's" {
  text = ["4 March 2019", "Rain.", "5 March 2019", "Sun."].join(each("\r", "\u{2028}"))
  expect pieces_of(text) == ["2019-03-04 Rain.", "2019-03-05 Sun."]
}

test "a heading may be decorated, or share its line with the entry" {
  text = each(
    "## 4 March 2019\nRain.",
    "**Monday, 4 March 2019**\nRain.",
    "[2019-03-04] Rain.",
    "4/3/2019: Rain.",
    "March 4, 2019 — Rain.",
    "4 March 2019. Rain.",
    "2019-03-04 Rain.",
  )
  expect pieces_of(text) == ["2019-03-04 Rain."]
}

expect pieces_of("2019-03-04 rain\n2019-03-05 sun") == ["2019-03-04 rain", "2019-03-05 sun"]
expect pieces_of("4/3/2019 Rain\n5/3/2019 sun") == ["2019-03-04 Rain", "2019-03-05 sun"]
expect pieces_of("\tDate:\t4\u{a0}March\u{a0}2019\nRain.") == ["2019-03-04 Rain."]
expect pieces_of("March 4, 2019 at 9:15 PM\nRain.") == ["2019-03-04 at 9:15 PM\nRain."]

test "a number beside a date keeps its sign, and a heading still loses its dash" {
  (line, kept) = each(
    ("4 March 2019 -5°C at dawn.", "-5°C at dawn."),
    ("4 March 2019 –5°C at dawn.", "–5°C at dawn."),
    ("4 March 2019 - -5°C at dawn.", "-5°C at dawn."),
    ("2019-03-04 .5 kg lighter.", ".5 kg lighter."),
    ("−5°C, 4 March 2019", "−5°C"),
    ("4 March 2019 - 5 eggs.", "5 eggs."),
    ("4 March 2019—5 eggs.", "5 eggs."),
    ("4 March 2019.5 eggs.", "5 eggs."),
    ("4 March 2019 -Rain.", "Rain."),
  )
  expect pieces_of(line) == ["2019-03-04 {kept}"]
}

test "a sentence that mentions a date doesn't begin an entry" {
  body = each(
    "1 May 2015 was the day that we met.",
    "We met on 1 May 2015.",
    "I was trying to remember, all through supper, whether we met on\n1 May 2015. We did.",
    "May 5 people come?",
    "5 March 2019 will be better.",
    "3 March 2019’s party ran late.",
    "1 May 2015, the day that we met, was wet.",
  )
  expect pieces_of("2019-03-04\n{body}") == ["2019-03-04 {body}"]
}

test "writing that can't be dated doesn't take the date above it" {
  expect pieces_of("My diary\n2019-02-28\nA.\n29 Feb 2019\nB.\nMarch 1\nC.\n2019-03-02\nD.") == [
    "2019-02-28 A.",
    "2019-03-02 D.",
    "no_date My diary",
    "no_such_day 29 Feb 2019\nB.",
    "no_year March 1\nC.",
  ]
}

test "a weekday by itself belongs only to a date that falls on it" {
  expect pieces_of("2019-03-04\nMonday\nSun\nTuesday\nRain.")
    == ["2019-03-04 Monday\nSun", "no_year Tuesday\nRain."]
}

fn after_rain(heading: Str) -> List<Text> { pieces_of("4 March 2019\nRain.\n\n{heading}\nSun.") }

test after_rain {
  "Lisbon, 5 March 2019"          => ["2019-03-04 Rain.", "2019-03-05 Lisbon\nSun."]
  "Day 12 - 5 March 2019"         => ["2019-03-04 Rain.", "2019-03-05 Day 12\nSun."]
  "Tuesday evening, 5 March 2019" => ["2019-03-04 Rain.", "2019-03-05 Tuesday evening\nSun."]
  "Tuesday – 5 March 2019"        => ["2019-03-04 Rain.", "2019-03-05 Tuesday\nSun."]
  "(5 March 2019)"                => ["2019-03-04 Rain.", "2019-03-05 Sun."]
}

test "the words before a date are kept, without the heading's punctuation" {
  heading = each(
    "Lisbon, 5 March 2019.",
    "(Lisbon, 5 March 2019)",
    "Lisbon, the 5th of March 2019",
    "Lisbon <2019-03-05>",
    "Lisbon − 5 March 2019",
    "**Lisbon** -- *5 March 2019*",
    "Lisbon, Tuesday 5 March 2019\r",
  )
  expect after_rain(heading) == ["2019-03-04 Rain.", "2019-03-05 Lisbon\nSun."]
}

expect pieces_of("Lisbon, 5 March 2019") == ["2019-03-05 Lisbon"]

expect after_rain("Lisbon, 30 February 2019")
  == ["2019-03-04 Rain.", "no_such_day Lisbon, 30 February 2019\nSun."]

test "a line that only ends with a date doesn't begin an entry" {
  line = each(
    "We met on 1 May 2015.",
    "Deadline: 12 April 2019",
    "We met on 1 May 2015",
    "We met on Friday, 1 May 2015.",
    "On the train to Lisbon, 5 March 2019",
    "Due 2019-04-12",
    "Her birthday, 12 April",
  )
  expect after_rain(line) == ["2019-03-04 Rain.\n\n{line}\nSun."]
}

test "in a diary of one line a day, the dates may be far apart and in either order" {
  lines: List<Text> = [
    "4 March 2019 went to town",
    "9 July 2019 saw Marta",
    "10 July 2019 rain",
    "11 July 2019 sun",
  ]
  entries: List<Text> = [
    "2019-03-04 went to town",
    "2019-07-09 saw Marta",
    "2019-07-10 rain",
    "2019-07-11 sun",
  ]
  expect pieces_of(lines.join("\n")) == entries
  expect pieces_of(lines.reversed().join("\n")) == entries.reversed()
}

test "after writing that began beside its date, it doesn't matter how the line above ends" {
  walk = "Walked all the way to the harbour and back again with Marta and the dog"
  expect pieces_of("4 March 2019 Rain\n{walk}\n5 March 2019 Sun")
    == ["2019-03-04 Rain\n{walk}", "2019-03-05 Sun"]
}

test "after writing that began beside its date, a date that goes on with a verb is still a sentence" {
  line = each(
    "1 May 2015 was the day that we met.",
    "1 May 2015 was, I think, a Friday.",
    "1 May 2020 will\nbe five years.",
  )
  expect pieces_of("4 March 2019 went to town\n{line}") == ["2019-03-04 went to town\n{line}"]
}

test "a heading's label or punctuation isn't writing beside its date" {
  heading = each("4 March 2019:", "4 March 2019.", "--- 4 March 2019 ---", "Lisbon, 4 March 2019")
  expect pieces_of("3 March 2019 Sun.\n\n{heading}\n1 May 2015, the day that we met, was wet.").size
    == 2
}

test "a weekday or a time after a date doesn't let a sentence begin another year's entry" {
  (heading, kept) = each(
    ("4 March 2019, Monday", "Monday"),
    ("4 March 2019 (Mon)", "(Mon)"),
    ("2019-03-04 Mon", "Mon"),
    ("4 March 2019, 9pm", "9pm"),
    ("2019-03-04 Mon 21:14", "Mon 21:14"),
  )
  body = "Rain.\n\n1 May 2015 keeps coming back to me. Marta came."
  expect pieces_of("{heading}\n{body}") == ["2019-03-04 {kept}\n{body}"]
}

test "a date with a weekday or a time is still a heading below an unfinished line" {
  walk = "Walked all the way to the harbour and back again with Marta and the dog"
  (first, second) = each((", Monday", "Tuesday"), (", 8 p.m.", "9 p.m."), ("", "9pm"))
  expect pieces_of("4 March 2019{first}\n{walk}\n5 March 2019, {second}\nSnow.").last()
    == "2019-03-05 {second}\nSnow."
}

test "a wrapped sentence can end with a date and its weekday" {
  ending = each("1 May 2015, Friday.", "1 May 2015 at 9pm.")
  body = "I was trying to remember, all through supper, whether we met on\n{ending}"
  expect pieces_of("4 March 2019\n{body}") == ["2019-03-04 {body}"]
  expect pieces_of("4 March 2019, Monday\n{body}") == ["2019-03-04 Monday\n{body}"]
}

expect pieces_of("10 March 2019 Sun.\n1 May 2015 haunts me.").size == 1

fn haunted_below(heading: Str) -> List<Text> {
  pieces_of("{heading}\nRain.\n\n1 May 2015 haunts me.")
}

test haunted_below {
  "10 March 2019, Sun"    => ["2019-03-10 Sun\nRain.\n\n1 May 2015 haunts me."]
  "4 March 2019, 9pm"     => ["2019-03-04 9pm\nRain.\n\n1 May 2015 haunts me."]
  "9 March 2019, Sun"     => ["2019-03-09 Sun\nRain.", "2015-05-01 haunts me."]
  "4 March 2019, 9pm GMT" => ["2019-03-04 9pm GMT\nRain.", "2015-05-01 haunts me."]
}

test "any other word after a date is still writing" {
  writing = each("Monday: Rain.", "Lisbon", "Monday, Lisbon", "9pm, late", "Sun.", "9", "72.50")
  expect pieces_of("4 March 2019, {writing}\n1 May 2015 met Marta")
    == ["2019-03-04 {writing}", "2015-05-01 met Marta"]
}

test "a weekday with its day, or a range of days, is handed back with its writing" {
  heading = each("Tuesday 5th", "Tue 5/3", "5–6 March 2019")
  paste = read("4 March 2019\nRain.\n\n{heading}\nSun.", :day_first)
  expect paste.passages.map(it => it.text) == ["Rain."]
  expect paste.leftovers.map(it => it.text) == ["{heading}\nSun."]
}

expect after_rain("Lisbon, 5–6 March 2019")
  == ["2019-03-04 Rain.", "range Lisbon, 5–6 March 2019\nSun."]

expect after_rain("12 - 5 March 2019") == ["2019-03-04 Rain.", "range 12 - 5 March 2019\nSun."]

test "a weekday and its day belong to the date above only as the second line of its heading" {
  expect pieces_of("4 March 2019\nMonday 4th\nSun.") == ["2019-03-04 Monday 4th\nSun."]
  other = each("Monday 11th", "Thursday 4th", "Mon 4/11")
  expect pieces_of("4 March 2019\n{other}\nSun.") == ["no_year {other}\nSun."]
  expect after_rain("Monday 4th") == ["2019-03-04 Rain.", "no_year Monday 4th\nSun."]
}

test "a heading that ends with a far-off date doesn't hide the headings below it" {
  above = each("", "4 March 2019 went to town", "4 March 2019\nRain.")
  entries = pieces_of("{above}\n\nDentist, 12 December 2019\n5 March 2019 rain\n6 March 2019 sun")
  expect entries.join("; ").ends_with("2019-12-12 Dentist; 2019-03-05 rain; 2019-03-06 sun")
}

test "every passage and leftover is a piece of what was pasted" (
  lines: List<AnyLine>,
  noise: Text,
) {
  pasted = lines.map(line => line.text).join("{noise}\n")
  (paste, text) = (read(pasted, :day_first), line_breaks.plain(pasted))
  for passage in paste.passages {
    // The first line may be a label, which had the date between it and the rest.
    (top, rest) = passage.text.cut('\n')
    expect text.cut_text(top).1 is some(after) and after.contains(rest else "")
  }

  expect paste.leftovers.all(it => text.contains(it.text))
}

// The test above would pass if writing were dropped. These wouldn't.
table Glue | text: Str {
  space    | " "
  comma    | ", "
  colon    | ": "
  dash     | " - "
  stop     | ". "
  bracket  | " ("
  line     | "\n"
  blank    | "\n\n"
  quote    | " >\n> "
}

type Scrap = line(AnyLine) | word | below_zero

// Each scrap of writing has its own number, and may be on either side of a date, or on its own
// line.
test "every scrap of writing is kept once, in a passage or a leftover" (
  scraps: List<(Scrap, Glue)>,
  order: Order,
) {
  var text = "", written = List<Text>()
  for at, (scrap, glue) in scraps {
    piece: Text = match scrap {
      :line(line) => line.text
      :word => "ink{at}x"
      :below_zero => "-{at + 1}°C"
    }

    if scrap is not :line(_) { written.push(piece) }
    text.add("{piece}{glue.text}")
  }

  paste = read(text, order)
  kept = (paste.passages.map(it => it.text) + paste.leftovers.map(it => it.text)).join("\n")
  for piece in written { expect kept.count(piece) == 1 }
}

test "only a line that has a date loses anything" (lines: List<AnyLine>, order: Order) {
  paste = read(lines.map(line => line.text).join("\n"), order)
  kept = (paste.passages.map(it => it.text) + paste.leftovers.map(it => it.text)).join("\n")
  for line in [AnyLine.prose, :wrapped, :yearless, :weekday, :quote, :loose, :range] {
    expect kept.count(line.text) == lines.map(it => it.text).join("\n").count(line.text)
  }
}

test "a date is still a heading with marks that can't be seen, or with unusual spaces" {
  heading = each(
    "\u{feff}5 March 2019",              // Two Windows files were joined.
    "\u{200e}5/\u{200e}3/\u{200e}2019",  // Windows wrote the date.
    "\u{c}5 March 2019",                 // It began a page.
    "5\u{202f}March\u{202f}2019",
  )
  expect after_rain(heading) == ["2019-03-04 Rain.", "2019-03-05 Sun."]
}

test "a date with a slip in its month or year is handed back with its writing" {
  heading = each("5 Febuary 2019", "Tuesday, Marhc 5, 2019", "5/3/219", "20199-03-05")
  paste = read("4 March 2019\nRain.\n\n{heading}\nSun.", :day_first)
  expect paste.passages.map(it => it.text) == ["Rain."]
  expect paste.leftovers.map(it => it.text) == ["{heading}\nSun."]
}

expect pieces_of("4 March 2019\nMonday 4 March\nSun.") == ["2019-03-04 Monday 4 March\nSun."]
