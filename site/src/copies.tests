import time { Date }
import unicode
import ./edits
import ./helpers { AnyLine, pieces_of }
import ./line_breaks
import ./pasting { Paste }

test "a copy of a diary with such headings reads back the same" {
  text = each(
    "4 March 2019\nRain.\n\nLisbon, 5 March 2019\nSun.",
    "4 March 2019\nRain.\n\nDay 12 - 5 March 2019\nSun.",
    "4 March 2019\nRain.\n\nTuesday evening, 5 March 2019\nSun.",
    "4 March 2019\nRain.\n\n(5 March 2019)\nSun.",
    "4 March 2019\nRain.\n\nTuesday – 5 March 2019\nSun.",
    "4 March 2019\nRain.\n\nWednesday – 5 March 2019\n1 May 2015, the day that we met, was wet.",
    "4 March 2019\nRain.\n\nWe met on 1 May 2015.\nSun.",
    "4 March 2019\nRain.\n\nDeadline: 12 April 2019\nSun.",
    "4 March 2019 went to town\n9 July 2019 saw Marta\n10 July 2019 rain\n11 July 2019 sun",
    "4 March 2019 Rain\nWalked all the way to the harbour and back again with Marta and the dog\n5 March 2019 Sun",
    "4 March 2019 went to town\n1 May 2015 was the day that we met.",
  )
  paste = pasting.read(text, :day_first)
  expect pasting.read(write(paste.passages), :day_first) == paste
}

test "a copy keeps what was added to a day, though it begins like a heading" {
  added = pasting.read("4 March 2019: 12 April 2019 - dentist", :day_first).passages[0]
  entry = Passage { ..added, text: edits.merged("Rain.", added.text) }
  expect pieces_of(write([entry])) == ["2019-03-04 Rain.\n\n12 April 2019 - dentist"]
}

expect pieces_of("2019-03-04\n> Come soon.\n> M.") == ["2019-03-04 > Come soon.\n> M."]
expect pieces_of("2019-03-04 >\r\n> Rain.\r\n> March 8") == ["2019-03-04 Rain.\nMarch 8"]

test "what's written out reads back the same" (lines: List<AnyLine>) {
  passages = pasting.read(lines.map(line => line.text).join("\n"), :day_first).passages
  expect pasting.read(write(passages), :month_first) == Paste { passages }
}

test "a copy reads back whatever its entries hold" (
  entries: List<List<AnyLine>>,
  noise: Text,
  order: Order,
) {
  var passages = List<Passage>()
  for at, lines in entries {
    date = Date { year: 2019, month: 3, day: 4 }.plus_days(at) else panic("no such day")
    text = line_breaks.plain(unicode.trim(lines.map(line => line.text).join("\n") + noise))
    if not text.is_empty() { passages.push(Passage { date, text }) }
  }

  expect pasting.read(write(passages), order) == Paste { passages }
}
