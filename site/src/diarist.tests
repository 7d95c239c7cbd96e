// A made-up diarist writes days in the ways that README.md allows. She knows which day each piece
// of writing belongs to, so she can say just what a paste should give, without reading it.
import time { Date }
import ./dates { Order }
import ./diary { Passage }
import ./pasting { Paste }

type Spelling = iso | figures | day_then_month | month_then_day

fn spell(date: Date, spelling: Spelling, order: Order) -> Text {
  (month, year) = (time.month_names[date.month - 1], date.year.zero_pad(4))
  match spelling {
    :iso => "{date}"
    :figures if order == :day_first => "{date.day}/{date.month}/{year}"
    :figures => "{date.month}/{date.day}/{year}"
    :day_then_month => "{date.day} {month} {year}"
    :month_then_day => "{month} {date.day}, {year}"
  }
}

table Decoration | before: Str | after: Str {
  plain          | ""          | ""
  title          | "## "       | ""
  bold           | "**"        | "**"
  colon          | "  "        | ":"
}

fn Decoration.line(self, heading: Str) -> Text { "{@before}{heading}{@after}\n" }

table Label | text: Str {
  place     | "Lisbon"
  count     | "Day 12"
  evening   | "Tuesday evening"
  weather   | "Sea, sun"
  longest   | "Écija-on-Genil (Spain) – day 3"
}

table SetOff | before: Str     | after: Str {
  comma      | ", "            | ""
  hyphen     | " - "           | ""
  en_dash    | "\u{a0}–\u{a0}" | ""
  em_dash    | "—"             | ""
  round      | " ("            | ")"
  square     | " ["            | "]"
}

table Writing | text: Str {
  capital     | "Rain again."
  small       | "saw Marta"
  unfinished  | "Rain\nWalked all the way to the harbour and back again with Marta and the dog"
  memory      | "Sun.\n\nWe met on 1 May 2015.\n1 May 2015 was a Friday."
  deadline    | "Work.\n\nDeadline: 12 April 2019\nDentist, 13 April 2019"
}

type Head = alone | bracketed | labeled(Label, SetOff) | beside_writing

data Day { date: Date, spelling: Spelling, decoration: Decoration, head: Head, writing: Writing }

type Notebook { order: Order, text: Text = "", meant: Paste = Paste {}, latest: Head? = none }

fn Notebook.write(edit self, day: Day) {
  date = spell(day.date, day.spelling, @order)
  var entry = Text(day.writing.text)
  heading = match day.head {
    :alone => day.decoration.line(date)
    :bracketed => "\n" + day.decoration.line("({date})")
    :labeled(label, set_off) => {
      entry = "{label.text}\n{entry}"
      "\n" + day.decoration.line("{label.text}{set_off.before}{date}{set_off.after}")
    }
    // She only needs a colon when she changes to this style.
    :beside_writing => if @latest is none | some(:beside_writing) { "{date} " } else { "{date}: " }
  }

  @text.add("{heading}{day.writing.text}\n")
  @meant.passages.push(Passage { date: day.date, text: entry })
  @latest = day.head
}

test "each day's writing is kept whole, and never under another day" (
  days: List<Day>,
  order: Order,
) {
  var notebook = Notebook { order }
  for day in days { notebook.write(day) }

  expect pasting.read(notebook.text, order) == notebook.meant
}
