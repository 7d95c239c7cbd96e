fn split(text: Str) -> List<Text> { spans(text).map(span => Text(text[span.start..span.end])) }

expect split(" \n") == []

expect split("  Rain.  Again! Why? no idea. so tired ")
  == ["Rain.", "Again!", "Why? no idea.", "so tired"]

expect split("Saw Dr. Rao and M. at 3.30 p.m. today. So did I. Yes.").size == 3
expect split("“Why?” she asked. “Go.” I went.") == ["“Why?” she asked.", "“Go.”", "I went."]
expect split("Eggs\nMilk\r\n\r\nBread") == ["Eggs", "Milk", "Bread"]

test "a stop that's no title's or initial's still ends a sentence" {
  first = each("It was I.", "“It rained.”", "See example.com.")
  expect split("{first} Tom agreed.") == [first, "Tom agreed."]
}

test "a sentence goes on over a line that an editor wrapped" {
  line = "We walked the whole way along the river as far as the second"
  expect split("{line}\nbridge. Home.") == ["{line}\nbridge.", "Home."]
  expect split("{line}\n- eggs") == [line, "- eggs"]
}

test "the sentences have all of a text's words" (text: Text) {
  expect split(text).flat_map(sentence => words.keys(sentence)) == words.keys(text)
}

// A made-up writer knows where her sentences end. In each of these, % stands for a name.
table Around | text: Str {
  nothing    | "%"
  straight   | "\"%\""
  single     | "'%'"
  curly      | "“%”"
  nested     | "“‘%’”"
  low        | "„%“"
  french     | "«\u{a0}%\u{a0}»"
  swedish    | "”%”"
  round      | "(%)"
  link       | "[[%]]"
  brace      | "\{%}"
  angle      | "<%>"
  stars      | "**%**"
  underline  | "_%_"
  em_dash    | "him—%"
  en_dash    | "him–'%'"
  hyphens    | "him--%"
}

table Short | text: Str {
  mr        | "Mr."
  mrs       | "MRS."
  dr        | "Dr."
  prof      | "Prof."
  saint     | "St."
}

table Capital | text: Str {
  plain       | "J"
  eye         | "I"
  accented    | "É"
  combining   | "E\u{301}"
  cyrillic    | "Ж"
}

type Lead = title(Short) | initials(Capital, List<Capital>)

fn Lead.text(self) -> Text {
  match self {
    :title(short) => short.text
    // "I." is only an initial beside another.
    :initials(:eye, []) => "I.M."
    :initials(first, rest) => ([first] + rest).map(it => "{it.text}.").join("")
  }
}

// Each of these only looks like a title or an initial, if at all.
table Ending | text: Str {
  word       | "today."
  pronoun    | "and I."
  quoted     | "and “I.”"
  dashed     | "and—I."
  capitals   | "at the BBC."
  degree     | "for a Ph.D."
  address    | "at example.com."
  ordinal    | "on the 21st."
  flat       | "in 4B."
  cold       | "at 5°C."
  research   | "about R&D."
  shouted    | "at MARTA’S."
  refusal    | "but DON'T."
  small      | "at the é."
}

test "a sentence ends just where its writer ended it" (written: List<(Around, Lead, Ending)>) {
  each_one = written.map(((around, lead, ending)) => {
    "Saw {around.text.replace("%", "{lead.text()} Hale")} {ending.text}"
  })

  expect split(each_one.join(" ")) == each_one
}
