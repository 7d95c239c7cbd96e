fn entry_of(text: Str) -> Entry { Entry(Date { year: 2020, month: 3, day: 4 }, text) }

// Writes what's marked in square brackets.
fn quoted(text: Str, word: Str, choice: Choice) -> Text? {
  quotation = try quote(entry_of(text), word, choice)
  quotation.pieces.map(it => if it.is_marked { "[{it.text}]" } else { it.text }).join("")
}

test "each choice is among the sentences that use the word" {
  text = "Anna rang. Met  Ann. ANN, oh Ann’s hat! Bye, Ann. Planned nothing."
  expect quoted(text, "ann", :first) == "Met  [Ann]."
  expect quoted(text, "ann", :fullest) == "[ANN], oh [Ann’s] hat!"
  expect quoted(text, "ann", :last) == "Bye, [Ann]."
  expect quoted(text, "bees", :first) is none
}

test "every word of an entry can be quoted" (text: Text, choice: Choice) {
  for word in words.keys(text) {
    quotation = quote(entry_of(text), word, choice) else panic("no sentence has the word")
    expect quotation.pieces.any(piece => piece.is_marked and words.key(piece.text) == word)
  }
}

// The claims take `sentences.spans` at its word. This writer knows where her sentences end.
table Sentence | text: Str                                    | uses: Int {
  without      | "Anna planned nothing."                      | 0
  spaced       | "Met  Ann,\tat last."                        | 1
  titled       | "Dr. Rao and M. saw Ann at 3.30 p.m. today." | 1
  asked        | "“Ann?” she asked."                          | 1
  spoken       | "He said, “Ann’s late.”"                     | 1
  trailing     | "Ann… well, Ann!"                            | 2
  bracketed    | "(ANN, Ann, Ann.)"                           | 3
}

table Gap   | text: Str {
  space     | " "
  wide      | "  "
  line      | "\n"
  paragraph | "\r\n\r\n"
}

test "a quotation is the whole of the sentence that was chosen" (written: List<(Sentence, Gap)>) {
  entry = entry_of(written.map(((sentence, gap)) => "{sentence.text}{gap.text}").join(""))
  about_ann = written.map(it => it.0).filter(sentence => sentence.uses > 0)
  for choice in Choice.all {
    expected = match choice {
      :first => about_ann.first()
      :fullest => about_ann.first_where(it => about_ann.all(other => other.uses <= it.uses))
      :last => about_ann.last()
    }

    pieces = quote(entry, "ann", choice)?.pieces else []
    expect pieces.map(piece => piece.text).join("") == (expected?.text else "")
    expect pieces.count(piece => piece.is_marked) == (expected?.uses else 0)
  }
}
