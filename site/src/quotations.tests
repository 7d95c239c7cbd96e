fn entry_of(text: Str) -> Entry { Entry(Date { year: 2020, month: 3, day: 4 }, text) }

// Writes what's marked in square brackets.
fn quoted(text: Str, word: Str, choice: Choice) -> Text? {
  quotation = try quote(entry_of(text), word, choice)
  quotation.pieces.map(it => if it.is_marked { "[{it.text}]" } else { it.text }).join("")
}

test "each choice is among the sentences that use the word" {
  text = "Anna rang. Met  Ann. ANN, oh Ann’s hat! Bye, Ann. Planned nothing."
  expect quoted(text, "ann", :first) == "Met  [Ann]."
  expect quoted(text, "ann", :fullest) == "[ANN], oh [Ann’s] hat!"
  expect quoted(text, "ann", :last) == "Bye, [Ann]."
  expect quoted(text, "bees", :first) is none
}

test "every word of an entry can be quoted" (text: Text, choice: Choice) {
  for word in words.keys(text) {
    quotation = quote(entry_of(text), word, choice) else panic("no sentence has the word")
    expect quotation.pieces.any(piece => piece.is_marked and words.key(piece.text) == word)
  }
}
