expect keys("") == []
expect keys(" … — ") == []
expect keys("Bees, BEES and half-bees.") == ["bees", "bees", "and", "half", "bees"]

test "a possessive is the same word, with either apostrophe" {
  expect keys("Marta's Marta’s MARTA'S 'Marta'") == ["marta", "marta", "marta", "marta"]
  expect keys("didn’t O'Neill the bees' hive") == ["didn't", "o'neill", "the", "bees", "hive"]
}

test "an accent is kept, however it was typed" {
  expect keys("Zoë ZOE\u{308} Zoe Москва") == ["zoë", "zoë", "zoe", "москва"]
}

test "a word isn't found inside a longer one" {
  expect places("Anna, Ann, planned, Ann’s", "ann")
    == [Span { start: 6, end: 9 }, Span { start: 20, end: 27 }]
}

test "two texts together have the words of each" (first: Text, second: Text) {
  expect keys("{first} {second}") == keys(first) + keys(second)
}

test "an emoji is no word, and no part of the word after it" {
  expect keys("Sun ☀\u{fe0f} and ❤\u{fe0f}Marta") == ["sun", "and", "marta"]
}

expect keys("Kit\u{ad}chen, kitchen") == ["kitchen", "kitchen"]

// These choose how a character is drawn, where a line may break, and which way it runs.
table Invisible | text: Str {
  selector      | "\u{fe0f}"
  soft_hyphen   | "\u{ad}"
  joiner        | "\u{200d}"
  non_joiner    | "\u{200c}"
  direction     | "\u{200e}"
}

table Scrap | text: Str {
  name      | "Marta"
  letter    | "é"
  heart     | "❤"
  space     | " "
  stop      | "."
}

test "a text has the same words with or without the characters that can't be seen" (
  scraps: List<(Scrap, Invisible?)>,
) {
  text = scraps.map(it => "{it.0.text}{it.1?.text else ""}").join("")
  expect keys(text) == keys(scraps.map(it => it.0.text).join(""))
}

table Plain  | text: Str {
  small      | "s"
  capital    | "S"
  digit      | "7"
  apostrophe | "'"
}

// A soft hyphen sends a word the long way round.
test "the shortcut for plain letters gives the same key" (letters: List<Plain>) {
  written = letters.map(it => it.text).join("")
  expect key(written) == key("\u{ad}{written}")
}
