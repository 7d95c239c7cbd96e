import ./helpers { diary_of, ordinary }

// Marta is in every other entry for sixty days. Lisbon comes with her, the tax between her entries,
// and the flat overhangs her end.
fn found() -> List<Obsession> {
  obsessions.find(diary_of(400, number => {
    var text = Text(ordinary)
    if 100 <= number < 160 and number % 2 == 0 { text.add(" Marta.") }
    if 110 <= number < 126 and number % 2 == 0 { text.add(" Lisbon.") }
    if 130 <= number < 144 and number % 2 == 1 { text.add(" Tax.") }
    if 150 <= number < 162 and number % 2 == 0 { text.add(" Flat.") }
    text
  }))
}

test "a brief obsession nests only in one that surrounds it and shares its entries" {
  named =
    families(found()).map(it => "{it.host.word}: {it.guests.map(guest => guest.word).join(" ")}")
  expect named == ["marta: lisbon", "tax: ", "flat: "]
}

expect strongest(found(), 2).map(it => it.word) == ["marta", "lisbon"]
expect strongest(found(), 99).size == 4
