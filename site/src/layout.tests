import ./helpers { day, diary_of, lexicon_of, ordinary }

type Start = Int where 0 <= it < 200
type Length = Int where 3 <= it <= 70

test "no two marks overlap, and each is on the sheet" (spells: List<(Start, Length)>) {
  diary = diary_of(200, number => {
    var text = Text(ordinary)
    for at, (start, length) in spells {
      if start <= number < start + length { text.add(" word{at}") }
    }

    text
  })

  found = obsessions.find(diary)
  for width in [340.0, 1200.0] {
    blooms = arrange(nesting.families(found), Scale { from: day(0), to: day(199), width })
    boxes = blooms.flat_map(bloom => bloom.marks()).map(it => it.box)
    expect boxes.size == found.size
    for at, box in boxes {
      expect box.x >= 0.0 and box.x + box.width <= width + 0.001
      expect box.y > 0.0 and bottom(box) < height(blooms)
      expect not boxes[..at].any(other => other.overlaps(box))
    }
  }
}

test "a label of five long words is written small enough for a phone" {
  diary =
    diary_of(60, number => if 10 <= number < 20 { "{ordinary} Marta." } else { Text(ordinary) })
  found = obsessions.find(diary.with_names_joined(lexicon_of([
    "Great Aunt Margaret of Wolverhampton, Marta",
  ])))
  marks = [340.0, 1200.0].map(
    width => arrange(nesting.families(found), Scale { from: day(0), to: day(59), width })[0].host
  )
  expect marks[0].box.x >= 0.0 and marks[0].box.x + marks[0].box.width <= 340.001
  expect marks[0].font_size < 18.0 and marks[1].font_size == 21.0
}
