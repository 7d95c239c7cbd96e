fn judged(counts: [(Size, Size)], first: Size, last: Size) -> Burst? {
  trail = counts.map(((uses, words)) => Share { uses, words })
  judge(trail, Stretch { first, last }, Stretch { first: 0, last: trail.size - 1 })
}

test "three times the usual share is a burst, and a little less isn't" {
  burst = judged([(1, 100), (3, 100), (3, 100), (2, 200)], 1, 2)
  expect burst?.inside == Average { parts: 60_000_000, entries: 2 }
  expect burst?.outside == Average { parts: 20_000_000, entries: 2 }
  expect judged([(1, 100), (3, 100), (3, 101), (2, 200)], 1, 2) is none
}

test "many more uses in much longer entries aren't a burst" {
  expect judged([(1, 100), (50, 5000), (50, 5000), (1, 100)], 1, 2) is none
}

test "one entry isn't a burst, even with a silent neighbor" {
  expect judged([(0, 100), (90, 100), (0, 100)], 1, each(1, 2)) is none
}

test "the whole diary isn't a burst, since there's nothing to compare it with" {
  expect judged([(5, 10), (5, 10)], 0, 1) is none
}

test "a very long entry elsewhere doesn't make a burst of a small rise" {
  expect judged([(1, 100), (1, 100), (2, 100), (2, 100), (1, 100), (0, each(100, 90_000))], 2, 3)
    is none
}
