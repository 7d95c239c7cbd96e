fn judged(counts: [(Size, Size)], first: Size, last: Size) -> Burst? {
  trail = counts.map(((uses, words)) => Share { uses, words })
  daily = List.filled(trail.size, Weight(2))
  judge(trail, daily, Stretch { first, last }, Stretch { first: 0, last: trail.size - 1 })
}

test "three times the usual share is a burst, and a little less isn't" {
  burst = judged([(1, 100), (3, 100), (3, 100), (2, 200)], 1, 2)
  expect burst?.inside == Average { parts: 120_000_000, tally: 1200, time: 4 }
  expect burst?.outside == Average { parts: 40_000_000, tally: 600, time: 4 }
  expect judged([(1, 100), (3, 100), (3, 101), (2, 200)], 1, 2) is none
}

test "many more uses in much longer entries aren't a burst" {
  expect judged([(1, 100), (50, 5000), (50, 5000), (1, 100)], 1, 2) is none
}

test "twice the usual uses are needed too, however short the entries are" {
  expect judged([(1, 100), (2, 10), (2, 10), (1, 100)], 1, 2) is not none
  expect judged([(100, 9000), (200, 900), (199, 900), (100, 9000)], 1, 2) is none
}

test "one entry isn't a burst, even with a silent neighbor" {
  expect judged([(0, 100), (90, 100), (0, 100)], 1, each(1, 2)) is none
}

test "the whole diary isn't a burst, since there's nothing to compare it with" {
  expect judged([(5, 10), (5, 10)], 0, 1) is none
}

test "a very long entry elsewhere doesn't make a burst of a small rise" {
  expect judged([(1, 100), (1, 100), (2, 100), (2, 100), (1, 100), (0, each(100, 90_000))], 2, 3)
    is none
}

test "an entry counts for as long as it stands for" {
  trail = [3, 3, 2, 0].map(uses => Share { uses, words: 100 })
  (stretch, whole) = (Stretch { first: 0, last: 1 }, Stretch { first: 0, last: 3 })
  expect judge(trail, [2, 2, 14, 14], stretch, whole) is not none
  expect judge(trail, [2, 2, 15, 14], stretch, whole) is none
}
