test "a weekday with its day can be written in many ways" {
  line = each(
    "Tuesday 5th",
    "Tue 05.03.",
    "tue 5-3",
    "Weds 6th",
    "Tuesday 5th 2019",
    "Tuesday (5th):",
    "**Tuesday** 5",
    "5/3, Tuesday",
    "Tuesday: the 5th of March",
  )
  expect read(line) == Written.no_year
}

test "a range of days can be written in many ways" {
  line = each(
    "5th–6th",
    "5/3 - 6/3",
    "5-6/3/2019",
    "5/6 March 2019",
    "5 & 6 March",
    "Sat–Sun",
    "Tue 5 – Wed 6 March 2019",
    "Tue–Wed, 5–6 March",
    "From 28 February to 2 March 2019",
    "Feb 28 - Mar 2, 2019",
    "4-MAR-2019 to 5-MAR-2019",
  )
  expect read(line) == Written.range
}

test "a whole date, a score, a time or a sentence is neither" {
  line = each(
    "",
    "Sun.",
    "2019-03-05",
    "5-3-2019",
    "Tuesday – 5 March 2019",
    "5 March 2019 - Sun",
    "5/3/2019 - 8/10",
    "2019-03-05 - 7",
    "2-1",
    "10.30-11.30",
    "Tuesday 5:30",
    "Tuesday 18.45",
    "Sat until 11.",
    "Tuesday 5th was wet.",
    "March–April 2019",
  )
  expect read(line) is none
}
