import ./helpers { pieces_of, with_file }

expect with_file("2019-03-04 Rain.", "trip.txt", "Lisbon, 5 March 2019\nSun.")
  == "2019-03-04 Rain.\n\nLisbon, 5 March 2019\nSun."

test "a file that begins with a weekday and its day is dated by its name, if they agree" {
  (name, date) =
    each(("2019-03-05.md", "2019-03-05"), ("2019-03-06.md", "no_year"), ("notes.md", "no_year"))
  draft = with_file("2019-03-04 Rain.", name, "# Tuesday 5th\nSun.") else panic("it was left out")
  expect pieces_of(draft) == ["2019-03-04 Rain.", "{date} # Tuesday 5th\nSun."]
}

fn opened_after_rain(name: Str, text: Str) -> List<Text> {
  pieces_of(with_file("4 March 2019\nRain.", name, text) else panic("it was left out"))
}

test "a file of one line a day doesn't fall under the last date of the file before" {
  expect opened_after_rain("summer.txt", "9 July 2019 saw Marta\n10 July 2019 sun")
    == ["2019-03-04 Rain.", "2019-07-09 saw Marta", "2019-07-10 sun"]
}

test "a daily note whose title repeats its date, with no year, is dated by its name" {
  title = each("# Tuesday, March 5", "5 March")
  expect opened_after_rain("2019-03-05.md", "{title}\nSun.")
    == ["2019-03-04 Rain.", "2019-03-05 {title}\nSun."]
}

// A handed-back piece can begin with a weekday alone, but a file can't.
expect with_file("2019-03-04 Rain.", "notes.txt", "Tuesday\nSun.") is none
