import test_tabs { BrowserTab, css, open_tab, role, wait }
import ./helpers { pieces_of }
import ./page_helpers {
  erase_diary, names, open_with, paste, saved_copy, start_pasting, summary, two_months,
}

with test_tabs

test "a pasted diary replaces the sample, and is there after a reload and in another tab" {
  set_time_limit(120s)
  (tab, other) = (open_tab("/"), open_tab("/"))
  start_pasting(tab, two_months())
  expect tab.texts(css(".preview")) == ["60 entries, from 1 January 2020 to 29 February 2020."]
  tab.click("Add to my diary")
  wait(1s)
  tab.reload()
  wait(3s)
  for each_tab in [tab, other] {
    expect summary(each_tab) == "Your diary has 2 obsessions in 60 entries and 790 words."
    expect names(each_tab) == ["Marta", "tax"]
  }
}

test "pasting the same diary again adds only what's new" {
  tab = open_with(two_months())
  paste(tab, two_months())
  expect tab.is_visible("Your diary already has all of that.")
  paste(tab, "{two_months()} Then bed.\n2020-03-01\nSpring.")
  expect tab.is_visible("Added 1 entry, and added to 1 other.")
  expect summary(tab) == "Your diary has 2 obsessions in 61 entries and 793 words."
  tab.click("Undo")
  expect summary(tab) == "Your diary has 2 obsessions in 60 entries and 790 words."
}

test "what can't be dated stays in the form until it's mended" {
  tab = open_tab("/")
  start_pasting(tab, "28 Feb 2019\nSnow.\n29 Feb 2019\nA thaw.")
  expect tab.texts(css(".leftovers li")) == ["“29 Feb 2019” isn’t a day in the calendar."]
  tab.click("Add to my diary")
  expect tab.value("Dated entries") == "29 Feb 2019\nA thaw." and tab.is_disabled("Add to my diary")
  tab.type("Dated entries", "1 Mar 2019\nA thaw.")
  tab.click("Add to my diary")
  expect summary(tab) == "Your diary has 0 obsessions in 2 entries and 3 words."
}

const needs_date = "“Tuesday” needs a day, a month and a year in four figures."

fn mend(tab: BrowserTab, heading: Str, mended: Str) {
  tab.type("Dated entries", tab.value("Dated entries").replace_first(heading, mended))
}

test "mending one Tuesday leaves the other in the form" {
  set_time_limit(120s)
  tab = open_tab("/")
  paste(
    tab,
    "Monday 4 March 2019\nRain.\n\nTuesday\nSnow.\n\nMonday 11 March 2019\nFog.\n\nTuesday\nMarta came.",
  )
  expect tab.texts(css(".leftovers li")) == [needs_date, needs_date]
  mend(tab, "Tuesday", "Tuesday 5 March 2019")
  expect tab.texts(css(".leftovers li")) == [needs_date]
  tab.click("Add to my diary")
  expect tab.value("Dated entries") == "Tuesday\nMarta came."
  mend(tab, "Tuesday", "Tuesday 12 March 2019")
  tab.click("Add to my diary")
  expect summary(tab) == "Your diary has 0 obsessions in 4 entries and 5 words."
  expect pieces_of(saved_copy(tab))
    == ["2019-03-04 Rain.", "2019-03-05 Snow.", "2019-03-11 Fog.", "2019-03-12 Marta came."]
}

test "mending a month leaves the Tuesday below it in the form, which says why" {
  set_time_limit(120s)
  tab = open_tab("/")
  paste(tab, "5 Febuary 2019\nRain.\n\nMonday 11 February 2019\nSnow.\n\nTuesday\nMarta came.")
  mend(tab, "Febuary", "February")
  tab.click("Add to my diary")
  expect tab.value("Dated entries") == "Tuesday\nMarta came."
  expect tab.texts(css(".leftovers li")) == [needs_date]
  tab.press("escape")
  expect pieces_of(saved_copy(tab)) == ["2019-02-05 Rain.", "2019-02-11 Snow."]
}

test "a heading that gives no single whole date stays in the form, which says why" {
  set_time_limit(120s)
  (heading, reason) = each(
    ("Tuesday 5th", "needs a day, a month and a year in four figures"),
    ("Tue 5/3", "needs a day, a month and a year in four figures"),
    ("5–6 March 2019", "is a range of days, and needs a single date"),
  )
  tab = open_tab("/")
  start_pasting(tab, "4 March 2019\nRain.\n\n{heading}\nSun.")
  expect tab.texts(css(".leftovers li")) == ["“{heading}” {reason}."]
  tab.click("Add to my diary")
  expect tab.value("Dated entries") == "{heading}\nSun."
  tab.press("escape")
  tab.click(role(:tab, "Entries"))
  tab.click("4 March 2019")
  expect tab.texts(css(".reader blockquote")) == ["Rain."]
}

test "dates that could be read either way have to be explained" {
  tab = open_tab("/")
  start_pasting(tab, "1/2/2019\nSnow.\n1/3/2019\nA thaw.")
  expect tab.is_disabled("Add to my diary")
  tab.click("April 3")
  expect tab.texts(css(".preview")) == ["2 entries, from 2 January 2019 to 3 January 2019."]
  tab.click("4 March")
  expect tab.texts(css(".preview")) == ["2 entries, from 1 February 2019 to 1 March 2019."]
  expect not tab.is_disabled("Add to my diary")
}

test "one date that can only be read one way settles the others" {
  tab = open_tab("/")
  start_pasting(tab, "1/2/2019\nSnow.\n1/13/2019\nA thaw.")
  expect tab.is_checked("April 3")
  expect tab.texts(css(".preview")) == ["2 entries, from 2 January 2019 to 13 January 2019."]
}

test "a date that can only have its day first settles the others too" {
  tab = open_tab("/")
  start_pasting(tab, "1/2/2019\nSnow.\n13/2/2019\nA thaw.")
  expect tab.is_checked("4 March")
  expect tab.texts(css(".preview")) == ["2 entries, from 1 February 2019 to 13 February 2019."]
}

test "every leftover stays in the form, and is still read in the order that was settled" {
  set_time_limit(120s)
  tab = open_tab("/")
  start_pasting(tab, "Notes\n1/13/2019\nSnow.\n2/3/19\nA thaw.\nTuesday 5th\nRain.\nMarch 8\nSun.")
  expect tab.texts(css(".leftovers li")).last() == "And 1 more."
  tab.click("Add to my diary")
  expect tab.value("Dated entries")
    == "Notes\n\n2/3/19\nA thaw.\n\nTuesday 5th\nRain.\n\nMarch 8\nSun."
  tab.type("Dated entries", "2/3/2019\nA thaw.")
  expect tab.texts(css(".preview")) == ["1 entry, for 3 February 2019."]
}

test "closing the form keeps the draft, and saves nothing" {
  tab = open_tab("/")
  start_pasting(tab, "2019-03-04 Half a tho")
  tab.press("escape")
  expect summary(tab).starts_with("This is a made-up diary")
  tab.click("Paste your own diary")
  expect tab.value("Dated entries") == "2019-03-04 Half a tho"
}

test "dropped files join the draft, but an undated one doesn't take another's date" {
  set_time_limit(120s)
  tab = open_tab("/")
  tab.click("Paste your own diary")
  tab.add_file("2019.txt", "text/plain", "4 March 2019\nRain.".bytes)
  tab.add_file("recipes.txt", "text/plain", "Take six eggs.".bytes)
  tab.add_file("2019-03-05.md", "text/plain", "Sun.".bytes)
  tab.drop_files("Dated entries", ["2019.txt", "recipes.txt", "2019-03-05.md"])
  expect tab.value("Dated entries") == "4 March 2019\nRain.\n\n2019-03-05\nSun."
  expect tab.has_text(css(".toast"), "Left out recipes.txt.")
}

// Saves a copy, erases the diary and pastes the copy. Returns that copy, and one that's saved
// after.
fn restore_from_copy(tab: BrowserTab) -> List<Text> {
  tab.click(role(:tab, "Entries"))
  tab.click("Save a copy")
  erase_diary(tab)
  paste(tab, tab.downloads()[0].text())
  tab.click("Save a copy")
  tab.downloads().map(file => file.text())
}

test "a sentence under a place and a date is quoted with that date" {
  set_time_limit(120s)
  entries = List.filled_by(60, at => match at + 1 {
    10..=15 => "{at + 1} March 2019\nMarta came to supper."
    16..=19 => "Lisbon, {at + 1} March 2019\nMarta showed me the town."
    20 => "Lisbon, 20 March 2019\nSaid goodbye to Marta at the airport."
    32..=60 => "{at - 30} April 2019\nWalked the dog and cooked supper."
    else => "{at + 1} March 2019\nWalked the dog and cooked supper."
  })

  tab = open_tab("/")
  start_pasting(tab, entries.join("\n\n"))
  expect tab.texts(css(".preview")) == ["60 entries, from 1 March 2019 to 29 April 2019."]
  tab.click("Add to my diary")
  tab.click("Finish drawing")
  tab.click(css("[data-id^=marta]"))
  expect tab.texts(css(".slip h3")).last() == "End"
  expect tab.texts(css(".slip blockquote")).last() == "Said goodbye to Marta at the airport."
  expect tab.texts(css(".slip figcaption")).last() == "20 March 2019"
  copies = restore_from_copy(tab)
  expect copies[1] == copies[0]
}

test "pasting a diary adds nothing once it has been opened as a Windows file" {
  set_time_limit(120s)
  tab = open_tab("/")
  tab.click("Paste your own diary")
  tab.add_file("2019.txt", "text/plain", "4 March 2019\r\nRain.\r\nMore rain.".bytes)
  tab.drop_files("Dated entries", ["2019.txt"])
  tab.click("Add to my diary")
  paste(tab, "4 March 2019\nRain.\nMore rain.")
  expect summary(tab) == "Your diary has 0 obsessions in 1 entry and 3 words."
}

const linked_notes = [
  ("2019-03-04.md", "[[2019-03-03]] | [[2019-03-05]]\n\nMet Marta."),
  ("2019-03-05.md", "<< [[2019-03-04]] | [[2019-03-06]] >>\n\nRain."),
  ("2019-03-06.md", "Sun.\n\n[[2019-03-07]]\n\nSnow later."),
]

fn start_opening(files: [(Str, Str)]) -> BrowserTab {
  tab = open_tab("/")
  tab.click("Paste your own diary")
  for (name, text) in files { tab.add_file(name, "text/plain", text.bytes) }

  tab.drop_files("Dated entries", files.map(file => file.0))
  tab
}

test "a daily note is its own day's entry, with its links as they were written" {
  set_time_limit(120s)
  tab = start_opening(linked_notes)
  expect tab.texts(css(".preview")) == ["3 entries, from 4 March 2019 to 6 March 2019."]
  tab.click("Add to my diary")
  copies = restore_from_copy(tab)
  expect pieces_of(copies[0]) == linked_notes.map(((name, text)) => "{name[..10]} {text}")
  expect copies[1] == copies[0]
}

test "a Markdown link on a later line of a note stays in its entry, and in a copy" {
  set_time_limit(120s)
  note = "Rain.\n\n[4 March 2019](2019-03-04.md)\n\nMarta came."
  tab = start_opening([("2019-03-05.md", note)])
  expect tab.texts(css(".preview")) == ["1 entry, for 5 March 2019."]
  tab.click("Add to my diary")
  copies = restore_from_copy(tab)
  expect pieces_of(copies[0]) == ["2019-03-05 {note}"]
  expect copies[1] == copies[0]
}

test "a file that's named for a day still goes by its other headings" {
  tab = start_opening([("2019-03-31.txt", "1 March 2019\nSnow.\n2 March 2019\nThaw.")])
  expect tab.texts(css(".preview")) == ["2 entries, from 1 March 2019 to 2 March 2019."]
}

// `mend` types the whole text afresh, which would make a note's links into pasted text.
fn end_first_line_with(tab: BrowserTab, text: Str) {
  tab.press_in("Dated entries", "ctrl+home")
  tab.press("end")
  tab.paste("Dated entries", text)
}

test "a link stays a link in writing that's handed back and mended" {
  set_time_limit(120s)
  tab = start_opening([("2019-03-04.md", "[[2019-03-03]]\nSun.\nMarch 5\n[[2019-03-06]]\nRain.")])
  tab.click("Add to my diary")
  expect tab.value("Dated entries") == "March 5\n[[2019-03-06]]\nRain."
  end_first_line_with(tab, " 2019")
  expect tab.value("Dated entries") == "March 5 2019\n[[2019-03-06]]\nRain."
  expect tab.texts(css(".preview")) == ["1 entry, for 5 March 2019."]
}

test "a note that's opened below a piece to mend keeps its link and its weekday" {
  set_time_limit(120s)
  note = "[[2019-03-11]]\nTuesday\nFog."
  tab = open_tab("/")
  paste(tab, "Monday 4 March 2019\nRain.\n\nTuesday\nSnow.")
  tab.add_file("2019-03-12.md", "text/plain", note.bytes)
  tab.drop_files("Dated entries", ["2019-03-12.md"])
  expect tab.texts(css(".preview")) == ["1 entry, for 12 March 2019."]
  expect tab.texts(css(".leftovers li")) == [needs_date]
  end_first_line_with(tab, " 5 March 2019")
  tab.click("Add to my diary")
  expect pieces_of(saved_copy(tab)) == ["2019-03-04 Rain.", "2019-03-05 Snow.", "2019-03-12 {note}"]
}

test "what one paste repeats under a date is kept once" {
  tab = open_with(
    "4 March 2019\nMigraine.\n4 March 2019\nMigraine.\n"
      + "5 March 2019\nTired. Bed early.\n5 March 2019\nTired."
  )
  expect pieces_of(saved_copy(tab)) == ["2019-03-04 Migraine.", "2019-03-05 Tired. Bed early."]
}
