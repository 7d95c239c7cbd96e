import test_tabs { css, open_blank_tab, open_tab, role, wait }
import ./helpers { courtship, hive, visit, walks }
import ./page_helpers {
  first_subject, make_subject, names, open_on, open_with, paste, summary, two_months,
}

with test_tabs

test "a subject with no stroke has its figures, and all of its sentences" {
  set_time_limit(120s)
  tab = open_on(courtship())
  expect names(tab).has("Mr") and names(tab).has("Hale")
  make_subject(tab, ["Tom", "Mr Hale"])
  expect names(tab) == []
  expect first_subject(tab)
    == "Tom | Tom, Mr Hale | 400 | 400 | 1 January 2020 | 3 February 2021 | 0"
  tab.press_in("Tom", "enter")
  expect tab.is_visible("400 sentences, oldest first.")
  expect tab.texts(css(".sentence :is(button, blockquote, mark)"))[..4]
    == ["1 January 2020", "Mr. Hale.", "Mr. Hale", "2 January 2020"]
  tab.scroll_by("Sentences", 0, 100_000)
  wait(1s)
  expect tab.texts(css(".sentence")).last() == "3 February 2021 Tom."
}

test "a sentence with a title or initials is quoted whole, and is a use of its subject" {
  set_time_limit(120s)
  (sentence, word, name) = each(
    ("“Mr. Hale is here,” she said.", "hale", "Mr. Hale"),
    ("Read C.S. Lewis all day.", "lewis", "C.S. Lewis"),
  )
  tab = open_on(walks(number => if 60 <= number < 80 { sentence } else { "" }))
  tab.click(css("[data-id='{word} 2020-03-01']"))
  expect tab.texts(css(".slip blockquote")) == [sentence, sentence]
  tab.press("escape")
  make_subject(tab, [name])
  expect first_subject(tab) == "{name} | {name} | 20 | 20 | 1 March 2020 | 20 March 2020 | 1"
}

test "a phrase has its own stroke, and the diary has as many words as before" {
  set_time_limit(120s)
  tab = open_on(visit())
  make_subject(tab, ["New York"])
  expect summary(tab) == "Your diary has 1 obsession in 400 entries and 3,241 words."
  expect first_subject(tab) == "New York | New York | 20 | 20 | 1 June 2020 | 20 June 2020 | 1"
  expect tab.is_visible("New York, 1 June 2020 to 20 June 2020")
}

test "a sentence's date opens its entry, with the subject marked" {
  set_time_limit(120s)
  tab = open_on(hive())
  make_subject(tab, ["bees", "bee", "hive", "Bees"])
  expect first_subject(tab) == "bees | bees, bee, hive | 4 | 1 | 1 July 2020 | 1 July 2020 | 0"
  tab.click("bees")
  expect tab.texts(css(".sentence blockquote")) == ["Bee, bees, hive, bees."]
  tab.press_in("Read all of 1 July 2020", "enter")
  expect tab.texts(css(".reader :is(h2, mark)")) == ["1 July 2020", "Bee", "bees", "hive", "bees"]
  tab.press("escape")
  expect tab.is_focused("Read all of 1 July 2020")
  tab.press("escape")
  expect tab.count(css(".following")) == 0 and tab.is_focused("bees")
}

test "a subject that's never used says so" {
  set_time_limit(120s)
  tab = open_with("2019-03-04 Rain.")
  make_subject(tab, ["Snow"])
  expect first_subject(tab) == "Snow | Snow | 0 | 0 | — | — | 0"
  tab.click("Snow")
  expect tab.is_visible("No sentence uses it yet.")
}

test "the sentences follow what's done in another tab" {
  set_time_limit(120s)
  (tab, other) = (open_with("2019-03-04 A long day of rain.\n2019-03-05 Rain!"), open_tab("/"))
  make_subject(tab, ["rain"])
  tab.click("rain")
  other.click(role(:tab, "Entries"))
  other.click("Delete 4 March 2019")
  wait(1s)
  expect tab.texts(css(".sentence > *")) == ["5 March 2019", "Rain!"]
  other.click(role(:tab, "Subjects"))
  other.click("Remove rain")
  wait(1s)
  expect tab.count(css(".following")) == 0
}

test "all that shows a subject fits a phone" {
  set_time_limit(120s)
  tab = open_with(two_months())
  tab.resize(360, 740)
  long = "Donaudampfschifffahrtsgesellschaftskapitänswitwe of Vienna"
  make_subject(tab, [long, "Marta"])
  expect not tab.overflows_horizontally(css("html"))
  tab.click("Dismiss")
  tab.click("Change {long}")
  expect not tab.overflows_horizontally(css(".subject-form"))
  tab.click("Cancel")
  tab.click(long)
  expect not tab.overflows_horizontally(css(".following"))
  tab.click("Close")
  tab.press_in(css("[data-id^=subject]"), "enter")
  expect not tab.overflows_horizontally(css(".caption"))
  tab.click("Set aside")
  tab.click(role(:tab, "Index of obsessions"))
  expect tab.count(css(".set-aside")) == 1 and not tab.overflows_horizontally(css("html"))
}

test "both buttons in a subject's row are whole, even at the size that a finger needs" {
  set_time_limit(120s)
  tab = open_blank_tab()
  if each(false, true) { tab.add_touch_screen() }
  tab.visit("/")
  paste(tab, "2019-03-04 Rain.")
  tab.click("Dismiss")
  make_subject(tab, ["Rain"])
  for width in [1280, 1920, 800, 360] {
    tab.resize(width, 800)
    cell = tab.bounding_box(css(".appendix td:has(.buttons)"))
    for button in [tab.bounding_box("Change Rain"), tab.bounding_box("Remove Rain")] {
      expect cell.x <= button.x and button.x + button.width <= cell.x + cell.width
    }
  }
}

test "a name is used across a comma, and only with its words in order" {
  set_time_limit(120s)
  tab = open_with("2019-03-04 Wrote to Hale, Tom. Saw Tom Hale.")
  make_subject(tab, ["Hale Tom"])
  expect first_subject(tab) == "Hale Tom | Hale Tom | 1 | 1 | 4 March 2019 | 4 March 2019 | 0"
  tab.press_in("Hale Tom", "enter")
  expect tab.texts(css(".sentence blockquote")) == ["Wrote to Hale, Tom."]
}
