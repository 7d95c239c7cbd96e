import test_tabs { BrowserTab, css, role, wait }
import ./diary { Passage }
import ./helpers { day, illness, walk, walks }
import ./page_helpers {
  erase_diary, first_subject, listed, make_subject, names, open_on, open_with, paste, summary,
  two_months, type_names,
}

with test_tabs

const dad = "Dad, 1 March 2020 to 30 March 2020"

const dads_figures =
  "4 weeks, in 30 of 30 entries. It averaged 1 word in 7, and no other entry uses it."

test "a word's fan begins a subject, whose own fan counts its names and can change them" {
  set_time_limit(120s)
  tab = open_on(illness())
  tab.press_in(css("[data-id^=dad]"), "enter")
  tab.click("Make a subject")
  type_names(tab, ["Father", "Papa"])
  tab.click("Save")
  expect tab.is_focused(css(".sheet")) and tab.count(css(".fan")) == 0
  tab.press_in(dad, "enter")
  expect tab.texts(css(".figures p"))
    == [dads_figures, "Its names: “Dad” 10 times, “Father” 10 times, “Papa” 10 times."]
  expect tab.texts(css(".slip :is(blockquote, mark)")) == ["Dad.", "Dad", "Papa’s.", "Papa’s"]
  tab.click("Read all of 30 March 2020")
  expect tab.texts(css(".reader mark")) == ["Papa’s"]
  tab.press("escape")
  tab.click("Change subject")
  type_names(tab, ["Pa"])
  tab.click("Save")
  expect tab.texts(css(".figures p"))[1].ends_with("“Papa” 10 times, “Pa” 0 times.")
  expect tab.is_focused("Change subject")
}

test "a fan counts only its own burst's uses, and not at all for a single name" {
  set_time_limit(120s)
  tab = open_with(two_months())
  make_subject(tab, ["Marta", "Marta came", "Dr Rao"])
  make_subject(tab, ["the tax"])
  tab.press_in("Marta, 11 January 2020 to 20 January 2020", "enter")
  expect tab.texts(css(".figures p")).last()
    == "Its names: “Marta” 6 times, “Marta came” 6 times, “Dr Rao” 1 time."
  expect tab.texts(css(".slip:first-child mark")) == ["Marta", "Dr. Rao’s"]
  tab.press_in("the tax, 5 February 2020 to 9 February 2020", "enter")
  expect tab.count(css(".figures p")) == 1
}

test "a subject counts a word that's set aside, outlasts a reload, and is erased with the diary" {
  set_time_limit(120s)
  tab = open_on(illness())
  tab.press_in(css("[data-id^=papa]"), "enter")
  tab.click("Set aside")
  make_subject(tab, ["Dad", "Father", "Papa"])
  for is_reloaded in [false, true] {
    if is_reloaded { tab.reload() }
    wait(15s)
    tab.press_in(dad, "enter")
    expect tab.texts(css(".figures p"))[0] == dads_figures
  }

  paste(tab, "4 February 2021\nRang Papa.")
  tab.click("Dismiss")
  tab.click(role(:tab, "Subjects"))
  row = "Dad | Dad, Father, Papa | 31 | 31 | 1 March 2020 | 4 February 2021 | 1"
  expect first_subject(tab) == row

  erase_diary(tab)
  tab.click(role(:tab, "Subjects"))
  expect summary(tab).starts_with("This is a made-up diary") and listed(tab) == []
  expect tab.stored(:local, "subjects") is none
    and tab.stored(:local, "set-aside") == `{"words":[]}`
  tab.click("Undo")
  expect first_subject(tab) == row and summary(tab).contains(" in 401 entries ")
}

test "a sentence that ends in initials is quoted with the next" {
  set_time_limit(120s)
  both = "We flew to the U.S. Tom met us."
  tab = open_on(walks(number => if 60 <= number < 80 { both } else { "" }))
  tab.press_in("Tom, 1 March 2020 to 20 March 2020", "enter")
  expect tab.texts(css(".slip blockquote")) == [both, both]
}

test "a stroke runs across years of silence, if its word is on both sides" {
  set_time_limit(120s)
  first_of_2010 = -3652
  days = List.filled_by(365, at => first_of_2010 + at) + List.filled_by(365, at => at)
  tab = open_on(days.map(number => Passage {
    date: day(number),
    text: if first_of_2010 + 355 <= number < 5 { "{walk} Christmas." } else { walk },
  }))

  expect names(tab) == ["Christmas"]
  tab.press_in("Christmas, 22 December 2010 to 5 January 2020", "enter")
  expect tab.texts(css(".figures p"))[0].starts_with("9 years, in 15 of 15 entries.")
}
