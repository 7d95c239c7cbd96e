import test_tabs { css, role, wait }
import ./helpers { day, ordinary }
import ./page_helpers {
  erase_diary, listed, make_subject, names, open_sample, open_with, paste, two_months, type_names,
}

with test_tabs

test "the index has each obsession's dates and figures" {
  tab = open_with(two_months())
  expect tab.texts(css("tbody tr:nth-child(1) > *"))
    == ["Marta", "11 January 2020", "15 January 2020", "20 January 2020", "10 days", "9"]
  expect tab.texts(css("tbody button")) == ["Marta", "tax"]
}

test "the index opens an obsession that's outside the months shown" {
  tab = open_with(two_months())
  tab.press_in("First month", "right")
  expect names(tab) == ["tax"]
  tab.click(css("tbody button", text: "Marta"))
  expect names(tab) == ["Marta", "tax"] and tab.texts(css(".caption h2")) == ["Marta"]
}

test "the index opens an obsession that was too faint to draw" {
  entries = List.filled_by(214, at => "{day(at)} {ordinary} Topic{(at + 3) / 7}.")
  tab = open_with(entries.join("\n"))
  expect names(tab).size == 30 and not names(tab).has("Topic0")
  tab.click(css("tbody button", text: "Topic0"))
  expect names(tab).has("Topic0") and tab.texts(css(".caption h2")) == ["Topic0"]
}

test "a word that's set aside stays away until it's brought back" {
  tab = open_with(two_months())
  tab.click(css("[data-id^=marta]"))
  tab.click("Set aside")
  tab.reload()
  wait(3s)
  expect names(tab) == ["tax"] and tab.texts(css("tbody button")) == ["tax"]
  tab.click("Bring back “marta”")
  expect names(tab) == ["Marta", "tax"]
}

test "setting a word aside can be undone" {
  tab = open_with(two_months())
  tab.click(css("[data-id^=marta]"))
  tab.click("Set aside")
  expect names(tab) == ["tax"]
  tab.click("Undo")
  expect names(tab) == ["Marta", "tax"]
}

test "erasing the diary forgets the words that were set aside" {
  tab = open_with(two_months())
  tab.click(css("[data-id^=marta]"))
  tab.click("Set aside")
  expect tab.stored(:local, "set-aside") == `{"words":["marta"]}`
  erase_diary(tab)
  expect tab.stored(:local, "set-aside") == `{"words":[]}`
}

test "a word that was set aside in the sample is still drawn for a real diary" {
  tab = open_sample()
  tab.click(css("[data-id^=dad]"))
  tab.click("Set aside")
  paste(tab, two_months().replace("Marta", "Dad"))
  wait(3s)
  expect names(tab) == ["Dad", "tax"]
}

test "a row of either table can be found by any word or date that it shows" {
  set_time_limit(120s)
  tab = open_with(two_months())
  (listing, columns) = each(("Index of obsessions", 4), ("Entries", 1))
  tab.click(role(:tab, listing))
  cells = tab.texts(css("tbody tr:first-child > *"))
  for shown in cells[..columns] {
    tab.type(css("input[type=search]"), shown)
    wait(1s)
    expect tab.texts(css("tbody button")).has(cells[0])
  }
}

test "both tables show a subject under its label, and the index finds it by any name" {
  set_time_limit(120s)
  tab = open_with(two_months())
  make_subject(tab, ["Money", "the tax", "Inland Revenue"])
  tab.click(role(:tab, "Entries"))
  tab.type(css("input[type=search]"), "5 February")
  wait(1s)
  expect tab.texts(css("tbody tr:first-child > *"))[..2] == ["5 February 2020", "Money"]
  tab.click(role(:tab, "Index of obsessions"))
  expect listed(tab) == ["Marta", "Money"]
  tab.type(css("input[type=search]"), each("tax", "inland revenue"))
  wait(1s)
  expect listed(tab) == ["Money"]
}

test "a subject is set aside apart from its words, and stays so through a change or an Undo" {
  set_time_limit(120s)
  tab = open_with(two_months())
  tab.click(css("[data-id^=marta]"))
  tab.click("Set aside")
  make_subject(tab, ["Marta"])
  tab.press_in("Marta, 11 January 2020 to 20 January 2020", "enter")
  tab.click("Set aside")
  tab.click("Change Marta")
  type_names(tab, ["M"])
  tab.click("Save")
  expect names(tab) == ["tax"]
  wait(1m)
  tab.click("Remove Marta")
  tab.click(role(:tab, "Index of obsessions"))
  expect tab.texts(css(".set-aside button")) == ["Bring back “marta”"]
  tab.click("Undo")
  expect names(tab) == ["tax"]
  tab.click("Bring back “Marta”")
  expect names(tab) == ["Marta", "tax"]
}
