import test_tabs { BrowserTab, css, role }
import ./helpers { illness }
import ./page_helpers { listed, make_subject, names, open_on, open_with, two_months, type_names }

with test_tabs

fn with_dad() -> BrowserTab {
  tab = open_on(illness())
  make_subject(tab, ["Dad", "Father", "Papa"])
  tab.click("Dismiss")
  tab
}

fn chips(tab: BrowserTab) -> List<Text> {
  tab.texts(css(".chip")).map(chip => Text(chip.trim_suffix(" ×")))
}

fn clear_names(tab: BrowserTab) {
  for _ in chips(tab) { tab.click(css(".chip:first-of-type .chip-remove")) }
}

test "a subject takes the place of its words, until it's removed" {
  set_time_limit(120s)
  tab = with_dad()
  expect names(tab) == ["Dad"] and listed(tab) == ["Dad"]
  tab.click("Remove Dad")
  expect names(tab).sorted() == ["Dad", "Father", "Papa"] and listed(tab) == []
  tab.click("Undo")
  expect names(tab) == ["Dad"] and listed(tab) == ["Dad"]
}

test "the form says why it refuses a subject, and keeps what was typed" {
  set_time_limit(120s)
  tab = with_dad()
  before = tab.stored(:local, "subjects")
  tab.click("New subject")
  tab.click("Save")
  expect tab.texts(role(:alert)) == ["A subject needs at least one name."]
  for (name, reason) in [
    ("FATHER’S", "The subject “Dad” already has the name “FATHER’S”."),
    ("?!", "“?!” has no word in it."),
    ("the old man of the sea", "“the old man of the sea” has more than five words."),
  ] {
    type_names(tab, ["Pa", name])
    tab.click("Save")
    expect tab.texts(role(:alert)) == [reason] and chips(tab) == ["Pa", name]
    clear_names(tab)
  }

  tab.click("Cancel")
  expect listed(tab) == ["Dad"] and names(tab) == ["Dad"]
  expect tab.stored(:local, "subjects") == before
}

test "a subject's names can be changed, and changed back by Undo" {
  set_time_limit(120s)
  tab = with_dad()
  tab.click("Change Dad")
  expect chips(tab) == ["Dad", "Father", "Papa"]
  clear_names(tab)
  type_names(tab, ["Papa", "Dad"])
  tab.click("Save")
  expect listed(tab) == ["Papa"] and names(tab).sorted() == ["Father", "Papa"]
  expect tab.is_visible("Papa, 1 March 2020 to 30 March 2020")
  expect tab.is_visible("Father, 2 March 2020 to 29 March 2020")
  tab.click("Undo")
  expect listed(tab) == ["Dad"] and names(tab) == ["Dad"]
}

test "a subject can be made by keyboard, and unmade by Undo" {
  set_time_limit(120s)
  tab = open_with(two_months())
  tab.click(role(:tab, "Subjects"))
  tab.press_in("New subject", "enter")
  expect tab.is_focused("Names")
  tab.type("Names", "the tax, TAX,The Tax")
  tab.press("enter")
  tab.press("enter")
  expect tab.is_focused("New subject") and names(tab) == ["Marta", "the tax"]
  expect tab.is_visible("the tax, TAX")
  tab.click("Undo")
  expect listed(tab) == [] and names(tab) == ["Marta", "tax"]
}

test "a name that's still in the field is saved too" {
  set_time_limit(120s)
  tab = open_with(two_months())
  tab.click(role(:tab, "Subjects"))
  tab.click("New subject")
  tab.type("Names", `Tom "Ginger" Hale, "Hale, Tom"`)
  tab.click("Save")
  expect listed(tab) == [`Tom "Ginger" Hale`]
  expect tab.is_visible(`Tom "Ginger" Hale, "Hale, Tom"`)
}

test "Undo says so if another subject has taken a name meanwhile" {
  set_time_limit(120s)
  tab = open_with(two_months())
  make_subject(tab, ["Marta", "M"])
  tab.click("Dismiss")
  tab.click("Remove Marta")
  make_subject(tab, ["m"])
  tab.click(css(".toast:last-child button", text: "Undo"))
  expect tab.is_visible(
    "A change to a subject can’t be undone. The subject “m” already has the name “M”."
  )
  expect listed(tab) == ["m"]
}
