import test_tabs { BrowserTab, css, open_tab, role, wait }
import ./page_helpers { erase_diary, listed, open_with, paste, summary, two_months }

with test_tabs

fn open_entries() -> BrowserTab {
  tab = open_with("5 March 2019\nA heron at the weir.\n4 March 2019\nRain.")
  tab.click(role(:tab, "Entries"))
  tab
}

test "entries are listed in order, and can be searched and read" {
  set_time_limit(120s)
  tab = open_entries()
  expect tab.texts(css("tbody tr > *"))
    == ["4 March 2019", "", "1", "", "5 March 2019", "", "5", ""]
  tab.type(css("input[type=search]"), "heron")
  wait(1s)
  expect listed(tab) == ["5 March 2019"]
  tab.click("5 March 2019")
  expect tab.texts(css(".reader blockquote")) == ["A heron at the weir."]
}

test "an entry can be found by its date, as that's shown" {
  set_time_limit(120s)
  tab = open_entries()
  tab.type(css("input[type=search]"), "5 March 2019")
  wait(1s)
  expect listed(tab) == ["5 March 2019"]
}

test "an entry names the obsessions that it takes part in" {
  tab = open_with(two_months())
  tab.click(role(:tab, "Entries"))
  expect tab.texts(css("tbody tr > :nth-child(2)"))[9..15]
    == ["", "Marta", "Marta", "Marta", "", "Marta"]
}

test "an entry that takes part in two obsessions names both" {
  tab = open_with(two_months().replace("Marta came again", "Marta came with Otto"))
  tab.click(role(:tab, "Entries"))
  expect tab.texts(css("tbody tr > :nth-child(2)"))[10..13]
    == ["Marta", "Marta, Otto", "Marta, Otto"]
}

test "deleting an entry can be undone" {
  tab = open_entries()
  tab.click("Delete 4 March 2019")
  expect listed(tab) == ["5 March 2019"]
  tab.click("Undo")
  expect listed(tab) == ["4 March 2019", "5 March 2019"]
}

test "undoing a deletion keeps what another tab has written for that day since" {
  set_time_limit(120s)
  (tab, other) = (open_entries(), open_tab("/"))
  tab.click("Delete 4 March 2019")
  wait(1s)
  paste(other, "4 March 2019\nSnow.")
  wait(1s)
  tab.click("Undo")
  tab.click("4 March 2019")
  expect tab.texts(css(".reader blockquote")) == ["Rain. Snow."]
}

test "a copy has every entry, in a form that can be pasted back" {
  tab = open_entries()
  tab.click("Save a copy")
  expect tab.downloads().map(file => file.text())
    == ["2019-03-04\nRain.\n\n2019-03-05\nA heron at the weir.\n\n"]
}

test "erasing asks first, and then leaves only the sample" {
  set_time_limit(120s)
  tab = open_entries()
  tab.click("Erase my diary")
  tab.click("Cancel")
  expect listed(tab).size == 2
  erase_diary(tab)
  wait(1s)
  tab.reload()
  expect summary(tab).starts_with("This is a made-up diary")
}
