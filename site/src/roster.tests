import test_tabs { BrowserTab, css, open_tab, role, wait }
import ./page_helpers {
  erase_diary, listed, make_subject, names, open_sample, open_with, paste, summary, two_months,
  type_names,
}

with test_tabs

fn subjects_in(tab: BrowserTab) -> List<Text> {
  tab.click(role(:tab, "Subjects"))
  listed(tab)
}

fn with_marta() -> BrowserTab {
  tab = open_with(two_months())
  make_subject(tab, ["Marta K", "Marta"])
  tab.click("Dismiss")
  tab
}

test "subjects that are tried on the made-up diary last until she adds her own" {
  set_time_limit(120s)
  tab = open_sample()
  make_subject(tab, ["Marta", "tax"])
  tab.reload()
  wait(1s)
  expect subjects_in(tab) == ["Marta"]
  paste(tab, two_months())
  wait(3s)
  expect subjects_in(tab) == [] and names(tab) == ["Marta", "tax"]
  expect tab.stored(:local, "subjects") == `{"subjects":{}}`
}

test "undoing an erase brings back her subjects, in place of any that were tried meanwhile" {
  set_time_limit(120s)
  tab = with_marta()
  before = tab.stored(:local, "subjects")
  erase_diary(tab)
  expect subjects_in(tab) == [] and tab.stored(:local, "subjects") is none
  make_subject(tab, ["Marta"])
  tab.click(css(".toast:last-child button", text: "Undo"))
  expect subjects_in(tab) == ["Marta K"] and tab.stored(:local, "subjects") == before
}

test "erasing leaves no names stored, even those that couldn't be read" {
  set_time_limit(120s)
  tab = open_with("2019-03-04 Rain.")
  tab.store(
    :local,
    "subjects",
    each(`{"subjects":{"1":{"names":["Dad`, `{"subjects":{},"later":"Dad"}`),
  )
  wait(1s)
  if each(false, true) { make_subject(tab, ["Rain"]) }
  erase_diary(tab)
  expect ["subjects", "subjects.unread", "subjects.replaced"].all(
    key => tab.stored(:local, key) is none
  )
}

test "a subject outlasts the last entry's being deleted and pasted again" {
  set_time_limit(120s)
  tab = open_with("2019-03-04 Rain.")
  make_subject(tab, ["Rain"])
  tab.click(role(:tab, "Entries"))
  tab.click("Delete 4 March 2019")
  expect summary(tab).starts_with("This is a made-up diary") and subjects_in(tab) == ["Rain"]
  paste(tab, "2019-03-04 More rain.")
  expect subjects_in(tab) == ["Rain"]
}

test "a saved copy has only entries" {
  set_time_limit(120s)
  tab = open_with("2019-03-04 Rain.")
  make_subject(tab, ["Weather", "Rain"])
  tab.click(role(:tab, "Entries"))
  tab.click("Save a copy")
  expect tab.downloads().last()?.text() == "2019-03-04\nRain.\n\n"
}

test "tabs that all have the form open keep each other's subjects, and can't share a name" {
  set_time_limit(120s)
  tabs = [open_with(two_months()), open_tab("/"), open_tab("/")]
  for at, tab in tabs {
    tab.click(role(:tab, "Subjects"))
    tab.click("New subject")
    type_names(tab, [["Marta", "tax", "MARTA"][at]])
  }

  for tab in tabs { tab.click("Save") }

  wait(1s)
  expect tabs.all(tab => listed(tab) == ["Marta", "tax"])
  expect tabs[2].texts(role(:alert)) == ["The subject “Marta” already has the name “MARTA”."]
}
