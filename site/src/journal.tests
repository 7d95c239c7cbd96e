import test_tabs { css, open_tab, role, wait }
import ./page_helpers { erase_diary, open_with, paste, saved_copy, start_pasting, two_months }

with test_tabs

test "the page says so when the device is full, and what was saved before is kept" {
  set_time_limit(120s)
  tab = open_with("2019-03-04 Rain.")
  wait(1s)
  tab.set_storage_full(true)
  paste(tab, "2019-03-04 Then sun.\n2019-03-05 Snow.")
  wait(1s)
  expect tab.is_visible("Your changes couldn't be saved on this device.")
  expect saved_copy(tab) == "2019-03-04\nRain.\n\nThen sun.\n\n2019-03-05\nSnow.\n\n"
  expect saved_copy(open_tab("/")) == "2019-03-04\nRain.\n\n"
}

test "tabs that all have the form open keep each other's writing" {
  set_time_limit(120s)
  tabs = [open_tab("/"), open_tab("/"), open_tab("/")]
  for at, tab in tabs {
    start_pasting(tab, "2019-03-04 From {at}.\n2019-04-0{at + 1} Only {at}.")
  }

  for tab in tabs { tab.click("Add to my diary") }

  wait(1s)
  for tab in tabs {
    expect saved_copy(tab)
      == "2019-03-04\nFrom 0.\n\nFrom 1.\n\nFrom 2.\n\n"
        + "2019-04-01\nOnly 0.\n\n2019-04-02\nOnly 1.\n\n2019-04-03\nOnly 2.\n\n"
  }
}

test "erasing leaves nothing stored, even an entry that couldn't be read" {
  set_time_limit(120s)
  tab = open_with("2019-03-04 Rain.")
  tab.store_file("entries/2019-03-05", `{"date":"2019-03-05","te`.bytes)
  wait(1s)
  expect tab.stored_file("entries/2019-03-04") is not none
  erase_diary(tab)
  wait(1s)
  expect ["entries/2019-03-04", "entries/2019-03-05"].all(key => tab.stored_file(key) is none)
}

test "an entry that's deleted in another tab is no longer quoted" {
  set_time_limit(120s)
  (tab, other) = (open_with(two_months()), open_tab("/"))
  tab.click(css("[data-id^=marta]"))
  tab.click("Read all of 20 January 2020")
  expect tab.count(css(".reader")) == 1
  other.click(role(:tab, "Entries"))
  other.click("Delete 20 January 2020")
  wait(1s)
  expect tab.count(css(".reader, .slip")) == 0
  tab.press_in(css("[data-id^=marta]"), "enter")
  expect tab.texts(css(".slip:last-child > *"))
    == ["End", "Marta came again, and we walked the dog until supper.", "19 January 2020"]
}

test "an entry that was saved with Windows line breaks isn't added twice, or saved again" {
  set_time_limit(120s)
  (tab, stored) = (open_tab("/"), `{"date":"2019-03-04","text":"Rain.\r\nMore rain."}`)
  tab.store_file("entries/2019-03-04", stored.bytes)
  wait(1s)
  paste(tab, "4 March 2019\nRain.\nMore rain.")
  expect tab.is_visible("Your diary already has all of that.")
  wait(1s)
  expect tab.stored_file("entries/2019-03-04")?.text() == stored
}
