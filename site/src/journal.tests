import test_tabs { BrowserTab, css, open_tab, role, wait }
import ./helpers { walks }
import ./page_helpers {
  first_subject, make_subject, names, open_on, open_with, paste, saved_copy, start_pasting, summary,
  two_months,
}

with test_tabs

test "the page says so when the device is full, and what was saved before is kept" {
  set_time_limit(120s)
  tab = open_with("2019-03-04 Rain.")
  wait(1s)
  tab.set_storage_full(true)
  paste(tab, "2019-03-04 Then sun.\n2019-03-05 Snow.")
  wait(1s)
  expect tab.is_visible("Your changes couldn't be saved on this device.")
  expect saved_copy(tab) == "2019-03-04\nRain.\n\nThen sun.\n\n2019-03-05\nSnow.\n\n"
  expect saved_copy(open_tab("/")) == "2019-03-04\nRain.\n\n"
}

test "tabs that all have the form open keep each other's writing" {
  set_time_limit(120s)
  tabs = [open_tab("/"), open_tab("/"), open_tab("/")]
  for at, tab in tabs {
    start_pasting(tab, "2019-03-04 From {at}.\n2019-04-0{at + 1} Only {at}.")
  }

  for tab in tabs { tab.click("Add to my diary") }

  wait(1s)
  for tab in tabs {
    expect saved_copy(tab)
      == "2019-03-04\nFrom 0.\n\nFrom 1.\n\nFrom 2.\n\n"
        + "2019-04-01\nOnly 0.\n\n2019-04-02\nOnly 1.\n\n2019-04-03\nOnly 2.\n\n"
  }
}

test "erasing leaves nothing stored, even an entry that couldn't be read" {
  set_time_limit(120s)
  tab = open_with("2019-03-04 Rain.")
  tab.store_file("entries/2019-03-05", `{"date":"2019-03-05","te`.bytes)
  wait(1s)
  expect tab.stored_file("entries/2019-03-04") is not none
  tab.click(role(:tab, "Entries"))
  tab.click("Erase my diary")
  tab.click("Erase")
  wait(1s)
  expect ["entries/2019-03-04", "entries/2019-03-05"].all(key => tab.stored_file(key) is none)
}

test "erasing can be undone" {
  set_time_limit(120s)
  tab = open_with(two_months())
  before = saved_copy(tab)
  tab.click("Erase my diary")
  tab.click("Erase")
  tab.click("Undo")
  wait(1s)
  expect saved_copy(open_tab("/")) == before
}

fn open_with_marta_set_aside() -> BrowserTab {
  tab = open_with(two_months())
  tab.click(css("[data-id^=marta]"))
  tab.click("Set aside")
  tab.click("Dismiss")
  tab.click(role(:tab, "Entries"))
  tab
}

test "a word is still set aside once an erase has been undone" {
  set_time_limit(120s)
  tab = open_with_marta_set_aside()
  tab.click("Erase my diary")
  tab.click("Erase")
  tab.click("Undo")
  wait(10s)
  expect names(tab) == ["tax"]
}

test "Undo leaves all that's stored as it was, whatever it takes back" {
  set_time_limit(120s)
  tab = open_with_marta_set_aside()
  wait(1s)
  before = (saved_copy(open_tab("/")), tab.stored(:local, "set-aside"))
  match each("paste", "delete", "erase", "set aside") {
    "paste" => paste(tab, "2020-01-01 More.\n2020-03-01 Spring.")
    "delete" => tab.click("Delete 1 January 2020")
    "erase" => {
      tab.click("Erase my diary")
      tab.click("Erase")
    }
    else => {
      tab.click(css("[data-id^=tax]"))
      tab.click("Set aside")
    }
  }

  tab.click("Undo")
  wait(1s)
  expect (saved_copy(open_tab("/")), tab.stored(:local, "set-aside")) == before
}

test "an entry that's deleted in another tab is no longer quoted" {
  set_time_limit(120s)
  (tab, other) = (open_with(two_months()), open_tab("/"))
  tab.click(css("[data-id^=marta]"))
  tab.click("Read all of 20 January 2020")
  expect tab.count(css(".reader")) == 1
  other.click(role(:tab, "Entries"))
  other.click("Delete 20 January 2020")
  wait(1s)
  expect tab.count(css(".reader, .slip")) == 0
  tab.press_in(css("[data-id^=marta]"), "enter")
  expect tab.texts(css(".slip:last-child > *"))
    == ["End", "Marta came again, and we walked the dog until supper.", "19 January 2020"]
}

test "an entry that was saved with Windows line breaks isn't added twice, or saved again" {
  set_time_limit(120s)
  (tab, stored) = (open_tab("/"), `{"date":"2019-03-04","text":"Rain.\r\nMore rain."}`)
  tab.store_file("entries/2019-03-04", stored.bytes)
  wait(1s)
  paste(tab, "4 March 2019\nRain.\nMore rain.")
  expect tab.is_visible("Your diary already has all of that.")
  wait(1s)
  expect tab.stored_file("entries/2019-03-04")?.text() == stored
}

test "an erase that's undone leaves her subjects and all that's set aside, even after a reload" {
  set_time_limit(120s)
  tab = open_on(walks(number => match number {
    60..=79 => "Marta."
    152..=171 => "Bees."
    244..=263 => "Tax."
    else => ""
  }))

  make_subject(tab, ["Marta"])
  tab.click("Dismiss")
  for stroke in ["Marta, 1 March 2020 to 20 March 2020", "Bees, 1 June 2020 to 20 June 2020"] {
    tab.press_in(stroke, "enter")
    tab.click("Set aside")
    tab.click("Dismiss")
  }

  tab.click(role(:tab, "Entries"))
  tab.click("Erase my diary")
  tab.click("Erase")
  tab.click("Undo")
  wait(1s)
  tab.reload()
  wait(10s)
  expect summary(tab) == "Your diary has 1 obsession in 400 entries and 2,460 words."
  expect names(tab) == ["Tax"]
  expect tab.texts(css(".set-aside button")) == ["Bring back “Marta”", "Bring back “bees”"]
  tab.click(role(:tab, "Subjects"))
  expect first_subject(tab) == "Marta | Marta | 20 | 20 | 1 March 2020 | 20 March 2020 | 1"
}
