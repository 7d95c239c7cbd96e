import test_tabs { BrowserTab, css, open_tab, role, wait }
import ./helpers { walks }
import ./page_helpers {
  erase_diary, first_subject, make_subject, names, open_on, open_with, paste, saved_copy, summary,
  two_months,
}

with test_tabs

test "erasing can be undone" {
  set_time_limit(120s)
  tab = open_with(two_months())
  before = saved_copy(tab)
  erase_diary(tab)
  tab.click("Undo")
  wait(1s)
  expect saved_copy(open_tab("/")) == before
}

fn open_with_marta_set_aside() -> BrowserTab {
  tab = open_with(two_months())
  tab.click(css("[data-id^=marta]"))
  tab.click("Set aside")
  tab.click("Dismiss")
  tab.click(role(:tab, "Entries"))
  tab
}

test "a word is still set aside once an erase has been undone" {
  set_time_limit(120s)
  tab = open_with_marta_set_aside()
  erase_diary(tab)
  tab.click("Undo")
  wait(10s)
  expect names(tab) == ["tax"]
}

test "Undo leaves all that's stored as it was, whatever it takes back" {
  set_time_limit(120s)
  tab = open_with_marta_set_aside()
  wait(1s)
  before = (saved_copy(open_tab("/")), tab.stored(:local, "set-aside"))
  match each("paste", "delete", "erase", "set aside") {
    "paste" => paste(tab, "2020-01-01 More.\n2020-03-01 Spring.")
    "delete" => tab.click("Delete 1 January 2020")
    "erase" => erase_diary(tab)
    else => {
      tab.click(css("[data-id^=tax]"))
      tab.click("Set aside")
    }
  }

  tab.click("Undo")
  wait(1s)
  expect (saved_copy(open_tab("/")), tab.stored(:local, "set-aside")) == before
}

test "an erase that's undone leaves her subjects and all that's set aside, even after a reload" {
  set_time_limit(120s)
  tab = open_on(walks(number => match number {
    60..=79 => "Marta."
    152..=171 => "Bees."
    244..=263 => "Tax."
    else => ""
  }))

  make_subject(tab, ["Marta"])
  tab.click("Dismiss")
  for stroke in ["Marta, 1 March 2020 to 20 March 2020", "Bees, 1 June 2020 to 20 June 2020"] {
    tab.press_in(stroke, "enter")
    tab.click("Set aside")
    tab.click("Dismiss")
  }

  erase_diary(tab)
  tab.click("Undo")
  wait(1s)
  tab.reload()
  wait(10s)
  expect summary(tab) == "Your diary has 1 obsession in 400 entries and 2,460 words."
  expect names(tab) == ["Tax"]
  expect tab.texts(css(".set-aside button")) == ["Bring back “Marta”", "Bring back “bees”"]
  tab.click(role(:tab, "Subjects"))
  expect first_subject(tab) == "Marta | Marta | 20 | 20 | 1 March 2020 | 20 March 2020 | 1"
}
