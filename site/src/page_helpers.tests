import test_tabs { BrowserTab, css, open_tab, role, wait }
import time { Date }
import ./copies
import ./diary { Passage }
import ./helpers { day, ordinary }

// This is January and February of 2020, an entry a day. Marta crowds 11 to 20 January, and is
// mentioned once more on 25 February. The tax crowds 5 to 9 February.
pub fn two_months() -> Text {
  List.filled_by(60, number => "{day(number)}\n{entry_on(number)}").join("\n\n")
}

// Each has ten words, but for the long one on 1 February.
fn entry_on(number: Int) -> Text {
  match number {
    10 => "Cold. Met  Marta at Dr. Rao’s <b>. Liked her hat."
    11 | 12 | 15..=18 => "Marta came again, and we walked the dog until supper."
    14 => "Saw Marta today. Marta, Marta, and still more Marta! Slept."
    19 => "A van came early. Marta’s gone. The street is quiet."
    31 => "Volcano! ".repeat(200)
    35..=39 => "Did the tax, walked the dog and cooked a supper."
    55 => "A postcard from Marta, with a donkey on its front."
    else => ordinary
  }
}

pub fn open_sample() -> BrowserTab {
  tab = open_tab("/")
  tab.click("Finish drawing")
  tab
}

pub fn start_pasting(tab: BrowserTab, text: Str) {
  tab.click(css(".masthead .primary"))
  tab.paste("Dated entries", text)
}

pub fn paste(tab: BrowserTab, text: Str) {
  start_pasting(tab, text)
  tab.click("Add to my diary")
}

// Opens the page on a diary, with its ink dry and no offer to undo the paste.
pub fn open_with(text: Str) -> BrowserTab {
  tab = open_tab("/")
  paste(tab, text)
  tab.click("Dismiss")
  if tab.is_visible("Finish drawing") and not tab.is_disabled("Finish drawing") {
    tab.click("Finish drawing")
  }

  tab
}

pub fn summary(tab: BrowserTab) -> Text { tab.texts(css(".summary")).join("") }

pub fn names(tab: BrowserTab) -> List<Text> { tab.texts(css(".mark text")) }

pub fn open_on(passages: [Passage]) -> BrowserTab { open_with(copies.write(passages)) }

pub fn type_names(tab: BrowserTab, typed: [Str]) {
  for name in typed {
    tab.type("Names", name)
    tab.press("enter")
  }
}

// Leaves the list of subjects showing, and the offer to undo.
pub fn make_subject(tab: BrowserTab, typed: [Str]) {
  tab.click(role(:tab, "Subjects"))
  tab.click("New subject")
  type_names(tab, typed)
  tab.click("Save")
}

// Returns the cells of the list's first row, without its buttons.
pub fn first_subject(tab: BrowserTab) -> Text {
  tab.texts(css(".appendix tbody tr:first-child > :not(:last-child)")).join(" | ")
}

// Returns the first column of the list that's showing.
pub fn listed(tab: BrowserTab) -> List<Text> { tab.texts(css(".appendix tbody .link")) }

pub fn saved_copy(tab: BrowserTab) -> Text {
  tab.click(role(:tab, "Entries"))
  tab.click("Save a copy")
  tab.downloads().last()?.text() else panic("nothing was downloaded")
}

// Leaves the list of entries showing, and the offer to undo.
pub fn erase_diary(tab: BrowserTab) {
  tab.click(role(:tab, "Entries"))
  tab.click("Erase my diary")
  tab.click("Erase")
}

// Fills in the open form for a date. The month is its number.
pub fn type_date(tab: BrowserTab, day_typed: Str, month: Int, year: Str) {
  tab.type("Day", day_typed)
  tab.type("Month", "{month}")
  tab.type("Year", year)
}

// Gives the open entry another date.
pub fn change_date(tab: BrowserTab, to: Date) {
  tab.click("Change date")
  type_date(tab, "{to.day}", to.month, "{to.year}")
  tab.click("Save")
}

// Opens an entry that's on the first page of the list.
pub fn open_entry(tab: BrowserTab, date: Str) {
  tab.click(role(:tab, "Entries"))
  tab.click(date)
}
