import test_tabs { BrowserTab, becomes_true, css, open_tab, role, wait }
import ./copies
import ./diary { Passage }
import ./helpers { day, walks }
import ./page_helpers {
  change_date, first_subject, listed, make_subject, names, open_entry, open_on, open_sample,
  open_with, paste, saved_copy, summary, two_months, type_date,
}

with test_tabs

const wrong = Date { year: 2002, month: 3, day: 20 }
const right = Date { year: 2020, month: 3, day: 20 }
const moved = "Moved the entry for 20 March 2002 to 20 March 2020."

// Marta is in the entries from 1 to 20 March 2020.
fn rightly_headed() -> List<Passage> {
  walks(number => if 60 <= number < 80 { "Marta." } else { "" })
}

fn open_misheaded() -> BrowserTab {
  open_on(rightly_headed()
    .map(it => if it.date == right { Passage { ..it, date: wrong } } else { it }))
}

// Returns the months, and the end and figures of Marta's fan, which it leaves folded.
fn marta(tab: BrowserTab) -> List<Text> {
  tab.press_in(css("[data-id^=marta]"), "enter")
  said = tab.texts(css(".period, .slip:last-child > :not(h3), .figures p"))
  tab.click("Fold away")
  said
}

// The entry for 2002 stands for 31 of the 426½ days outside the burst.
const at_first: List<Text> = [
  "March 2002 to February 2021",
  "Marta.",
  "19 March 2020",
  "19 days, in 19 of 19 entries. It averaged 1 word in 7, against 1 word in 96 at other times.",
]

const corrected: List<Text> = [
  "January 2020 to February 2021",
  "Marta.",
  "20 March 2020",
  "20 days, in 20 of 20 entries. It averaged 1 word in 7, and no other entry uses it.",
]

test "the timeline, the fan and the lists follow a corrected date" {
  set_time_limit(120s)
  tab = open_misheaded()
  expect marta(tab) == at_first and tab.is_visible("Marta, 1 March 2020 to 19 March 2020")
  open_entry(tab, "20 March 2002")
  change_date(tab, right)
  expect tab.is_visible(moved) and tab.count(css("dialog")) == 0
  expect listed(tab)[0] == "1 January 2020"
  expect marta(tab) == corrected
  expect summary(tab) == "Your diary has 1 obsession in 400 entries and 2,420 words."
  tab.click(role(:tab, "Index of obsessions"))
  expect tab.texts(css("tbody tr > :is(:nth-child(2), :nth-child(n + 4))"))
    == ["1 March 2020", "20 March 2020", "20 days", "20"]
}

test "a corrected date can be undone, and otherwise outlasts a reload" {
  set_time_limit(120s)
  tab = open_misheaded()
  before = saved_copy(tab)
  open_entry(tab, "20 March 2002")
  change_date(tab, right)
  tab.click("Undo")
  expect marta(tab) == at_first and saved_copy(tab) == before
  open_entry(tab, "20 March 2002")
  change_date(tab, right)
  wait(1s)
  tab.reload()
  expect marta(tab) == corrected and saved_copy(tab) == copies.write(rightly_headed())
}

test "a date can be corrected from a subject's sentence" {
  set_time_limit(120s)
  tab = open_misheaded()
  make_subject(tab, ["Marta"])
  tab.click("Dismiss")
  expect first_subject(tab) == "Marta | Marta | 20 | 20 | 20 March 2002 | 19 March 2020 | 1"
  tab.click(css("tbody .link"))
  tab.click("Read all of 20 March 2002")
  change_date(tab, right)
  expect tab.is_visible(moved) and tab.count(css(".reader")) == 0
  expect first_subject(tab) == "Marta | Marta | 20 | 20 | 1 March 2020 | 20 March 2020 | 1"
  expect tab.is_visible("20 sentences, oldest first.")
  expect tab.texts(css(".sentence"))[0] == "1 March 2020 Marta."
  tab.scroll_by("Sentences", 0, 100_000)
  wait(1s)
  expect tab.texts(css(".sentence")).last() == "20 March 2020 Marta."
  tab.click("Undo")
  expect first_subject(tab) == "Marta | Marta | 20 | 20 | 20 March 2002 | 19 March 2020 | 1"
}

const only_entry = "2019-03-04\nRain,  then sun.\n\nZoë rang.\n\n"

test "the only entry can be moved, and keeps its spacing, its subjects and what's set aside" {
  set_time_limit(120s)
  tab = open_with(only_entry)
  make_subject(tab, ["Zoë"])
  tab.store(:local, "set-aside", `{"words":["rain"]}`)
  open_entry(tab, "4 March 2019")
  change_date(tab, Date { year: 2020, month: 2, day: 29 })
  wait(1s)
  expect summary(tab) == "Your diary has 0 obsessions in 1 entry and 5 words."
  expect saved_copy(tab) == "2020-02-29\nRain,  then sun.\n\nZoë rang.\n\n"
  tab.click(role(:tab, "Subjects"))
  expect first_subject(tab) == "Zoë | Zoë | 1 | 1 | 29 February 2020 | 29 February 2020 | 0"
  tab.click(role(:tab, "Index of obsessions"))
  expect tab.is_visible("Bring back “rain”")
}

fn filled_in(tab: BrowserTab) -> List<Text> {
  ["Day", "Month", "Year"].map(field => tab.value(field))
}

test "a refused date, the same date and cancelling all change nothing" {
  set_time_limit(120s)
  tab = open_with(only_entry)
  open_entry(tab, "4 March 2019")
  tab.click("Change date")
  expect filled_in(tab) == ["4", "3", "2019"]
  for (typed, month, year, reason) in [
    ("", 3, "", "A date needs a day, a month and a year."),
    ("29", 2, "2019", "That isn’t a day in the calendar."),
    ("4", 3, "219", "The year has to be from 1000 to 9999, in figures."),
    ("4", 3, "20190", "The year has to be from 1000 to 9999, in figures."),
  ] {
    type_date(tab, typed, month, year)
    expect tab.count(css(".date-form .alert")) == 0
    tab.click("Save")
    expect tab.texts(css(".date-form .alert")) == [reason]
  }

  type_date(tab, "4", 3, "2019")
  tab.click("Save")
  expect tab.count(css("dialog, .toast")) == 0
  tab.click("4 March 2019")
  for way in ["Cancel", "escape"] {
    tab.click("Change date")
    expect filled_in(tab) == ["4", "3", "2019"]
    tab.type("Day", "5")
    if way == "Cancel" { tab.click(way) } else { tab.press(way) }
    expect tab.texts(css("dialog h2")) == ["4 March 2019"] and tab.is_focused("Change date")
  }

  wait(1s)
  expect tab.count(css(".toast")) == 0 and saved_copy(open_tab("/")) == only_entry
}

test "an entry that's moved to another's date is joined to it, until that's undone" {
  set_time_limit(120s)
  tab = open_with("2019-03-04 Rain.\n2019-03-05 Snow.")
  open_entry(tab, "4 March 2019")
  tab.click("Change date")
  expect not tab.has_text(css(".date-form"), "joined")
  tab.type("Day", "5")
  expect tab.is_visible("5 March 2019 already has an entry, so the two will be joined.")
  tab.click("Save")
  expect saved_copy(tab) == "2019-03-05\nSnow.\n\nRain.\n\n"
  tab.click("Undo")
  expect saved_copy(tab) == "2019-03-04\nRain.\n\n2019-03-05\nSnow.\n\n"
}

test "the made-up diary's dates can't be changed" {
  set_time_limit(120s)
  tab = open_sample()
  tab.click(css("[data-id^=heron]"))
  tab.click("Read all of 18 March 2012")
  expect tab.texts(css(".reader button")) == ["Close"]
}

// Goes there as someone with only a keyboard would.
fn tab_to(tab: BrowserTab, target: Str) {
  for _ in 0..30 {
    if not tab.is_focused(target) { tab.press("tab") }
  }

  expect tab.is_focused(target)
}

fn fits_phone(tab: BrowserTab, selector: Str) -> Bool {
  box = tab.bounding_box(css(selector))
  0.0 <= box.x and box.x + box.width <= 360.0 and not tab.overflows_horizontally(css(selector))
}

test "a date can be corrected by keyboard on a phone" {
  set_time_limit(120s)
  tab = open_misheaded()
  tab.resize(360, 740)
  tab_to(tab, role(:tab, "Index of obsessions"))
  tab.press("end")
  tab_to(tab, "20 March 2002")
  tab.press("enter")
  expect fits_phone(tab, ".reader")
  tab_to(tab, "Change date")
  tab.press("enter")
  expect tab.is_focused("Day") and fits_phone(tab, ".date-form")
  tab_to(tab, "Year")
  for key in ["end", "backspace", "backspace", "2", "0", "enter"] { tab.press(key) }
  expect tab.is_visible(moved) and fits_phone(tab, ".toast") and fits_phone(tab, "html")
  expect tab.count(css(".appendix :focus")) == 1
  expect marta(tab) == corrected
}

test "Undo leaves a moved entry alone if it has been changed since, and says why" {
  set_time_limit(120s)
  (tab, other) = (open_with("2019-03-04 Rain.\n2019-03-09 Snow."), open_tab("/"))
  open_entry(tab, "4 March 2019")
  change_date(tab, Date { year: 2019, month: 3, day: 5 })
  wait(1s)
  other.click(role(:tab, "Entries"))
  match each("add", "move", "delete") {
    "add" => paste(other, "2019-03-05 Sun.")
    "move" => {
      other.click("5 March 2019")
      change_date(other, Date { year: 2019, month: 3, day: 6 })
    }
    else => other.click("Delete 5 March 2019")
  }

  wait(1s)
  before = saved_copy(other)
  tab.click("Undo")
  expect saved_copy(tab) == before
  expect tab.is_visible("That move can’t be undone. The entry has been changed again since.")
}

test "undoing a move keeps what has been written for the old date since" {
  set_time_limit(120s)
  (tab, other) = (open_with("2019-03-04 Rain."), open_tab("/"))
  open_entry(tab, "4 March 2019")
  change_date(tab, Date { year: 2019, month: 3, day: 5 })
  wait(1s)
  paste(other, "2019-03-04 Snow.")
  wait(1s)
  tab.click("Undo")
  expect saved_copy(tab) == "2019-03-04\nRain.\n\nSnow.\n\n"
}

// Returns each stroke's outline and all that its fan says, and then the page's other figures.
fn all_shown(tab: BrowserTab) -> List<Text> {
  var shown = List<Text>()
  for name in names(tab) {
    stroke = "[data-id^={name.lower_ascii()}]"
    tab.press_in(css(stroke), "enter")
    shown.push(tab.attribute(css("{stroke} .stroke"), "d") else panic("a stroke has an outline"))
    shown += tab.texts(css(".slip, .figures"))
  }

  shown + tab.texts(css(".summary, .period, .tick, tbody tr"))
}

test "a date that's corrected from a slip gives the page that the right heading would have" {
  set_time_limit(120s)
  to = each(day(20), day(-1), day(61))
  tab = open_with(two_months())
  tab.click(css("[data-id^=marta]"))
  tab.click("Read all of 15 January 2020")
  change_date(tab, to)
  expect tab.count(css("#sheet:focus, #sheet :focus")) == 1
  if tab.is_visible("Fold away") { tab.click("Fold away") }
  rightly = open_tab("/", browser: "other")
  paste(rightly, two_months().replace("2020-01-15", "{to}"))
  expect becomes_true(30s, () => [tab, rightly].all(it => it.is_visible("Draw it again")))
  expect names(tab).has("tax") and all_shown(tab) == all_shown(rightly)
}

test "an entry can come from any year, and go to either end of the calendar" {
  set_time_limit(120s)
  tab = open_with("0219-03-04 Rain.\n2019-03-05 Snow.")
  open_entry(tab, "4 March 219")
  change_date(tab, Date { year: 9999, month: 12, day: 31 })
  tab.click("5 March 2019")
  change_date(tab, Date { year: 1000, month: 1, day: 1 })
  wait(1s)
  tab.reload()
  expect tab.texts(css(".period")) == ["January 1000 to December 9999"]
  expect saved_copy(tab) == "1000-01-01\nSnow.\n\n9999-12-31\nRain.\n\n"
}

test "tabs that all have the form open keep each other's writing" {
  set_time_limit(120s)
  tabs = [open_with("2019-03-04 Rain.\n2019-03-05 Snow."), open_tab("/"), open_tab("/")]
  for at, date in ["4 March 2019", "5 March 2019", "4 March 2019"] {
    open_entry(tabs[at], date)
    tabs[at].click("Change date")
    tabs[at].type("Day", "9")
  }

  tabs[0].click("Save")
  tabs[1].click("Save")
  wait(1s)
  expect tabs[2].count(css("dialog")) == 0
  for tab in tabs { expect saved_copy(tab) == "2019-03-09\nRain.\n\nSnow.\n\n" }
}

test "a move that the device has no room for leaves the entry saved under its old date" {
  set_time_limit(120s)
  tab = open_with(only_entry)
  wait(1s)
  tab.set_storage_full(true)
  open_entry(tab, "4 March 2019")
  change_date(tab, right)
  wait(1s)
  expect tab.is_visible("Your changes couldn't be saved on this device.")
  expect saved_copy(open_tab("/")) == only_entry
}

test "a correction isn't remembered, so the same paste puts the writing under both dates" {
  set_time_limit(120s)
  lines = "2002-03-20 Marta rang.\n2020-03-21 Rain."
  tab = open_with(lines)
  open_entry(tab, "20 March 2002")
  change_date(tab, right)
  tab.click("Dismiss")
  paste(tab, lines)
  expect tab.is_visible("Added 1 entry.")
  in_2020 = "2020-03-20\nMarta rang.\n\n2020-03-21\nRain.\n\n"
  expect saved_copy(tab) == "2002-03-20\nMarta rang.\n\n{in_2020}"
  tab.click("Undo")
  expect saved_copy(tab) == in_2020
}
