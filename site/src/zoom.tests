import test_tabs { css, wait }
import ./helpers { day, ordinary }
import ./page_helpers { names, open_sample, open_with, paste, two_months }

with test_tabs

test "the bars have each month's words" {
  tab = open_with(two_months())
  expect [1, 2].filter_map(nth => tab.attribute(css(".zoom rect:nth-child({nth})"), "height"))
    == ["310", "480"]
}

test "the page says what writing more can do" {
  expect open_with(two_months()).texts(css(".zoom .wide-only")) == [
    "The bars are the words written each month. If you write at least monthly, writing more makes no burst of a word that comes up as often as ever, entry for entry. It can reveal a faint one.",
  ]
}

test "the slider narrows the timeline, until a longer diary widens it again" {
  tab = open_with(two_months())
  tab.click(css("[data-id^=marta]"))
  tab.type("First month", "{months.number(day(31))}")
  expect tab.texts(css(".period")) == ["February 2020 to February 2020"]
  expect names(tab) == ["tax"] and tab.count(css(".slip")) == 0
  paste(tab, "2020-04-01 {ordinary}")
  wait(3s)
  expect tab.texts(css(".period")) == ["January 2020 to April 2020"]
  tab.type("First month", "{months.number(day(60))}")
  expect tab.is_visible("No word crowded these months.")
}

test "looking closer keeps the fan open, and can be undone" {
  tab = open_sample()
  tab.click(css("[data-id^=heron]"))
  tab.click("Look closer")
  expect tab.texts(css(".period")) == ["February 2012 to July 2012"]
  expect names(tab) == ["thesis", "heron"] and tab.count(css(".slip")) == 3
  tab.click("Show the whole diary")
  expect names(tab).size == 25
}

test "a crowded diary is drawn thirty strokes at a time" {
  tab = open_with(List.filled_by(200, at => "{day(at)} {ordinary} Topic{at / 5}.").join("\n"))
  expect names(tab).size == 30
  tab.click("Draw 10 fainter ones")
  expect names(tab).size == 40 and not tab.is_visible("Draw 10 fainter ones")
}
