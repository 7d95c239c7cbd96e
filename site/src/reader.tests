import test_tabs { css }
import ./page_helpers { open_with, two_months }

with test_tabs

test "a slip's date opens its whole entry, and Escape goes back to the fan" {
  set_time_limit(120s)
  tab = open_with(two_months())
  tab.click(css("[data-id^=marta]"))
  tab.click("Read all of 20 January 2020")
  expect tab.texts(css(".reader :is(h2, blockquote, mark)"))
    == ["20 January 2020", "A van came early. Marta’s gone. The street is quiet.", "Marta’s"]
  tab.press("escape")
  expect tab.count(css(".reader")) == 0 and tab.count(css(".slip")) == 3
}
