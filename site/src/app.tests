import test_tabs { css }
import ./page_helpers { open_sample, open_with, two_months }

with test_tabs

test "the page opens on the sample, with brief obsessions nested in longer ones" {
  tab = open_sample()
  expect tab.count(css(".mark")) == 25
  expect tab.texts(css(".family:has([data-id^=bees]) text")) == ["bees", "queen", "swarm", "honey"]
  expect tab.texts(css(".tick")) == ["2012", "2013", "2014", "2015", "2016", "2017", "2018"]
}

const heron = "heron, 18 March 2012 to 2 June 2012"

test "touching a stroke fans out its beginning, peak and end" {
  tab = open_sample()
  tab.click(heron)
  expect tab.texts(css(".slip h3")) == ["Beginning", "Peak", "End"]
  expect tab.texts(css(".slip figcaption")) == ["18 March 2012", "22 April 2012", "2 June 2012"]
  expect tab.texts(css(".slip blockquote")) == [
    "There is a heron at the weir who stands like a man waiting for an apology.",
    "The heron caught an eel, and the eel very nearly caught the heron.",
    "No heron for a week now, so I suppose the apology came.",
  ]
  tab.click(css("[data-id^=pickle]"))
  expect tab.texts(css(".caption h2")) == ["Pickle"]
}

test "a fan folds away, and gives the focus back to its stroke" {
  set_time_limit(120s)
  tab = open_sample()
  tab.press_in(heron, "enter")
  expect tab.is_focused(css("#fan"))
  match each(0..3) {
    0 => tab.press("escape")
    1 => tab.click("Fold away")
    else => tab.click(heron)
  }

  expect tab.count(css(".slip")) == 0 and tab.is_focused(heron)
}

test "the page and an open fan fit a phone" {
  set_time_limit(120s)
  tab = open_with(two_months())
  tab.resize(360, 740)
  tab.click(css("[data-id^=tax]"))
  expect not tab.overflows_horizontally(css("html"))
  expect tab.count(css(".slip")) == 2 and not tab.overflows_horizontally(css(".caption"))
}

test "a slip of the pen in a year doesn't break the timeline" {
  tab = open_with("0219-01-01 Rain.\n{two_months()}\n9999-12-31 …")
  tab.press_in(css("[data-id^=marta]"), "enter")
  tab.click("Look closer")
  expect tab.texts(css(".period")) == ["December 2019 to February 2020"]
}

test "nothing that's pressed at random breaks the page" {
  set_time_limit(5m)
  open_with(two_months()).run_random_steps(60)
}
