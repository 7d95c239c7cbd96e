import test_tabs { css }
import ./page_helpers { open_sample }

with test_tabs

test "the page opens on the sample, with brief obsessions nested in longer ones" {
  tab = open_sample()
  expect tab.count(css(".mark")) == 25
  expect tab.texts(css(".family:has([data-id^=bees]) text")) == ["bees", "queen", "swarm", "honey"]
  expect tab.texts(css(".tick")) == ["2012", "2013", "2014", "2015", "2016", "2017", "2018"]
}

const heron = "heron, 18 March 2012 to 2 June 2012"

test "touching a stroke fans out its beginning, peak and end" {
  tab = open_sample()
  tab.click(heron)
  expect tab.texts(css(".slip h3")) == ["Beginning", "Peak", "End"]
  expect tab.texts(css(".slip figcaption")) == ["18 March 2012", "22 April 2012", "2 June 2012"]
  expect tab.texts(css(".slip blockquote")) == [
    "There is a heron at the weir who stands like a man waiting for an apology.",
    "The heron caught an eel, and the eel very nearly caught the heron.",
    "No heron for a week now, so I suppose the apology came.",
  ]
  tab.click(css("[data-id^=pickle]"))
  expect tab.texts(css(".caption h2")) == ["Pickle"]
}

test "a fan folds away, and gives the focus back to its stroke" {
  tab = open_sample()
  tab.press_in(heron, "enter")
  expect tab.is_focused(css("#fan"))
  match each(0..3) {
    0 => tab.press("escape")
    1 => tab.click("Fold away")
    else => tab.click(heron)
  }

  expect tab.count(css(".slip")) == 0 and tab.is_focused(heron)
}
