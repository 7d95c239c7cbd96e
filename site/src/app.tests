import test_tabs { css }
import ./diary { Passage }
import ./helpers { walks }
import ./page_helpers { open_on, open_sample, open_with, summary, two_months }

with test_tabs

test "the page opens on the sample, with brief obsessions nested in longer ones" {
  tab = open_sample()
  expect tab.count(css(".mark")) == 25
  expect tab.texts(css(".family:has([data-id^=bees]) text")) == ["bees", "queen", "swarm", "honey"]
  expect tab.texts(css(".tick")) == ["2012", "2013", "2014", "2015", "2016", "2017", "2018"]
}

const heron = "heron, 18 March 2012 to 2 June 2012"

test "touching a stroke fans out its beginning, peak and end" {
  tab = open_sample()
  tab.click(heron)
  expect tab.texts(css(".slip h3")) == ["Beginning", "Peak", "End"]
  expect tab.texts(css(".slip figcaption")) == ["18 March 2012", "22 April 2012", "2 June 2012"]
  expect tab.texts(css(".slip blockquote")) == [
    "There is a heron at the weir who stands like a man waiting for an apology.",
    "The heron caught an eel, and the eel very nearly caught the heron.",
    "No heron for a week now, so I suppose the apology came.",
  ]
  tab.click(css("[data-id^=pickle]"))
  expect tab.texts(css(".caption h2")) == ["Pickle"]
}

test "a fan folds away, and gives the focus back to its stroke" {
  set_time_limit(120s)
  tab = open_sample()
  tab.press_in(heron, "enter")
  expect tab.is_focused(css("#fan"))
  match each(0..3) {
    0 => tab.press("escape")
    1 => tab.click("Fold away")
    else => tab.click(heron)
  }

  expect tab.count(css(".slip")) == 0 and tab.is_focused(heron)
}

test "the page and an open fan fit a phone" {
  set_time_limit(120s)
  tab = open_with(two_months())
  tab.resize(360, 740)
  tab.click(css("[data-id^=tax]"))
  expect not tab.overflows_horizontally(css("html"))
  expect tab.count(css(".slip")) == 2 and not tab.overflows_horizontally(css(".caption"))
}

test "a slip of the pen in a year doesn't break the timeline" {
  tab = open_with("0219-01-01 Rain.\n{two_months()}\n9999-12-31 …")
  tab.press_in(css("[data-id^=marta]"), "enter")
  tab.click("Look closer")
  expect tab.texts(css(".period")) == ["December 2019 to February 2020"]
}

test "nothing that's pressed at random breaks the page" {
  set_time_limit(5m)
  open_with(two_months()).run_random_steps(60)
}

// Marta comes from 4 to 7 January 2020.
fn first_days(days: Int) -> List<Passage> {
  walks(number => if 3 <= number < 7 { "Marta came." } else { "" })[..days]
}

test "four days of Marta are an obsession in twenty days" {
  set_time_limit(120s)
  tab = open_on(first_days(20))
  expect summary(tab) == "Your diary has 1 obsession in 20 entries and 128 words."
  tab.press_in("Marta, 4 January 2020 to 7 January 2020", "enter")
  expect tab.texts(css(".figures p"))
    == ["4 days, in 4 of 4 entries. It averaged 1 word in 8, and no other entry uses it."]
}

test "ten days are too few to tell, and the sheet says that nothing has crowded them" {
  tab = open_on(first_days(10))
  expect summary(tab) == "Your diary has 0 obsessions in 10 entries and 68 words."
  expect tab.is_visible("No word has crowded these pages yet.")
}
