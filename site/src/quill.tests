import test_tabs { BrowserTab, css, open_blank_tab, open_tab, wait }
import ./helpers { landmarks }
import ./page_helpers { open_with, paste, two_months }

with test_tabs

fn inked(tab: BrowserTab) -> Int { tab.count(css(".mark:not(.waiting)")) }

test "the quill draws one stroke after another, with its nib on the ink" {
  tab = open_with(two_months())
  tab.click("Draw it again")
  expect inked(tab) == 0
  wait(400ms)
  expect inked(tab) == 1
  (start, _, end) = landmarks(tab.attribute(css("[data-id^=marta] .stroke"), "d") else "")
  place = tab.attribute(css(".quill > g"), "transform") else ""
  expect place.trim_prefix("translate(").cut(',').0.to_float() is some(x) and start < x < end
  wait(2s)
  expect inked(tab) == 2 and tab.count(css(".quill.resting")) == 1
}

test "the quill can be hurried, by its button or by touching a stroke" {
  tab = open_tab("/")
  paste(tab, two_months())
  wait(400ms)
  expect inked(tab) == 1
  if each(true, false) { tab.click("Finish drawing") } else { tab.click(css("[data-id^=marta]")) }
  expect inked(tab) == 2 and tab.is_visible("Draw it again")
}

test "someone who asks for less motion gets all the ink at once" {
  set_time_limit(120s)
  tab = open_blank_tab()
  tab.set_reduced_motion(true)
  tab.visit("/")
  expect inked(tab) == 25
}
