import test_tabs { css, open_tab }

with test_tabs

test "the page opens on the sample, with brief obsessions nested in longer ones" {
  tab = open_tab("/")
  expect tab.count(css(".mark")) == 25
  expect tab.texts(css(".family:has([data-word=bees]) text")) == ["bees", "queen", "swarm", "honey"]
  expect tab.texts(css(".tick")) == ["2012", "2013", "2014", "2015", "2016", "2017", "2018"]
}
