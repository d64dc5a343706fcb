import test_tabs { css, open_tab }

test "the page shows the name, with its spot and its seal" with test_tabs {
  tab = open_tab("/")
  expect tab.count(css(".name")) == 1
  expect tab.attribute(css(".spot"), "transform") == "translate(670 435)"
  expect tab.attribute(css(".seal"), "transform") == "translate(375 220)"
}
