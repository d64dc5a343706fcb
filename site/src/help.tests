import test_tabs { css }
import ./helpers { line, open_ada, open_otto }

with test_tabs

test "the rules can be read in the middle of a line" {
  tab = open_ada()
  tab.click("Add the Curl")
  tab.click("How to play")
  expect tab.is_visible("Take back the last stroke")
  expect tab.has_text(css(".help"), "It may cross the tail")
  tab.press("backspace")
  tab.click("Close")
  expect tab.count(css("dialog")) == 0 and line(tab) == ["Curl"]
}

test "How to play explains the free page, and the five things" {
  tab = open_otto()
  tab.click("How to play")
  expect tab.is_visible("Design your own") and tab.count(css(".help ol li")) == 5
  expect tab.has_text(css(".help"), "Fine, Medium and Broad start it at a width of 2, 3 and 5.")
}
