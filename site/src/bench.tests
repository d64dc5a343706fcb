import test_tabs { css }
import ./helpers { line, open_ada, tip }

with test_tabs

test "cards are dragged into the line, and into order" {
  tab = open_ada()
  tab.drag(css(".tint-sweep .face"), css(".line ul"))
  expect line(tab) == ["Sweep"]
  tab.click("Add the Curl")
  tab.drag(css(".tint-curl .face"), css(".tint-sweep .face"))
  expect line(tab) == ["Curl", "Sweep"]
  expect tip(tab) == "translate(950 69) rotate(0)"
}

test "the keys reorder the line, the page shows the move as it's tried, and Escape gives it up" {
  tab = open_ada()
  tab.click("Add the Sweep")
  tab.click("Add the Curl")
  tab.press_in("Move Curl", "space")
  tab.press("up")
  expect tip(tab) == "translate(950 69) rotate(0)"
  tab.press("escape")
  expect line(tab) == ["Sweep", "Curl"]
  expect tip(tab) == "translate(952 611.33) rotate(0)"
  tab.press_in("Move Curl", "space")
  tab.press("up")
  tab.press("space")
  expect line(tab) == ["Curl", "Sweep"]
}

test "a winning order that's only being tried isn't signed until it's dropped" {
  tab = open_ada()
  tab.click("Reverse the Sweep")
  tab.click("Add the Sweep")
  tab.click("Add the Curl")
  tab.press_in("Move Curl", "space")
  tab.press("up")
  expect tab.count(css(".seal.reached")) == 1 and tab.texts(css(".tally")) == ["0/12"]
  tab.press("space")
  expect tab.count(css(".quill")) == 1 and tab.texts(css(".tally")) == ["1/12"]
}
