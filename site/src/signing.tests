import test_tabs { BrowserTab, css, wait }
import ./helpers { ada_answer, lay, open_ada }

with test_tabs

fn quill(tab: BrowserTab) -> Text? { tab.attribute(css(".quill"), "transform") }

test "the pen draws the whole line in one movement, and then the seal is pressed" {
  tab = open_ada()
  lay(tab, ada_answer)
  whole = tab.attribute(css(".pencil"), "d")
  expect tab.count(css(".spot.circled")) == 0

  wait(1400ms)
  expect tab.count(css(".spot.circled")) == 1 and tab.count(css(".wax")) == 0
  expect tab.attribute(css(".inked"), "d") != whole

  wait(1s)
  expect tab.count(css(".wax")) == 1
  expect tab.attribute(css(".inked"), "d") == whole
  expect (whole else "").split('M').list().size == 2
  expect quill(tab) == "translate(535.5 280)"
}

test "a change stops the pen, and it starts afresh when the line is right again" {
  tab = open_ada()
  lay(tab, ada_answer)
  wait(2s)
  tab.click("Mirror the Sweep")
  wait(2s)
  expect tab.count(css(".quill")) == 0 and tab.count(css(".wax")) == 0
  expect not tab.is_visible("Watch again")

  tab.click("Mirror the Sweep")
  wait(1s)
  expect tab.count(css(".quill")) == 1 and tab.count(css(".wax")) == 0
}

test "it can be watched again" {
  tab = open_ada()
  lay(tab, ada_answer)
  wait(3s)
  tab.click("Watch again")
  expect tab.count(css(".wax")) == 0
  wait(3s)
  expect tab.count(css(".wax")) == 1
}
