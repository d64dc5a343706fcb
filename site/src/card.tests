import test_tabs { css }
import ./helpers { Piles, line, open_ada, piles, start_of, tip, tray }

with test_tabs

test "each stroke is resized to match the one before" {
  tab = open_ada()
  tab.click("Add the Curl")
  expect tip(tab) == "translate(786 403) rotate(270)"
  tab.click("Add the Sweep")
  expect tab.texts(css(".growth")) == ["swells ×2", "swells ×4/3"]
  expect tab.texts(css(".scale")) == ["at scale 1", "at scale 2"]
  expect tab.texts(css(".widths")) == ["width 3 → 6", "width 6 → 8"]
  expect tip(tab) == "translate(950 69) rotate(0)"
  expect start_of(tab, ".draft.tint-sweep path") == "M783 403"

  tab.click("Reverse the Curl")
  expect tab.texts(css(".growth")) == ["shrinks ×1/2", "swells ×4/3"]
  expect tab.texts(css(".scale")) == ["at scale 1/2", "at scale 1/2"]
  expect tab.texts(css(".widths")) == ["width 3 → 3/2", "width 3/2 → 2"]
}

test "taking a stroke back closes up the line" {
  tab = open_ada()
  tab.click("Add the Curl")
  tab.click("Add the Sweep")
  tab.click("Take back the Curl")
  expect line(tab) == ["Sweep"] and tray(tab) == ["Curl"]
  expect tip(tab) == "translate(892 530) rotate(90)"
  expect tab.is_focused("Add the Curl")
}

test "a stroke can be turned in the tray, and shows where it would go" {
  tab = open_ada()
  expect tab.count(css(".ghost.tint-sweep")) == 0
  tab.click("Mirror the Sweep")
  ghost = tab.attribute(css(".ghost.tint-sweep"), "d")
  tab.click(css(".tint-sweep .face"))
  expect tip(tab) == "translate(892 366) rotate(270)"
  expect tab.attribute(css(".draft path"), "d") == ghost
  expect tab.count(css(".ghost.tint-sweep")) == 0
}

test "a card shows its stroke the way that it would lie, and which ways it's turned" {
  tab = open_ada()
  expect start_of(tab, ".tint-sweep .sketch path").starts_with("M0 -2.")
  tab.click("Add the Curl")
  expect start_of(tab, ".tint-sweep .sketch path").starts_with("M-2.")

  tab.click("Mirror the Sweep")
  expect tab.attribute("Mirror the Sweep", "aria-pressed") == "true"
  expect tab.attribute("Reverse the Sweep", "aria-pressed") == "false"
  tab.click("Reverse the Curl")
  expect piles(tab)
    == Piles { line: ["Curl"], tray: ["Sweep"], reversed: ["Curl"], mirrored: ["Sweep"] }
}
