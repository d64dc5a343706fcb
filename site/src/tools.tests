import test_tabs { css, open_tab }
import ./helpers { line, open_ada, sign_ada, status, tip, tray }

with test_tabs

test "every change can be undone and redone, and starting over too" {
  tab = open_ada()
  expect tab.is_disabled("Undo") and tab.is_disabled("Start over")
  sign_ada(tab)
  tab.click("Start over")
  expect tray(tab) == ["Sweep", "Curl"] and tab.count(css("[aria-pressed=true]")) == 0
  tab.click("Undo")
  expect status(tab) == "Signed and sealed."
  tab.click("Undo")
  expect line(tab) == ["Curl"]
  tab.click("Redo")
  expect line(tab) == ["Curl", "Sweep"]
  tab.click("Mirror the Curl")
  expect tab.is_disabled("Redo")
}

test "an undo is saved, and doesn't reach into another sheet" {
  tab = open_ada()
  sign_ada(tab)
  tab.click("Next sheet")
  expect tab.is_disabled("Undo")
  tab.click("Add the Whip")
  tab.click("Add the Loop")
  tab.click("Undo")
  tab.reload()
  expect line(tab) == ["Whip"]
}

test "a redo is saved" {
  tab = open_ada()
  for button in ["Add the Curl", "Undo", "Redo"] { tab.click(button) }
  tab.reload()
  expect line(tab) == ["Curl"]
}

test "hints put a wrong line right, a stroke at a time" {
  tab = open_ada()
  tab.click("Add the Sweep")
  tab.click("Hint")
  expect line(tab) == ["Curl"]
  expect tab.is_visible("The Curl comes first. 1 stroke went back to the tray.")
  tab.click("Hint")
  expect status(tab) == "Signed and sealed." and tab.is_disabled("Hint")
  expect tab.texts(css(".advice")) == ["The Sweep, reversed, follows the Curl."]
  tab.click("Undo")
  expect not tab.is_visible("The Sweep, reversed, follows the Curl.")
}

test "a line that isn't the hints' answer wins too, and H leaves it alone" {
  tab = open_tab("/?name=Bo&strokes=4&seed=46")
  for turn in ["Mirror the Twirl", "Reverse the Hook", "Mirror the Hook"] { tab.click(turn) }
  for stroke in ["Twirl", "Whip", "Oval", "Hook"] { tab.click("Add the {stroke}") }
  expect status(tab) == "Signed and sealed."
  tab.press("h")
  expect status(tab) == "Signed and sealed." and tab.texts(css(".advice")).join("") == ""
}

test "the keys work before anything has been clicked" {
  tab = open_ada()
  tab.press("r")
  tab.press("backspace")
  expect tab.is_disabled("Undo")
  tab.press("h")
  tab.press("m")
  expect tip(tab) == "translate(786 493) rotate(90)"
  tab.press("ctrl+z")
  expect tip(tab) == "translate(786 403) rotate(270)"
  tab.press("backspace")
  expect line(tab) == []
}

test "R reverses the stroke that's pointed at" {
  tab = open_ada()
  tab.click("Add the Curl")
  tab.hover(css(".tint-sweep .face"))
  tab.press("r")
  expect tab.texts(css(".growth")) == ["shrinks ×3/4", "swells ×2"]
}

test "hints alone sign the last sheet" {
  tab = open_tab("/?sheet=scheherazade")
  for _ in 0..7 { tab.press("h") }
  expect status(tab) == "Signed and sealed."
  expect tab.texts(css(".scale")).map(text => text.replace("at scale ", ""))
    == ["3/4", "9/8", "27/20", "27/20", "27/10", "9/5", "6/5"]
}

test "R reverses the last stroke once the card that had the focus has gone" {
  tab = open_tab("/?sheet=hugo")
  tab.press_in("Add the Whip", "enter")
  tab.press_in("Add the Twirl", "enter")
  tab.press("backspace")
  tab.press("r")
  expect tab.texts(css(".line .growth")) == ["shrinks ×2/3"]
}

test "R reverses the card whose handle has the focus" {
  tab = open_ada()
  tab.press("h")
  tab.press_in("Move Sweep", "r")
  expect tab.texts(css(".growth")) == ["shrinks ×3/4", "swells ×2"]
}

test "a card that has the focus stays chosen when the pointer leaves another" {
  tab = open_ada()
  tab.hover(css(".tint-curl .face"))
  tab.focus("Add the Sweep")
  tab.hover(css(".paper"))
  expect tab.count(css(".ghost.tint-sweep")) == 1
}
