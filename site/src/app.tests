import test_tabs { css, open_tab, wait }
import ./helpers { line, open_ada, status, tip, tray }

with test_tabs

test "the page shows the name, with its spot and its seal" {
  tab = open_ada()
  expect tab.count(css(".name")) == 1
  expect tab.attribute(css(".spot"), "transform") == "translate(830 495)"
  expect tab.attribute(css(".seal"), "transform") == "translate(535 280)"
  expect tray(tab) == ["Sweep", "Curl"] and line(tab) == []
  expect tip(tab) == "translate(725 448) rotate(0)"
}

test "a circled spot turns gold, and only while it's circled" {
  tab = open_ada()
  tab.click("Add the Curl")
  expect tab.count(css(".spot.circled")) == 1
  tab.click("Mirror the Curl")
  expect tab.count(css(".spot.circled")) == 0
}

test "the place where the line leaves the page is marked, and so is the stroke" {
  tab = open_ada()
  tab.click("Mirror the Curl")
  tab.click("Add the Curl")
  expect tab.count(css(".fault")) == 0
  tab.click("Add the Sweep")
  expect tab.texts(css(".fault text")) == ["Leaves the page"]
  expect tab.texts(css(".at-fault strong")) == ["Sweep"]
  expect tab.count(css(".tint-sweep .spoiled")) == 1 and tab.count(css(".spoiled")) == 1

  // The line is nearly 8 wide there, so its middle is 4 short of the edge.
  y = tab.attribute(css(".fault circle"), "cy")?.to_float() else panic("there's no mark")
  expect 796.0 < y < 797.5
}

test "cards are dragged into the line, and into order" {
  tab = open_ada()
  tab.drag(css(".tint-sweep .face"), css(".line ul"))
  expect line(tab) == ["Sweep"]
  tab.click("Add the Curl")
  tab.drag(css(".tint-curl .face"), css(".tint-sweep .face"))
  expect line(tab) == ["Curl", "Sweep"]
  expect tip(tab) == "translate(950 69) rotate(0)"
}

test "the keys reorder the line, the page shows the move as it's tried, and Escape gives it up" {
  tab = open_ada()
  tab.click("Add the Sweep")
  tab.click("Add the Curl")
  tab.press_in("Move Curl", "space")
  tab.press("up")
  expect tip(tab) == "translate(950 69) rotate(0)"
  tab.press("escape")
  expect line(tab) == ["Sweep", "Curl"]
  expect tip(tab) == "translate(952 611.33) rotate(0)"
  tab.press_in("Move Curl", "space")
  tab.press("up")
  tab.press("space")
  expect line(tab) == ["Curl", "Sweep"]
}

test "the rules can be read in the middle of a line" {
  tab = open_ada()
  tab.click("Add the Curl")
  tab.click("How to play")
  expect tab.is_visible("Take back the last stroke")
  expect tab.has_text(css(".help"), "It may cross the tail")
  tab.press("backspace")
  tab.click("Close")
  expect tab.count(css("dialog")) == 0 and line(tab) == ["Curl"]
}

test "a winning order that's only being tried isn't signed until it's dropped" {
  tab = open_ada()
  tab.click("Reverse the Sweep")
  tab.click("Add the Sweep")
  tab.click("Add the Curl")
  tab.press_in("Move Curl", "space")
  tab.press("up")
  expect tab.count(css(".seal.reached")) == 1 and tab.texts(css(".tally")) == ["0/12"]
  tab.press("space")
  expect tab.count(css(".quill")) == 1 and tab.texts(css(".tally")) == ["1/12"]
}

test "a line that runs into the name is marked where it first touches" {
  tab = open_tab("/?sheet=otto")
  tab.click("Mirror the Hook")
  tab.click("Add the Hook")
  tab.click("Add the Twirl")
  expect status(tab) == "The Twirl crosses the name."
  expect tab.texts(css(".fault text")) == ["Crosses the name"]

  // The stem of the second t is at x = 672 there, and both it and the line are about 6 wide.
  x = tab.attribute(css(".fault circle"), "cx")?.to_float() else panic("there's no mark")
  expect 677.0 < x < 680.0
}

test "each join is marked where it is" {
  tab = open_ada()
  tab.click("Add the Curl")
  tab.click("Add the Sweep")
  expect tab.count(css(".join")) == 2
  expect tab.count(css(".join[transform='translate(725 448) rotate(0)']")) == 1
  expect tab.count(css(".join[transform='translate(786 403) rotate(270)']")) == 1
}

test "a spot that the line runs over turns red, and doesn't count" {
  tab = open_tab("/?sheet=ivy")
  tab.click("Mirror the Scroll")
  tab.click("Add the Scroll")
  expect tab.attribute(css(".spot.smudged"), "transform") == "translate(840 156)"
  expect tab.is_visible("Spots 0/2")
}

test "of the words in an address, name wins, then sheet, then set, and then design" {
  tab = open_tab("/?sheet=ada&name=Jo&strokes=3&seed=1")
  expect tab.texts(css("hgroup h2")) == ["Jo"] and tray(tab) == ["Whip", "Oval", "Twirl"]
  tab.visit("/?design=Ada&set=Otto&code=407782fcbaaf60a8db146")
  expect tab.texts(css("hgroup h2")) == ["Otto"] and tray(tab) == ["Hook", "Twirl"]
  tab.visit("/?sheet=nobody&design=Ada")
  expect tab.texts(css("hgroup h2")) == ["1. Otto"]
}

test "an address that has no puzzle says why" {
  (address, reason) = each(
    ("/?design=Ada&code=1", "Part of its address may have been lost or changed."),
    ("/?design=", "A name needs at least one letter."),
  )
  tab = open_tab(address)
  expect tab.is_visible("This link has no puzzle") and tab.is_visible(reason)
}

test "a new player starts at the first sheet, and stays on it until they move on" {
  tab = open_tab("/")
  tab.click("Add the Hook")
  expect not tab.is_visible("Next sheet")
  tab.click("Add the Twirl")
  wait(3s)
  expect tab.is_visible("1. Otto") and status(tab) == "Signed and sealed."
  expect tab.texts(css(".tally")) == ["1/12"]

  tab.click("Next sheet")
  expect tab.is_visible("2. Ivy") and tray(tab) == ["Curl", "Scroll"] and line(tab) == []
  tab.back()
  expect tab.is_visible("1. Otto") and line(tab) == ["Hook", "Twirl"]
  expect open_tab("/").is_visible("2. Ivy")
}

test "an unknown sheet opens the first" { expect open_tab("/?sheet=nobody").is_visible("1. Otto") }

test "the last sheet leads on to the form for an own name" {
  tab = open_tab("/?sheet=scheherazade")
  for _ in 0..7 { tab.click("Hint") }
  expect status(tab) == "Signed and sealed." and not tab.is_visible("Next sheet")
  tab.click("Sign your own name")
  expect tab.texts(css("form [aria-pressed=true]")) == ["4"]
  expect tab.is_disabled("Set me a flourish") and tab.is_disabled("Design my own")
}
