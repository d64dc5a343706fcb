import test_tabs { css, open_tab, wait }
import ./helpers { line, open_ada, status, tip, tray }

with test_tabs

test "the page shows the name, with its spot and its seal" {
  tab = open_ada()
  expect tab.count(css(".name")) == 1
  expect tab.attribute(css(".spot"), "transform") == "translate(830 495)"
  expect tab.attribute(css(".seal"), "transform") == "translate(535 280)"
  expect tray(tab) == ["Sweep", "Curl"] and line(tab) == []
  expect tip(tab) == "translate(725 448) rotate(0)"
}

test "of the words in an address, name wins, then sheet, then set, and then design" {
  tab = open_tab("/?sheet=ada&name=Jo&strokes=3&seed=1")
  expect tab.texts(css("hgroup h2")) == ["Jo"] and tray(tab) == ["Whip", "Oval", "Twirl"]
  tab.visit("/?design=Ada&set=Otto&code=407782fcbaaf60a8db146")
  expect tab.texts(css("hgroup h2")) == ["Otto"] and tray(tab) == ["Hook", "Twirl"]
  tab.visit("/?sheet=nobody&design=Ada")
  expect tab.texts(css("hgroup h2")) == ["1. Otto"]
}

test "an address that has no puzzle says why" {
  (address, reason) = each(
    ("/?design=Ada&code=1", "Part of its address may have been lost or changed."),
    ("/?design=", "A name needs at least one letter."),
  )
  tab = open_tab(address)
  expect tab.is_visible("This link has no puzzle") and tab.is_visible(reason)
}

test "a new player starts at the first sheet, and stays on it until they move on" {
  tab = open_tab("/")
  tab.click("Add the Hook")
  expect not tab.is_visible("Next sheet")
  tab.click("Add the Twirl")
  wait(3s)
  expect tab.is_visible("1. Otto") and status(tab) == "Signed and sealed."
  expect tab.texts(css(".tally")) == ["1/12"]

  tab.click("Next sheet")
  expect tab.is_visible("2. Ivy") and tray(tab) == ["Curl", "Scroll"] and line(tab) == []
  tab.back()
  expect tab.is_visible("1. Otto") and line(tab) == ["Hook", "Twirl"]
  expect open_tab("/").is_visible("2. Ivy")
}

test "an unknown sheet opens the first" { expect open_tab("/?sheet=nobody").is_visible("1. Otto") }

test "the last sheet leads on to the form for an own name" {
  tab = open_tab("/?sheet=scheherazade")
  for _ in 0..7 { tab.click("Hint") }
  expect status(tab) == "Signed and sealed." and not tab.is_visible("Next sheet")
  tab.click("Sign your own name")
  expect tab.texts(css("form [aria-pressed=true]")) == ["4"]
  expect tab.is_disabled("Set me a flourish") and tab.is_disabled("Design my own")
}
