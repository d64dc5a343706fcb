import test_tabs { css, open_tab }
import ./helpers { line, open_ada, status, tray }
import ./outline

expect from_link("  Mary \t Ann ", "5", "12")
  == Commission { name: "Mary Ann", strokes: 5, seed: 12, hand: :first }

expect from_link("Al", "99", "x") == Commission { name: "Al", strokes: 4, seed: 0, hand: :first }
expect objection("François O’Neil-Müller", hand: :second) is none
expect objection("...", hand: :second) == "A name needs at least one letter."
expect objection("m".repeat(24), hand: :second) is none
expect objection("m".repeat(25), hand: :second) == "The page has room for 24 letters."

test "any link gives a puzzle or a reason" (name: Text, strokes: Text, seed: Int, is_new: Bool) {
  order = from_link(name, strokes, "{seed}", hand: if is_new { "2" } else { "" })
  expect (order.puzzle() is none) == (objection(order.name, hand: order.hand) is not none)
}

test "a name is typed, played and signed, and its link sets the same puzzle" with test_tabs {
  tab = open_ada()
  tab.click("Your own name")
  tab.type("Name", " Zoë  Marsh")
  written = lettering.write("Zoë Marsh", Point { x: 0, y: 0 }, hand: :first)
  expect tab.attribute(css(".specimen path"), "d") == outline.of_runs(written.runs + [written.tail])

  tab.click("5")
  tab.press_in("Name", "enter")
  expect tab.texts(css("hgroup h2")) == ["Zoë Marsh"] and tray(tab).size == 5
  expect tab.count(css("dialog")) == 0

  friend = open_tab(tab.address(), browser: "friend")
  expect tray(friend) == tray(tab)
  expect friend.attribute(css(".seal"), "transform") == tab.attribute(css(".seal"), "transform")

  for _ in 0..5 { tab.click("Hint") }
  expect status(tab) == "Signed and sealed." and tab.texts(css(".tally")) == ["0/12"]
  tab.click("Another flourish")
  expect line(tab) == [] and tray(tab).size == 5
  tab.back()
  expect status(tab) == "Signed and sealed."
}

test "a name that can't be written is explained, and keys in the form leave the line alone"
    with test_tabs {
  tab = open_ada()
  tab.click("Your own name")
  expect tab.is_disabled("Set me a flourish") and tab.count(css("form [role=alert]")) == 0
  tab.press_in("3", "h")
  tab.type("Name", "R2")
  expect tab.texts(css("form [role=alert]"))
    == ["The pen can't write “2”. It knows A to Z, and the commoner accents."]
  tab.press_in("Name", "enter")
  tab.press("escape")
  expect tab.is_visible("3. Ada") and line(tab) == []

  tab.click("Your own name")
  expect tab.value("Name") == "R2"
}

test "a bad link says what's wrong with it, and offers a way on" with test_tabs {
  tab = open_tab("/?name=")
  expect tab.is_visible("A name needs at least one letter.")
  tab.click("Choose a name")
  tab.type("Name", "Bo")
  tab.click("Set me a flourish")
  expect tray(tab).size == 4
}

test "a name's own address carries its spaces, accents and apostrophes" with test_tabs {
  name = each("Siân O'Neil", "J.-P. d’Été")
  tab = open_ada()
  tab.click("Your own name")
  tab.type("Name", name)
  tab.click("3")
  tab.click("Set me a flourish")

  friend = open_tab(tab.address(), browser: "friend")
  expect friend.texts(css("hgroup h2")) == [name] and tray(friend).size == 3
  expect helpers.path_of(friend, ".name") == helpers.path_of(tab, ".name")
  expect friend.attribute(css(".seal"), "transform") == tab.attribute(css(".seal"), "transform")
}

// The first two of these seeds put a spot on a letter, and the last puts one on the seal.
const cluttered = [
  Commission { name: "mo", strokes: 3, seed: 355742, hand: :first },
  Commission { name: "Ada", strokes: 4, seed: 405885, hand: :first },
  Commission { name: "Christopher", strokes: 5, seed: 955615, hand: :first },
]

test "a new address has no spot on a letter or on the seal" {
  drawn = each(cluttered)
  (before, seed) = "{new_link(drawn)}".cut_text("&seed=")
  expect before == "?name={drawn.name}&strokes={drawn.strokes}"

  made = from_link(drawn.name, "{drawn.strokes}", seed else "").puzzle() else panic("none was made")
  for at in made.spots {
    spot = puzzle.disc(at, 8)
    expect not made.name.ink.touches(spot) and not puzzle.disc(made.seal, 28).touches(spot)
  }
}

expect vetted(Commission { name: "Ada", strokes: 4, seed: 1, hand: :first }).seed == 1

expect ["Jo", "Zoë Marsh", "François", "Šárka Ďurová", "Kalniņš Ļaļa"].all(
  name => hand_for(name) == :first
)

expect ["Nguyễn", "Trần", "Veľký", "Ľubo", "Naďa", "Vĺčko", "ĥ", "ĵ", "ǘ"].all(
  name => hand_for(name) == :second
)

// An accent that's clear of its letter in a short name touches it in the smallest writing.
expect hand_for("Mš") == :first and hand_for("{"M".repeat(23)}š") == :second
