import test_tabs { BrowserTab, css, open_tab, wait }
import ./helpers { lay, line, open_copybook, path_of, status, tip }
import ./lettering { Lettering }
import ./tracing { mismatch }

with test_tabs

fn open_form(name: Str) -> BrowserTab {
  tab = open_tab("/")
  tab.click("Your own name")
  tab.type("Name", name)
  tab.click("3")
  tab
}

// The puzzle's name at this address, which has to be of the new kind.
fn name_at(address: Str, name: Str) -> Lettering {
  seed = address.cut_text("&seed=").1?.strip_suffix("&hand=2") else panic("it's of the old kind")
  made = commission.from_link(name, "3", seed, hand: "2").puzzle() else panic("none was made")
  made.name
}

test "a name that's now written differently is so everywhere, at an address of the new kind" {
  set_time_limit(120s)

  name = each("Nguyễn", "Šťastný Veľký")
  tab = open_form(name)
  specimen = lettering.write(name, Point { x: 0, y: 0 }, hand: :second)
  expect path_of(tab, ".specimen path") == outline.of_runs(specimen.runs + [specimen.tail])

  tab.click("Set me a flourish")
  address = tab.address()
  written = name_at(address, name)
  middle = written.start.at.plus(specimen.start.at.times(-1))
  expect written == lettering.write(name, middle, hand: :second)
  expect mismatch(path_of(tab, ".name"), written.ink.dabs, 50) is none

  friend = open_tab(address, browser: "friend")
  expect path_of(friend, ".name") == path_of(tab, ".name") and tip(friend) == tip(tab)
  expect friend.attribute(css(".seal"), "transform") == tab.attribute(css(".seal"), "transform")
  for _ in 0..3 { friend.press("h") }
  expect status(friend) == "Signed and sealed."
  friend.click("Save the signature")
  [file] = friend.downloads() else panic("there should be one download")
  expect file.text().contains("d=\"{outline.of_runs(written.runs)}\"")

  friend.click("Another flourish")
  expect friend.address().ends_with("&hand=2") and friend.address() != address
  open_copybook(friend)
  expect path_of(friend, ".own .name") == outline.of_runs(written.runs + [written.tail])
  friend.click(css(".own a"))
  expect friend.address() == address
}

test "any other name is written as before, at an address of the old kind" {
  name = each("Zoë Marsh", "François")
  tab = open_form(name)
  before = lettering.write(name, Point { x: 0, y: 0 }, hand: :first)
  expect path_of(tab, ".specimen path") == outline.of_runs(before.runs + [before.tail])
  expect tab.attribute(css(".specimen"), "viewBox") == "-290 -150 620 230"
  tab.click("Set me a flourish")
  expect tab.address().cut_text("&strokes=3&seed=").1?.to_int() is not none
}

test "an old address keeps its puzzle and its signature, and a new one has its own" {
  set_time_limit(120s)

  tab = open_tab("/?name=Nguyễn&strokes=3&seed=1")
  (address, ink) = (tab.address(), path_of(tab, ".name"))
  lay(tab, ["Hook", "Swash mirrored", "Loop mirrored"])
  expect status(tab) == "Signed and sealed."
  tab.click("Another flourish")
  expect tab.address().ends_with("&hand=2") and tab.texts(css("hgroup h2")) == ["Nguyễn"]

  tab.visit("{address}&hand=2")
  expect line(tab) == [] and not tab.is_visible("Show my signature")
  expect path_of(tab, ".name") != ink
  for _ in 0..3 { tab.press("h") }
  open_copybook(tab)
  expect tab.texts(css(".own a")) == ["Nguyễn, 3 strokes", "Nguyễn, 3 strokes"]
  tab.click(css(".own li:first-child a"))
  expect tab.address() == address and path_of(tab, ".name") == ink
  expect line(tab) == ["Hook", "Swash", "Loop"] and status(tab) == "Signed and sealed."
}

const three_accents = "Ae\u{302}\u{303}\u{301}"
const refusal = "The pen can't write “\u{1ec5}\u{301}”. It knows A to Z, and the commoner accents."

test "a letter with three accents is refused for a new puzzle" {
  tab = open_form(three_accents)
  expect tab.texts(css("form [role=alert]")) == [refusal] and tab.is_disabled("Set me a flourish")
  tab.press_in("Name", "enter")
  expect tab.address() == "/"

  tab.visit("/?name={three_accents}&strokes=3&seed=1&hand=2")
  expect tab.is_visible("This link has no puzzle") and tab.is_visible(refusal)
}

test "its old address can be signed and is listed, but Another flourish says why there's none" {
  tab = open_tab("/?name={three_accents}&strokes=3&seed=1")
  address = tab.address()
  for _ in 0..3 { tab.press("h") }
  tab.click("Another flourish")
  expect tab.texts(css("form [role=alert]")) == [refusal] and tab.address() == address
  tab.click("Close")
  open_copybook(tab)
  expect tab.count(css(".own a")) == 1
}

test "the preview shows the whole of a tall name, and keeps its size" {
  tab = open_form("Ann")
  frame = tab.bounding_box(css(".specimen"))
  for name in ["Ễ", "ẪẪẪẪ", "ĺ\u{301}ĺ\u{301}g", "Ľ\u{302}"] {
    tab.type("Name", name)
    drawn = tab.bounding_box(css(".specimen path"))
    expect tab.bounding_box(css(".specimen")) == frame
    expect frame.y <= drawn.y and drawn.y + drawn.height <= frame.y + frame.height
    expect frame.x <= drawn.x and drawn.x + drawn.width <= frame.x + frame.width
  }
}
