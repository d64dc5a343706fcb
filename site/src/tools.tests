import random
import test_tabs { BoundingBox, BrowserTab, css, open_tab, role, wait }
import ./helpers {
  ada_answer, cramped_windows, lay, line, open_ada, open_with_touch, other_answer, status, tip,
  tray, two_answers, windows,
}

with test_tabs

test "every change can be undone and redone, and starting over too" {
  tab = open_ada()
  expect tab.is_disabled("Undo") and tab.is_disabled("Start over")
  lay(tab, ada_answer)
  tab.click("Start over")
  expect tray(tab) == ["Sweep", "Curl"] and tab.count(css("[aria-pressed=true]")) == 0
  tab.click("Undo")
  expect status(tab) == "Signed and sealed."
  tab.click("Undo")
  expect line(tab) == ["Curl"]
  tab.click("Redo")
  expect line(tab) == ["Curl", "Sweep"]
  tab.click("Mirror the Curl")
  expect tab.is_disabled("Redo")
}

test "hints put a wrong line right, a stroke at a time" {
  tab = open_ada()
  tab.click("Add the Sweep")
  tab.click("Hint")
  expect line(tab) == ["Curl"]
  expect tab.is_visible("The Curl comes first. 1 stroke went back to the tray.")
  tab.click("Hint")
  expect status(tab) == "Signed and sealed." and tab.is_disabled("Hint")
  expect tab.texts(css(".advice")) == ["The Sweep, reversed, follows the Curl."]
  tab.click("Undo")
  expect not tab.is_visible("The Sweep, reversed, follows the Curl.")
}

test "turning a card in the tray can be undone, but leaves nothing to start over from" {
  tab = open_tab(each("/?sheet=ada", "/?design=Ada"))
  tab.click("Mirror the Curl")
  expect tab.is_enabled("Undo") and tab.is_disabled("Start over")
}

test "a hint that only turns a stroke is one move, and Redo doesn't bring its words back" {
  tab = open_ada()
  lay(tab, ["Curl mirrored"])
  for (button, is_mirrored, advice) in [
    ("Hint", "false", "The Curl comes first."),
    ("Undo", "true", ""),
    ("Redo", "false", ""),
  ] {
    tab.click(button)
    expect line(tab) == ["Curl"] and tab.texts(css(".advice")).join("") == advice
    expect tab.attribute("Mirror the Curl", "aria-pressed") == is_mirrored
    expect tab.attribute("Reverse the Curl", "aria-pressed") == "false"
  }
}

test "a line that isn't the hints' answer wins too, and H leaves it alone" {
  tab = open_tab(two_answers)
  lay(tab, other_answer)
  expect status(tab) == "Signed and sealed."
  tab.press("h")
  expect status(tab) == "Signed and sealed." and tab.texts(css(".advice")).join("") == ""
}

test "the keys work before anything has been clicked" {
  tab = open_ada()
  tab.press("r")
  tab.press("backspace")
  expect tab.is_disabled("Undo")
  tab.press("h")
  tab.press("m")
  expect tip(tab) == "translate(786 493) rotate(90)"
  tab.press("ctrl+z")
  expect tip(tab) == "translate(786 403) rotate(270)"
  tab.press("backspace")
  expect line(tab) == []
}

test "hints alone sign the last sheet" {
  tab = open_tab("/?sheet=scheherazade")
  for _ in 0..7 { tab.press("h") }
  expect status(tab) == "Signed and sealed."
  expect tab.texts(css(".scale")).map(text => text.replace("at scale ", ""))
    == ["3/4", "9/8", "27/20", "27/20", "27/10", "9/5", "6/5"]
}

// A desk with a mouse, or a phone with a finger.
fn open_on(address: Str, is_phone: Bool) -> BrowserTab {
  tab = if is_phone { open_with_touch(address) } else { open_tab(address) }
  if is_phone { tab.resize(390, 844) } else { tab.resize(1366, 768) }
  tab.set_frame_rate(10)
  tab
}

// Presses one place in the window, whatever is there, and waits a second.
fn press_at(tab: BrowserTab, place: BoundingBox, is_phone: Bool) {
  body = tab.bounding_box(css("body"))
  (x, y) = (place.x + place.width / 2.0 - body.x, place.y + place.height / 2.0 - body.y)
  if is_phone {
    tab.finger_down(css("body"), x, y)
    tab.finger_up()
  } else {
    tab.point_at(css("body"), x, y)
    tab.pointer_down()
    tab.pointer_up()
  }

  wait(1s)
}

// The line after each of several presses in the place where the button was at first.
fn press_again(tab: BrowserTab, button: Str, times: Int, is_phone: Bool) -> List<Text> {
  tab.hover(button)
  place = tab.bounding_box(button)
  var lines = List<Text>()
  for _ in 0..times {
    press_at(tab, place, is_phone)
    lines.push(line(tab).join(" "))
  }

  lines
}

test "Undo, Redo and Show my signature can be pressed again in the same place" {
  set_time_limit(120s)

  is_phone = each(false, true)
  tab = open_on("/?sheet=otto", is_phone)
  lay(tab, ["Hook", "Twirl"])
  expect press_again(tab, "Undo", 3, is_phone) == ["Hook", "", ""]
  expect press_again(tab, "Redo", 2, is_phone) == ["Hook", "Hook Twirl"]
  expect status(tab) == "Signed and sealed."

  tab.click("Take back the Twirl")
  expect press_again(tab, "Show my signature", 2, is_phone) == ["Hook Twirl", "Hook Twirl"]
  expect status(tab) == "Signed and sealed."
  tab.click("Undo")
  expect line(tab) == ["Hook"]
}

test "Hint can be pressed again in the same place, and once too often" {
  set_time_limit(120s)

  is_phone = each(false, true)
  tab = open_on("/?sheet=felix", is_phone)
  whole = "Swash Eight Hook Twirl"
  expect press_again(tab, "Hint", 5, is_phone)
    == ["Swash", "Swash Eight", "Swash Eight Hook", whole, whole]
  expect status(tab) == "Signed and sealed." and tab.count(css("[aria-pressed=true]")) == 4
  for turn in ["Mirror the Swash", "Mirror the Eight", "Reverse the Twirl", "Mirror the Twirl"] {
    expect tab.attribute(turn, "aria-pressed") == "true"
  }
}

test "the free page's buttons can be pressed again in the same place" {
  set_time_limit(120s)

  is_phone = each(false, true)
  tab = open_on("/?design=Otto", is_phone)
  lay(tab, ["Hook", "Twirl", "Curl"])
  expect press_again(tab, "Undo", 3, is_phone) == ["Hook Twirl", "Hook", ""]
  expect press_again(tab, "Redo", 3, is_phone) == ["Hook", "Hook Twirl", "Hook Twirl Curl"]
  expect press_again(tab, "Start over", 2, is_phone) == ["", ""]
  tab.click("Undo")
  expect line(tab) == ["Hook", "Twirl", "Curl"]
}

const buttons: List<Str> = ["Undo", "Redo", "Start over", "Hint", "Show my signature"]

// The button is first scrolled as far up the window as it will go, since a page that gets shorter
// may then scroll back by itself.
fn expect_to_stay(tab: BrowserTab, name: Str) {
  button = role(:button, name)
  tab.hover(button)
  tab.scroll_by(button, 0.0, tab.bounding_box(button).y.floor())
  place = tab.bounding_box(button)
  press_at(tab, place, false)
  if tab.is_visible(button) {
    expect tab.bounding_box(button) == place and tab.count(css("button:hover")) == 1
    expect tab.name_of(css("button:hover")) == name
  } else {
    before = tab.screen()
    press_at(tab, place, false)
    expect tab.screen() == before and tab.count(css(":is(button, a, li, .paper):hover")) == 0
  }
}

// With full storage, a press also brings up a notice.
test "in any window, and whatever a button changes, it stays under the pointer" {
  set_time_limit(120s)

  (width, height) = each(windows[..] + cramped_windows)
  tab = open_tab("/?sheet=ada")
  tab.resize(width, height)
  tab.set_reduced_motion(true)
  tab.set_frame_rate(4)
  for name in ["Hint", "Hint", "Undo", "Show my signature"] { expect_to_stay(tab, name) }

  var rng = random.new(width), has_seen_notice = false
  for address in ["/?sheet=ada", "/?design=Otto"] {
    tab.set_storage_full(false)
    tab.visit(address)
    if address == "/?design=Otto" {
      for title in ["Hook", "Twirl", "Scroll"] { tab.press_in("Add the {title}", "enter") }
    }

    for is_full in [false, true] {
      tab.set_storage_full(is_full)
      var presses = buttons
      rng.shuffle(edit presses)
      for name in presses {
        button = role(:button, name)
        if tab.is_visible(button) and tab.is_enabled(button) { expect_to_stay(tab, name) }
        if tab.is_visible("Dismiss") { has_seen_notice = true }
      }
    }
  }

  expect has_seen_notice
}
