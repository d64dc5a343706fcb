// Saving each move, and sharing it between tabs, in a puzzle. pad.tests does so for a design.
import random
import test_tabs { css, open_tab }
import ./helpers { ada_answer, lay, line, open_ada, piles, tip }
import ./playing { game, open_hugo, play }

with test_tabs

test "whatever was done, it's all there when the sheet is opened again" {
  set_time_limit(120s)

  (tab, later) = (open_hugo(), open_hugo())
  for move in game(each(0..3)) {
    play(tab, move)
    later.reload()
    expect piles(later) == piles(tab)
  }
}

test "two tabs play one line, and neither can undo its way past the other's move" {
  set_time_limit(120s)

  seed = each(3..6)
  var rng = random.new(seed)
  tabs = [open_hugo(), open_hugo()]
  for move in game(seed) {
    (tab, other) = if rng.chance(0.5) { (tabs[0], tabs[1]) } else { (tabs[1], tabs[0]) }
    before = piles(tab)
    play(tab, move)
    expect piles(other) == piles(tab)
    if piles(tab) != before {
      expect other.is_disabled("Undo") and other.is_disabled("Redo")
      expect other.texts(css(".advice")).join("") == ""
    }
  }
}

test "moves in another puzzle leave this one's line and its Undo alone, even if it can't be saved" {
  tab = open_hugo()
  tab.click("Add the Whip")
  tab.set_storage_full(each(false, true))
  tab.click("Add the Loop")
  tab.hide()
  tab.set_storage_full(false)
  open_ada().click("Add the Curl")
  tab.show()
  expect line(tab) == ["Whip", "Loop"]
  tab.click("Undo")
  expect line(tab) == ["Whip"]
}

test "a move that can't be saved is laid with a notice, and the next save takes it in" {
  notice = "Your changes couldn't be saved on this device."
  tab = open_hugo()
  tab.set_storage_full(true)
  tab.click("Add the Whip")
  expect line(tab) == ["Whip"] and tab.has_text(css(".dock"), notice)
  tab.set_storage_full(false)
  tab.click("Add the Loop")
  expect not tab.has_text(css("body"), notice)
  tab.reload()
  expect line(tab) == ["Whip", "Loop"]
}

test "a line that's left half done is there after a reload" {
  tab = open_ada()
  tab.click("Add the Sweep")
  tab.click("Mirror the Sweep")
  tab.reload()
  expect line(tab) == ["Sweep"] and tip(tab) == "translate(892 366) rotate(270)"
  expect tab.texts(css(".tally")) == ["0/12"]
}

test "a card that was turned in the tray is still turned after a reload" {
  tab = open_ada()
  tab.click("Mirror the Sweep")
  tab.reload()
  expect tab.attribute("Mirror the Sweep", "aria-pressed") == "true"
}

test "a tab that was left open doesn't wipe out the line that was made in another" {
  (forgotten, tab) = (open_tab("/?sheet=felix"), open_tab("/?sheet=felix"))
  tab.click("Add the Hook")
  tab.click("Add the Twirl")
  tab.close()
  forgotten.click("Mirror the Swash")
  forgotten.reload()
  expect line(forgotten) == ["Hook", "Twirl"]
}

test "an undo is saved, and doesn't reach into another sheet" {
  tab = open_ada()
  lay(tab, ada_answer)
  tab.click("Next sheet")
  expect tab.is_disabled("Undo")
  tab.click("Add the Whip")
  tab.click("Add the Loop")
  tab.click("Undo")
  tab.reload()
  expect line(tab) == ["Whip"]
}

test "a redo is saved" {
  tab = open_ada()
  for button in ["Add the Curl", "Undo", "Redo"] { tab.click(button) }
  tab.reload()
  expect line(tab) == ["Curl"]
}
