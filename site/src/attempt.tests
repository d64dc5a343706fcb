import random
import test_tabs { css }
import ./helpers { piles }
import ./playing { game, open_hugo, play }

with test_tabs

test "whatever was done, it's all there when the sheet is opened again" {
  set_time_limit(120s)

  (tab, later) = (open_hugo(), open_hugo())
  for move in game(each(0..3)) {
    play(tab, move)
    later.reload()
    expect piles(later) == piles(tab)
  }
}

test "two tabs play one line, and neither can undo its way past the other's move" {
  set_time_limit(120s)

  seed = each(3..6)
  var rng = random.new(seed)
  tabs = [open_hugo(), open_hugo()]
  for move in game(seed) {
    (tab, other) = if rng.chance(0.5) { (tabs[0], tabs[1]) } else { (tabs[1], tabs[0]) }
    before = piles(tab)
    play(tab, move)
    expect piles(other) == piles(tab)
    if piles(tab) != before {
      expect other.is_disabled("Undo") and other.is_disabled("Redo")
      expect other.texts(css(".advice")).join("") == ""
    }
  }
}

test "moves in another puzzle leave this one's line and its Undo alone, even if it can't be saved" {
  tab = open_hugo()
  tab.click("Add the Whip")
  tab.set_storage_full(each(false, true))
  tab.click("Add the Loop")
  tab.hide()
  tab.set_storage_full(false)
  helpers.open_ada().click("Add the Curl")
  tab.show()
  expect helpers.line(tab) == ["Whip", "Loop"]
  tab.click("Undo")
  expect helpers.line(tab) == ["Whip"]
}

test "a move that can't be saved is laid with a notice, and the next save takes it in" {
  notice = "Your changes couldn't be saved on this device."
  tab = open_hugo()
  tab.set_storage_full(true)
  tab.click("Add the Whip")
  expect helpers.line(tab) == ["Whip"] and tab.has_text(css(".dock"), notice)
  tab.set_storage_full(false)
  tab.click("Add the Loop")
  expect not tab.has_text(css("body"), notice)
  tab.reload()
  expect helpers.line(tab) == ["Whip", "Loop"]
}
