import random
import test_tabs { BrowserTab, css, open_blank_tab, open_tab, role }
import ./helpers { cramped_windows, line, open_with_touch, windows }

with test_tabs

test "on a phone the game fits, works by touch, and keeps the page in view" {
  tab = open_with_touch("/?sheet=scheherazade")
  tab.resize(360, 700)
  tab.tap("Add the Hook")
  tab.tap(css(".tint-whip .face"))
  expect line(tab) == ["Hook", "Whip"]
  expect not tab.overflows_horizontally(css("html"))

  tab.tap("Hint")
  paper = tab.bounding_box(css(".paper"))
  expect paper.y >= 0.0 and not paper.overlaps(tab.bounding_box("Hint"))
}

test "on a short screen the way on is in view, even with seven cards" {
  tab = open_tab("/?sheet=scheherazade")
  tab.resize(1366, 600)
  for _ in 0..7 { tab.press("h") }
  button = tab.bounding_box("Sign your own name")
  expect button.y + button.height <= 600.0
}

test "with reduced motion, the finished line appears at once" {
  tab = open_tab("/?sheet=otto")
  tab.set_reduced_motion(true)
  tab.click("Add the Hook")
  tab.click("Add the Twirl")
  expect tab.count(css(".wax")) == 1 and tab.count(css(".pencil")) == 0
}

test "random clicks and keys break nothing" {
  set_time_limit(120s)

  open_tab(each("/?sheet=felix", "/?name=Bo&strokes=3", "/?design=Bo")).run_random_steps(60)
}

test "a small phone shows the whole of a card, and of a long name" {
  (address, width) = each(("/?sheet=ada", 320), ("/?name={"W".repeat(24)}&strokes=3", 360))
  tab = open_tab(address)
  tab.resize(width, 568)
  expect not tab.overflows_horizontally(css("html"))
}

test "on a small phone on its side, the cards don't cover the page" {
  tab = open_tab("/?sheet=ada")
  tab.resize(568, 320)
  expect not tab.bounding_box(css(".leaf")).overlaps(tab.bounding_box(css("aside")))
}

test "in any window, all of the page shows, and nothing is cut off or runs under anything else" {
  set_time_limit(120s)

  tab = open_tab(each("/?sheet=scheherazade", "/?name={"W".repeat(24)}&strokes=7"))
  tab.set_reduced_motion(true)
  for hints in [0, 3, 4] {
    for _ in 0..hints { tab.press("h") }
    for (width, height) in windows {
      tab.resize(width, height)
      for part in ["html", "hgroup", ".stage", ".stage footer", "aside", ".face"] {
        expect not tab.overflows_horizontally(css(part))
      }

      leaf = tab.bounding_box(css(".leaf"))
      aside = tab.bounding_box(css("aside"))
      expect not leaf.overlaps(aside) and not tab.bounding_box(css(".stage footer")).overlaps(aside)
      expect leaf.y >= 0.0 and leaf.y + leaf.height <= F64(height) and leaf.width >= 180.0
    }
  }
}

test "in a narrow window, Shift+Tab doesn't put the focus under the page" {
  tab = open_tab("/?sheet=scheherazade")
  tab.resize(600, 700)
  tab.focus("Hint")
  for _ in 0..20 { tab.press("shift+tab") }
  expect not tab.bounding_box(css(":focus")).overlaps(tab.bounding_box(css(".stage")))
}

fn shows_the_focus(tab: BrowserTab, height: Int) -> Bool {
  focus = tab.bounding_box(css(":focus"))
  middle = focus.y + focus.height / 2.0
  covers = tab.bounding_boxes(css(".stage, .dock:not(:focus-within)"))
  0.0 < middle < F64(height) and not covers.any(cover => focus.overlaps(cover))
}

test "in any window, the focus shows as it goes down the cards and back, and as it follows one" {
  set_time_limit(120s)

  (width, height) = each(windows)
  tab = open_tab("/?sheet=scheherazade")
  tab.resize(width, height)
  tab.focus("Move Sweep")
  for key in ["tab", "shift+tab"] {
    for _ in 0..28 {
      tab.press(key)
      expect shows_the_focus(tab, height)
    }
  }

  tab.focus("Add the Sweep")
  for _ in 0..2 {
    tab.press("enter")
    expect shows_the_focus(tab, height)
  }
}

test "in any window, all of the free page shows, and the leaf keeps its place whatever is said" {
  set_time_limit(120s)

  tab = helpers.open_otto()
  helpers.lay(tab, ["Oval", "Sweep"])
  for x in [839, 859] { helpers.click_at(tab, x, 333) }
  for (width, height) in windows {
    tab.resize(width, height)
    tab.click("Draw it")
    leaf = tab.bounding_box(css(".leaf"))
    tab.click("Set as a puzzle")
    expect helpers.status(tab).starts_with("A spot is too close")
    expect tab.bounding_box(css(".leaf")) == leaf and leaf.width >= 180.0
    for part in ["html", "hgroup", ".stage", ".stage footer", "aside", ".face"] {
      expect not tab.overflows_horizontally(css(part))
    }

    (footer, aside) = (tab.bounding_box(css(".stage footer")), tab.bounding_box(css("aside")))
    expect not leaf.overlaps(aside) and not footer.overlaps(aside)
    expect leaf.y >= 0.0 and footer.y + footer.height <= F64(height)

    // The leaf may have desk beside it or above it, and a click still lands where it's aimed.
    helpers.click_at(tab, 1000, 700)
    expect helpers.has_spots(tab, [(839, 333), (859, 333), (1000, 700)])
    helpers.click_at(tab, 1000, 700)
  }
}

test "in any window, the nibs fit, and work by touch and by keyboard" {
  set_time_limit(120s)

  tab = open_with_touch("/?design=Otto")
  for (width, height) in windows {
    tab.resize(width, height)
    for title in ["Medium", "Broad", "Fine"] {
      tab.tap(title)
      expect helpers.marked_nibs(tab) == [title] and not tab.overflows_horizontally(title)
      box = tab.bounding_box(title)
      expect box.x + box.width <= F64(width) and box.width >= 44.0 and box.height >= 32.0
    }

    tab.focus("Set as a puzzle")
    tab.press("tab")
    for (title, key) in [("Medium", "enter"), ("Broad", "space")] {
      tab.press("tab")
      tab.press(key)
      expect helpers.marked_nibs(tab) == [title] and tab.is_focused(title)
      expect shows_the_focus(tab, height)
    }
  }
}

// Scrolls the stage to the top of the window, or as near as it goes, and then looks at the leaf.
fn shows_a_whole_leaf(tab: BrowserTab, width: Int, height: Int) -> Bool {
  tab.scroll_by(css(".paper"), 0.0, -5000.0)
  tab.hover(css("hgroup"))
  tab.scroll_by(css("hgroup"), 0.0, tab.bounding_box(css(".stage")).y.floor())
  leaf = tab.bounding_box(css(".leaf"))
  others = tab.bounding_boxes(css("header, hgroup, .stage footer, .dock"))

  // The cards may pass under the leaf. Pointing at a corner fails if one is over it.
  for x in [1.0, 1199.0] {
    for y in [1.0, 799.0] { tab.point_at(css(".paper"), x, y) }
  }

  leaf.width >= 180.0
    and 0.0 <= leaf.x
    and leaf.x + leaf.width <= F64(width)
    and 0.0 <= leaf.y
    and leaf.y + leaf.height <= F64(height)
    and not others.any(other => other.overlaps(leaf))
}

fn has_clear_words(tab: BrowserTab) -> Bool {
  words = tab.bounding_boxes(css(".face :is(strong, small)"))
  not tab.overflows_horizontally(css("html, hgroup, .stage, .stage footer, aside, .face, .tools"))
    and tab.bounding_boxes(css("aside button"))
      .all(button => not words.any(word => word.overlaps(button)))
}

test "zoomed in to 400%, the leaf is large enough to play on" {
  set_time_limit(120s)

  (width, height) = each((546, 272), (455, 227), (342, 170), (320, 170))
  tab = open_tab("/?sheet=otto")
  tab.set_reduced_motion(true)
  tab.resize(width, height)
  expect shows_a_whole_leaf(tab, width, height) and has_clear_words(tab)
  helpers.lay(tab, ["Hook", "Twirl"])
  expect helpers.status(tab) == "Signed and sealed."
  tab.click("Save the signature")
  expect tab.downloads().size == 1

  tab.visit("/?sheet=scheherazade")
  for _ in 0..7 { tab.click("Hint") }
  expect line(tab).size == 7 and shows_a_whole_leaf(tab, width, height)

  tab.visit("/?design=Otto")
  expect shows_a_whole_leaf(tab, width, height)
  helpers.click_at(tab, 1000, 700)
  expect helpers.has_spots(tab, [(1000, 700)])
}

test "a laptop's leaf is large" {
  tab = open_tab("/?sheet=otto")
  tab.resize(1366, 680)
  expect tab.bounding_box(css(".leaf")).width >= 750.0
}

test "the leaf has its known width in each layout" {
  (width, height, leaf) =
    each((390, 800, 371.0), (600, 560, 238.0), (455, 227, 250.0), (320, 170, 184.0))
  tab = open_tab("/?sheet=otto")
  tab.resize(width, height)
  expect (tab.bounding_box(css(".leaf")).width - leaf).abs() <= 1.0
}

// The Tab key is what scrolls to each, so this follows it from the first control to the last.
fn expect_all_in_reach(tab: BrowserTab, width: Int, height: Int) {
  expect shows_a_whole_leaf(tab, width, height) and has_clear_words(tab)
  expect not tab.bounding_box(css("h1 svg")).overlaps(tab.bounding_box(role(:button, "Copybook")))
  tab.focus("Copybook")
  for _ in 1..tab.count(css(".room :is(a, button:enabled, .pad [tabindex])")) {
    tab.press("tab")
    focus = tab.bounding_box(css(":focus"))
    expect 0.0 <= focus.x and focus.x + focus.width <= F64(width)
    expect 0.0 < focus.y + focus.height / 2.0 < F64(height)
    covers = tab.bounding_boxes(css(":is(.stage, .dock):not(:focus-within)"))
    expect not covers.any(cover => cover.overlaps(focus))
  }

  expect tab.count(css(".tools :focus")) == 1
}

// Those, and a few that are drawn from all the sizes that zooming gives.
fn zoomed_windows() -> List<(Int, Int)> {
  var rng = random.new(1)
  cramped_windows[..] + List.filled_by(3, _ => (320 + rng.below(480), 170 + rng.below(400)))
}

test "at any zoom, a puzzle's whole leaf can be seen, and every control reached" {
  set_time_limit(120s)

  (width, height) = each(zoomed_windows())
  tab = open_with_touch("/?name={"W".repeat(24)}&strokes=7")
  tab.set_reduced_motion(true)
  tab.resize(width, height)
  for _ in 0..7 { tab.press("h") }
  expect_all_in_reach(tab, width, height)

  // The buttons take the most room on a touch screen, with a signature to show and a hint.
  for key in ["backspace", "backspace", "m", "h"] { tab.press(key) }
  expect tab.is_visible("Show my signature")
  expect_all_in_reach(tab, width, height)
}

test "at any zoom, so can the free page's, and the dialogs fit" {
  set_time_limit(120s)

  (width, height) = each(zoomed_windows())
  tab = helpers.open_otto()
  helpers.lay(tab, ["Scroll reversed", "Hook reversed", "Twirl reversed", "Sweep reversed"])
  tab.resize(width, height)
  expect_all_in_reach(tab, width, height)

  for (opener, last) in [
    ("Copybook", "a[href='?sheet=scheherazade']"),
    ("Your own name", ".segmented > :last-child"),
    ("How to play", ".help > :last-child"),
  ] {
    tab.click(opener)
    expect not tab.overflows_horizontally(css("html, dialog"))
    tab.hover(css("dialog {last}"))
    tab.click("Close")
  }
}
