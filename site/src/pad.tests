import random
import test_tabs { BrowserTab, css, open_blank_tab }
import ./helpers {
  Piles, click_at, drag_between, has_pen_at, has_spots, lay, line, open_otto, open_with_touch,
  piles, seal, status,
}
import ./playing
import ./samples { otto_with }

with test_tabs

test "the name is dragged with its line, as one move, and stops at the edge" {
  tab = open_otto()
  lay(tab, ["Twirl", "Hook"])
  expect status(tab) == "The Hook leaves the page."
  x = tab.attribute(css(".fault circle"), "cx")?.to_float() else panic("there's no mark")
  y = tab.attribute(css(".fault circle"), "cy")?.to_float() else panic("there's no mark")
  expect (x - 1197.0).abs() < 1.5 and (y - 390.0).abs() < 1.5

  drag_between(tab, (600, 380), (500, 380))
  expect has_pen_at(tab, 660, 388) and tab.count(css(".fault")) == 0
  expect seal(tab) == "translate(968 535)" and has_spots(tab, [])
  tab.click("Undo")
  expect has_pen_at(tab, 760, 388) and status(tab) == "The Hook leaves the page."

  other = open_otto()
  drag_between(tab, (600, 380), (1220, 380))
  expect has_pen_at(tab, 1198, 388) and has_pen_at(other, 1198, 388)
  tab.reload()
  expect has_pen_at(tab, 1198, 388)
}

test "a drag shows as it goes, comes back from the edge, and is saved only when it's dropped" {
  (tab, other) = (open_otto(), open_otto())
  click_at(tab, 100, 700)
  tab.point_at(css(".paper"), 600.0, 380.0)
  tab.pointer_down()
  tab.point_at(css(".paper"), 300.0, 390.0)
  expect has_pen_at(tab, 668, 398) and has_spots(tab, [(8, 710)]) and has_pen_at(other, 760, 388)
  tab.point_at(css(".paper"), 601.0, 379.0)
  tab.pointer_up()
  expect has_pen_at(other, 761, 387) and has_spots(other, [(101, 699)])
}

test "a click places a spot or removes one, and each is a move" {
  tab = open_otto()
  lay(tab, ["Hook", "Twirl"])
  tab.point_at(css(".paper"), 664.7, 538.3)
  tab.pointer_down()
  tab.pointer_up()
  click_at(tab, 100, 100)
  click_at(tab, 783, 466)
  expect tab.attribute(css(".spot.circled"), "transform") == "translate(665 538)"
  expect tab.attribute(css(".spot.smudged"), "transform") == "translate(783 466)"

  click_at(tab, 786, 470)
  expect has_spots(tab, [(665, 538), (100, 100)])
  expect status(tab) == "2 strokes, and 1 of 2 spots circled."
  tab.click("Undo")
  expect has_spots(tab, [(665, 538), (100, 100), (783, 466)])
  for _ in 0..2 { tab.click("Undo") }
  expect has_spots(tab, [(665, 538)]) and line(tab) == ["Hook", "Twirl"]
}

test "a click on a letter, at the edge or for a thirteenth spot says why it does nothing" {
  tab = open_otto()
  letter = otto_with([], []).name().ink.dabs[0].center()
  click_at(tab, letter.x, letter.y)
  expect status(tab) == "That's the name. Drag it to move it."
  click_at(tab, 7, 400)
  expect status(tab) == "All of a spot has to be on the page."
  drag_between(tab, (100, 100), (200, 200))
  tab.right_click(css(".paper"))
  expect has_spots(tab, []) and has_pen_at(tab, 760, 388) and tab.is_disabled("Undo")

  for i in 0..13 { click_at(tab, 8 + 50 * i, 792) }
  expect has_spots(tab, List.filled_by(12, i => (8 + 50 * i, 792)))
  expect status(tab) == "The page has room for twelve spots."
}

test "Start over clears the line and the spots, and centers the name" {
  tab = open_otto()
  drag_between(tab, (600, 380), (500, 300))
  expect tab.is_enabled("Start over")
  lay(tab, ["Hook"])
  click_at(tab, 100, 100)
  tab.click("Start over")
  expect has_pen_at(tab, 760, 388) and has_spots(tab, []) and line(tab) == []
  tab.click("Undo")
  expect has_pen_at(tab, 660, 308) and has_spots(tab, [(100, 100)]) and line(tab) == ["Hook"]
}

fn open_on_phone() -> BrowserTab {
  tab = open_with_touch("/?design=Otto")
  tab.resize(360, 700)
  tab
}

fn tap_at(tab: BrowserTab, x: F64, y: F64) {
  tab.finger_down(css(".paper"), x, y)
  tab.finger_up()
}

test "a finger drags the name, and places and removes spots" {
  tab = open_on_phone()
  tab.tap("Add the Curl")
  tap_at(tab, 865.0, 435.0)
  tab.finger_down(css(".paper"), 600.0, 380.0)
  tab.finger_move(css(".paper"), 600.0, 480.0)
  tab.finger_up()
  expect has_pen_at(tab, 760, 488) and has_spots(tab, [(865, 535)])
  tap_at(tab, 885.0, 550.0)
  expect has_spots(tab, [])
}

test "a finger needn't land right on the smallest writing to drag it" {
  tab = open_on_phone()
  tab.visit("/?design={"W".repeat(24)}")
  tab.finger_down(css(".paper"), 600.0, 425.0)
  tab.finger_move(css(".paper"), 600.0, 525.0)
  tab.finger_up()
  expect has_pen_at(tab, 904, 488)
}

test "a drag that's interrupted, or joined by a second finger, moves nothing" {
  tab = open_on_phone()
  tab.finger_down(css(".paper"), 600.0, 380.0)
  tab.finger_move(css(".paper"), 400.0, 380.0)
  expect has_pen_at(tab, 560, 388)
  if each(false, true) {
    tab.cancel_touch()
  } else {
    tab.finger_down(css(".paper"), 900.0, 600.0, finger: 2)
    tab.finger_up(finger: 2)
    tab.finger_move(css(".paper"), 300.0, 380.0)
    tab.finger_up()
  }

  expect has_pen_at(tab, 760, 388) and has_spots(tab, []) and tab.is_disabled("Undo")
}

fn press_times(tab: BrowserTab, key: Str, times: Int) {
  for _ in 0..times { tab.press(key) }
}

test "the keyboard alone moves the name, and places and removes a spot" {
  tab = open_otto()
  tab.press_in("Add the Curl", "enter")
  tab.press_in("How to play", "tab")
  expect tab.is_focused("Move the name")
  tab.press("tab")
  expect tab.is_focused("Place or remove a spot")
  for (key, times) in [("right", 27), ("shift+left", 5), ("up", 17), ("shift+down", 5)] {
    press_times(tab, key, times)
  }

  tab.press("enter")
  expect tab.attribute(css(".spot.circled"), "transform") == "translate(865 435)"
  tab.press("space")
  expect has_spots(tab, [])
  tab.press("ctrl+z")

  tab.press("shift+tab")
  press_times(tab, "down", 10)
  tab.press("shift+left")
  expect has_pen_at(tab, 759, 488) and has_spots(tab, [(864, 535)])
  expect has_pen_at(open_otto(), 759, 488)
}

test "a run of arrows is one move, which ends with another move or when the focus leaves" {
  tab = open_otto()
  tab.focus("Move the name")
  press_times(tab, "left", 3)
  tab.focus("Place or remove a spot")
  tab.focus("Move the name")
  press_times(tab, "up", 2)
  tab.press("ctrl+z")
  expect has_pen_at(tab, 730, 388)
  press_times(tab, "right", 50)
  expect has_pen_at(tab, 1198, 388) and tab.is_disabled("Redo")
  tab.press("ctrl+z")
  expect has_pen_at(tab, 730, 388)
  tab.press("ctrl+z")
  expect has_pen_at(tab, 760, 388) and tab.is_disabled("Undo")
}

type Move = card(playing.Move) | drag | click | nudge | nib(Text)

// The cards, the nib, and where the name and everything with it are drawn.
fn design_shown(tab: BrowserTab) -> (Piles, List<Text>, Text, Text?, List<Text?>) {
  spots = List.filled_by(tab.count(css(".spot")), i => {
    tab.attribute(css(":nth-child({i + 1} of .spot)"), "transform")
  })

  (piles(tab), helpers.marked_nibs(tab), helpers.start_of(tab, ".name"), helpers.tip(tab), spots)
}

fn play(tab: BrowserTab, move: Move, edit rng: random.Rng) {
  anywhere = (rng.below(1240) - 20, rng.below(840) - 20)
  match move {
    :card(card_move) => playing.play(tab, card_move)
    :click => click_at(tab, anywhere.0, anywhere.1)
    :nudge => tab.press_in("Move the name", "left")
    :nib(title) => tab.click(title)
    :drag => {
      tab.hover("Move the name")
      tab.pointer_down()
      tab.point_at(css(".paper"), F64(anywhere.0), F64(anywhere.1))
      tab.pointer_up()
    }
  }
}

test "two tabs share every move, neither undoes the other's, and the name stays on the page" {
  set_time_limit(120s)

  seed = each(0..2)
  var rng = random.new(seed)
  var moves = playing.game(seed).map(move => Move.card(move))
  for _ in 0..4 { moves.extend([:drag, :click, :nudge]) }
  moves.extend([:nib("Fine"), :nib("Medium"), :nib("Broad"), :nib("Broad")])
  rng.shuffle(edit moves)

  tabs = [open_otto(), open_otto()]
  for move in moves {
    (tab, other) = if rng.chance(0.7) { (tabs[0], tabs[1]) } else { (tabs[1], tabs[0]) }
    before = design_shown(tab)
    play(tab, move, edit rng)
    after = design_shown(tab)
    expect design_shown(other) == after
    if after != before {
      expect other.is_disabled("Undo") and other.is_disabled("Redo")
    }

    leaf = tab.bounding_box(css(".leaf"))
    for box in tab.bounding_boxes(css(".name, .tail")) {
      expect leaf.x - 0.5 <= box.x and box.x + box.width <= leaf.x + leaf.width + 0.5
      expect leaf.y - 0.5 <= box.y and box.y + box.height <= leaf.y + leaf.height + 0.5
    }
  }

  expect design_shown(open_otto()) == design_shown(tabs[0])
}

test "a design that can't be saved is kept on the page, with its Undo" {
  tab = open_otto()
  lay(tab, ["Hook"])
  tab.set_storage_full(true)
  click_at(tab, 100, 100)
  drag_between(tab, (600, 380), (650, 380))
  expect has_spots(tab, [(150, 100)])
  tab.press("ctrl+z")
  expect has_spots(tab, [(100, 100)]) and line(tab) == ["Hook"]
}
