// Steps and questions that the tests of the page share.
import json
import test_tabs { BrowserTab, css, open_blank_tab, open_tab, wait }
import ./stroke { Piece }

// Each of these is just to one side of a change in the layout, or is a common phone.
pub const windows = [
  (320, 568),
  (390, 800),
  (896, 1000),
  (900, 1000),
  (568, 320),
  (844, 390),
  (600, 560),
  (1366, 600),
]

// The smallest window, and the tightest to each side of a change in the layout. The leaf may have
// to be scrolled to in these.
pub const cramped_windows = [(320, 170), (560, 480), (320, 481), (561, 289), (1366, 288)]

// On this sheet the pen starts at (725, 448), heading east at a width of 3. The tray has a Sweep
// and a Curl, and the answer is the Curl and then the Sweep reversed.
pub fn open_ada() -> BrowserTab { open_tab("/?sheet=ada") }
pub const ada_answer: List<Str> = ["Curl", "Sweep reversed"]

// Hints lead to one answer to this puzzle, and `other_answer` is a second.
pub const two_answers = "/?name=Bo&strokes=4&seed=46"
pub const other_answer: List<Str> = ["Twirl mirrored", "Whip", "Oval", "Hook reversed mirrored"]

pub fn open_otto() -> BrowserTab { open_tab("/?design=Otto") }

pub fn open_with_touch(address: Str) -> BrowserTab {
  tab = open_blank_tab()
  tab.add_touch_screen()
  tab.visit(address)
  tab
}

// Opens a sheet with this line stored for it, among the "drafts" or the "signed".
pub fn open_with(sheet: Str, among: Str, pieces: List<Piece>) -> BrowserTab {
  tab = open_blank_tab()
  tab.store(:local, "growing-flourish", "\{\"{among}\": \{\"{sheet}\": {json.encode(pieces)}}}")
  tab.visit("/?sheet={sheet}")
  tab
}

pub fn line(tab: BrowserTab) -> List<Text> { tab.texts(css(".line strong")) }
pub fn tray(tab: BrowserTab) -> List<Text> { tab.texts(css(".tray strong")) }

// Both piles, in their order, and the cards that are turned each way.
pub data Piles { line: List<Text>, tray: List<Text>, reversed: List<Text>, mirrored: List<Text> }

pub fn piles(tab: BrowserTab) -> Piles {
  Piles {
    line: line(tab),
    tray: tray(tab),
    reversed: cards_with_pressed(tab, "Reverse"),
    mirrored: cards_with_pressed(tab, "Mirror"),
  }
}

fn cards_with_pressed(tab: BrowserTab, button: Str) -> List<Text> {
  tab.texts(css(".stroke-card:has([aria-label^={button}][aria-pressed=true]) strong"))
}

// Where the arrowhead is drawn, and which way it points.
pub fn tip(tab: BrowserTab) -> Text? { tab.attribute(css(".tip"), "transform") }

// The point at which a path begins.
pub fn start_of(tab: BrowserTab, selector: Str) -> Text { path_of(tab, selector).cut('L').0 }

pub fn status(tab: BrowserTab) -> Text { tab.texts(css(".stage [role=status]")).join("") }

pub fn is_signed(tab: BrowserTab) -> Bool { status(tab) == "Signed and sealed." }

// The outline that's drawn for an element.
pub fn path_of(tab: BrowserTab, selector: Str) -> Text {
  tab.attribute(css(selector), "d") else panic("there's no such path")
}

// Lays cards that are written as "Hook", "Hook reversed" or "Hook reversed mirrored".
pub fn lay(tab: BrowserTab, cards: [Str]) {
  for card in cards {
    title = card.cut(' ').0
    if card.contains("reversed") { tab.click("Reverse the {title}") }
    if card.contains("mirrored") { tab.click("Mirror the {title}") }
    tab.click("Add the {title}")
  }
}

// The nibs that are marked as in use.
pub fn marked_nibs(tab: BrowserTab) -> List<Text> { tab.texts(css(".nibs [aria-pressed=true]")) }

pub fn seal(tab: BrowserTab) -> Text? { tab.attribute(css(".seal"), "transform") }

// Whether the first stroke starts here.
pub fn has_pen_at(tab: BrowserTab, x: Int, y: Int) -> Bool {
  tab.count(css(":is(.join, .tip)[transform='translate({x} {y}) rotate(0)']")) == 1
}

fn point_at(tab: BrowserTab, x: Int, y: Int) { tab.point_at(css(".paper"), F64(x), F64(y)) }

pub fn click_at(tab: BrowserTab, x: Int, y: Int) {
  point_at(tab, x, y)
  tab.pointer_down()
  tab.pointer_up()
}

pub fn drag_between(tab: BrowserTab, from: (Int, Int), to: (Int, Int)) {
  point_at(tab, from.0, from.1)
  tab.pointer_down()
  point_at(tab, (from.0 + to.0) / 2, (from.1 + to.1) / 2)
  point_at(tab, to.0, to.1)
  tab.pointer_up()
}

// Whether the page has just these spots.
pub fn has_spots(tab: BrowserTab, spots: [(Int, Int)]) -> Bool {
  tab.count(css(".paper .spot")) == spots.size
    and spots.all(((x, y)) => tab.count(css(".paper .spot[transform='translate({x} {y})']")) == 1)
}

// Designs Otto's flourish on his free page, and presses Set as a puzzle.
pub fn set_otto(cards: [Str], spots: [(Int, Int)]) -> BrowserTab {
  tab = open_otto()
  lay(tab, cards)
  for (x, y) in spots { click_at(tab, x, y) }
  tab.click("Set as a puzzle")
  tab
}

// This waits for the own names and the designs, which come after the sheets.
pub fn open_copybook(tab: BrowserTab) {
  tab.click("Copybook")
  wait(1s)
}

// The entries in one part of the Copybook, which is ".own" or ".designs".
pub fn listed(tab: BrowserTab, shelf: Str) -> List<Text> {
  open_copybook(tab)
  entries = tab.texts(css("{shelf} a"))
  tab.click("Close")
  entries
}
