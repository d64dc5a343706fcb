import test_tabs { BrowserTab, css, open_tab, wait }
import ./commission { Commission }
import ./dab { Dab, to_units }
import ./helpers { open_ada, path_of }
import ./ink
import ./puzzle { draw }
import ./sheets { Sheet }
import ./tracing { mismatch }

with test_tabs

test "the name that's drawn is the one that's judged, with its dots and accents" {
  made = Commission { name: "Zoë Li", strokes: 3, seed: 1, hand: :first }.puzzle()
    else panic("none was made")
  (address, name) = each(
    ("/?sheet=felix", Sheet.felix.puzzle().name),
    ("/?name=Zoë Li&strokes=3&seed=1", made.name),
  )
  tab = open_tab(address)
  expect mismatch(path_of(tab, ".name"), name.ink.dabs, 50) is none
  expect mismatch(path_of(tab, ".tail"), name.tail, 10) is none
}

test "the leaf, the seal and the spots have the sizes that the judge gives them" {
  tab = open_ada()
  expect tab.attribute(css(".leaf"), "width") == "1200"
  expect tab.attribute(css(".leaf"), "height") == "800"
  expect tab.attribute(css(".seal .target"), "r") == "28"

  // A spot is a blot, whose edge wanders by a little over a unit.
  spot = Dab { x: 0, y: 0, radius: 800 }
  expect mismatch(path_of(tab, ".spot path"), [spot], 120) is none
}

// An element's left, top, right and bottom on the screen, if the leaf is taken to be 1200 by 800.
fn on_leaf(tab: BrowserTab, selector: Str) -> List<F64> {
  (leaf, box) = (tab.bounding_box(css(".leaf")), tab.bounding_box(css(selector)))
  left = (box.x - leaf.x) * 1200.0 / leaf.width
  top = (box.y - leaf.y) * 800.0 / leaf.height
  [left, top, left + box.width * 1200.0 / leaf.width, top + box.height * 800.0 / leaf.height]
}

// How far the element's sides are from those of the dabs, at the most, in page units.
fn offset(tab: BrowserTab, selector: Str, dabs: [Dab]) -> F64 {
  judged = ink.bounds_of(dabs)
  drawn = on_leaf(tab, selector)
  var most = 0.0
  for i, side in [judged.left, judged.top, judged.right, judged.bottom] {
    most = max(most, (drawn[i] - to_units(side)).abs())
  }

  most
}

// Chromium lays this out, so a style or a transform that moved something would show.
test "on the screen, everything lies on the leaf where the judge has it" {
  puzzle = Sheet.ada.puzzle()
  flourish = draw(puzzle.name, puzzle.answer)
  (width, height) = each((1400, 900), (360, 700))
  tab = open_ada()
  tab.resize(width, height)
  tab.click("Add the Curl")
  expect offset(tab, ".name", puzzle.name.ink.dabs) < 0.5
  expect offset(tab, ".tail", puzzle.name.tail) < 0.5
  expect offset(tab, ".draft path", flourish.inks[0]) < 0.5
  expect offset(tab, ".target", [Dab { x: 53_500, y: 28_000, radius: 2800 }]) < 0.5
  expect offset(tab, ".spot path", [Dab { x: 83_000, y: 49_500, radius: 800 }]) < 1.2

  // All of the leaf shows, with some desk round it.
  paper = on_leaf(tab, ".paper")
  expect paper[0] < -29.0 and paper[1] < -29.0 and paper[2] > 1229.0 and paper[3] > 829.0

  tab.click("Reverse the Sweep")
  tab.click("Add the Sweep")
  wait(3s)
  expect offset(tab, ".inked", puzzle.name.tail + flourish.dabs) < 0.5
  expect tab.attribute(css(".wax"), "transform") == "translate(535 280)"
}
