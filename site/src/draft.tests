import test_tabs { css, open_tab, wait }
import ./helpers { line, open_ada, open_with, path_of, status }
import ./puzzle { draw, judge }
import ./sheets { Sheet }
import ./stroke { Piece }
import ./tracing { mismatch }

with test_tabs

// The puzzle's strokes in the order of `picks`, and turned as they say.
fn picked(puzzle: Puzzle, picks: [(u8, Bool, Bool)]) -> List<Piece> {
  var left = puzzle.answer, pieces = List<Piece>()
  for (pick, is_reversed, is_mirrored) in picks {
    if left.is_empty() { break }
    pieces.push(Piece {
      stroke: left.remove(Int(pick) % left.size).stroke,
      is_reversed,
      is_mirrored,
    })
  }

  pieces
}

// An outline is within a fifteenth of the ink's radius, and is rounded to a grain.
fn follows(path: Str, dabs: [Dab]) -> Bool {
  mismatch(path, dabs, 2 + (dabs.map(dab => dab.radius).max() else 0) / 15) is none
}

test "any line is drawn as it's judged, and so is its first fault" (
  sheet: Sheet,
  picks: List<(u8, Bool, Bool)>,
) {
  set_time_limit(120s)

  puzzle = sheet.puzzle()
  pieces = picked(puzzle, picks)
  verdict = judge(puzzle, puzzle.arranged(pieces))
  tab = open_with(sheet.name, "drafts", pieces)
  expect line(tab) == pieces.map(piece => Text(piece.stroke.title))
  expect (status(tab) == "Signed and sealed.") == verdict.is_signed
  if verdict.is_signed { return }

  for i, at in puzzle.spots {
    drawn = ".spot[transform='translate({at.x} {at.y})']"
    expect tab.count(css(drawn)) == 1
    expect tab.count(css("{drawn}.circled")) == Int(verdict.spots[i] is :circled(_))
    expect tab.count(css("{drawn}.smudged")) == Int(verdict.spots[i] is :smudged(_))
  }

  expect tab.attribute(css(".seal"), "transform") == "translate({puzzle.seal.x} {puzzle.seal.y})"
  expect tab.count(css(".seal.reached")) == Int(verdict.is_at_seal)

  // The ink is solid up to the fault, and faint from there on.
  var to_fault = verdict.fault?.at else verdict.flourish.dabs.size
  for i, dabs in verdict.flourish.inks {
    clean = min(to_fault, dabs.size)
    for (class, part) in [("clean", dabs[..clean]), ("spoiled", dabs[clean..])] {
      drawn = ".draft.tint-{pieces[i].stroke.name} .{class}"
      expect tab.count(css(drawn)) == Int(not part.is_empty())
      if not part.is_empty() { expect follows(path_of(tab, drawn), part) }
    }

    to_fault -= clean
  }

  expect tab.count(css(".fault")) == Int(verdict.fault is not none)
  if verdict.fault is some(fault) {
    dab = verdict.flourish.dabs[fault.at]
    expect tab.attribute(css(".fault circle"), "cx")?.to_float() == F64(dab.x) / 100.0
    expect tab.attribute(css(".fault circle"), "cy")?.to_float() == F64(dab.y) / 100.0
  }
}

test "the pen draws all of the line that was judged" {
  puzzle = Sheet.theodora.puzzle()
  tab = open_with("theodora", "drafts", puzzle.answer)
  tab.set_frame_rate(10)
  wait(5s)
  expect follows(path_of(tab, ".inked"), puzzle.name.tail + draw(puzzle.name, puzzle.answer).dabs)
}

test "each join is marked where it is" {
  tab = open_ada()
  tab.click("Add the Curl")
  tab.click("Add the Sweep")
  expect tab.count(css(".join")) == 2
  expect tab.count(css(".join[transform='translate(725 448) rotate(0)']")) == 1
  expect tab.count(css(".join[transform='translate(786 403) rotate(270)']")) == 1
}

test "a circled spot turns gold, and only while it's circled" {
  tab = open_ada()
  tab.click("Add the Curl")
  expect tab.count(css(".spot.circled")) == 1
  tab.click("Mirror the Curl")
  expect tab.count(css(".spot.circled")) == 0
}

test "a spot that the line runs over turns red, and doesn't count" {
  tab = open_tab("/?sheet=ivy")
  tab.click("Mirror the Scroll")
  tab.click("Add the Scroll")
  expect tab.attribute(css(".spot.smudged"), "transform") == "translate(840 156)"
  expect tab.is_visible("Spots 0/2")
}

test "the place where the line leaves the page is marked, and so is the stroke" {
  tab = open_ada()
  tab.click("Mirror the Curl")
  tab.click("Add the Curl")
  expect tab.count(css(".fault")) == 0
  tab.click("Add the Sweep")
  expect tab.texts(css(".fault text")) == ["Leaves the page"]
  expect tab.texts(css(".at-fault strong")) == ["Sweep"]
  expect tab.count(css(".tint-sweep .spoiled")) == 1 and tab.count(css(".spoiled")) == 1

  // The line is nearly 8 wide there, so its middle is 4 short of the edge.
  y = tab.attribute(css(".fault circle"), "cy")?.to_float() else panic("there's no mark")
  expect 796.0 < y < 797.5
}

test "a line that runs into the name is marked where it first touches" {
  tab = open_tab("/?sheet=otto")
  tab.click("Mirror the Hook")
  tab.click("Add the Hook")
  tab.click("Add the Twirl")
  expect status(tab) == "The Twirl crosses the name."
  expect tab.texts(css(".fault text")) == ["Crosses the name"]

  // The stem of the second t is at x = 672 there, and both it and the line are about 6 wide.
  x = tab.attribute(css(".fault circle"), "cx")?.to_float() else panic("there's no mark")
  expect 677.0 < x < 680.0
}
