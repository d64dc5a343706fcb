import test_tabs { css }
import ./helpers { ada_answer, lay, open_ada, status }
import ./plane { Point }
import ./puzzle { Puzzle, judge }
import ./sheets { Sheet }

with test_tabs

test "the goals and the status follow the line" {
  tab = open_ada()
  expect status(tab) == "Circle every ink spot, and finish at the seal."
  expect tab.texts(css(".goals li")) == ["Strokes 0/2", "Spots 0/1", "Seal"]
  expect tab.texts(css(".met")) == []

  tab.click("Add the Curl")
  expect status(tab) == "1 stroke still to use."
  expect tab.texts(css(".goals li")) == ["Strokes 1/2", "Spots 1/1", "Seal"]
  expect tab.texts(css(".met")) == ["Spots 1/1"]

  tab.click("Add the Sweep")
  expect status(tab) == "Only the seal is left to reach."
  tab.click("Mirror the Curl")
  expect status(tab) == "The Sweep leaves the page."
  tab.click("Reverse the Sweep")
  expect status(tab) == "The line misses 1 spot and the seal."
  expect tab.texts(css(".met")) == ["Strokes 2/2"]
}

test "the right line is signed" {
  tab = open_ada()
  lay(tab, ada_answer)
  expect status(tab) == "Signed and sealed."
  expect tab.texts(css(".met")) == ["Strokes 2/2", "Spots 1/1", "Seal"]
}

// What's said of the Ada sheet's answer, if its spots were elsewhere.
fn said_with_spots(spots: [Point]) -> Text {
  puzzle = Puzzle { ..Sheet.ada.puzzle(), spots }
  arrangement = puzzle.arranged(puzzle.answer)
  describe(arrangement, judge(puzzle, arrangement))
}

test "a spot that's missed or run over is reported" {
  far_off = [Point { x: 100, y: 100 }, Point { x: 830, y: 495 }, Point { x: 100, y: 700 }]
  expect said_with_spots(far_off) == "The line reaches the seal, but misses 2 spots."
  expect said_with_spots([Point { x: 786, y: 403 }])
    == "The line runs over a spot. It has to go round."
}
