import ./puzzle { judge }
import ./sheets { Sheet }

const answer: List<Piece> = Sheet.scheherazade.puzzle().answer

test "from any line, each hint adds one right stroke until the answer is there" (
  start: List<Piece>,
) {
  var arrangement = Arrangement(answer.map(piece => piece.stroke))
  for piece in start { arrangement.put_last(piece, :line) }
  for size in agreed(arrangement.line, answer) + 1..=answer.size {
    expect give(edit arrangement, answer) is not none
    expect arrangement.line == answer[..size]
  }

  expect give(edit arrangement, answer) is none
}

test "a hint says what it did" {
  var arrangement =
    Sheet.scheherazade.puzzle().arranged([answer[0], answer[1], answer[4], answer[5]])
  expect give(edit arrangement, answer)
    == "The Twirl, reversed, follows the Whip. 2 strokes went back to the tray."
  expect give(edit arrangement, answer) == "The Curl, mirrored, follows the Twirl."
}

test "hints sign every sheet, from a line that's all wrong" {
  puzzle = each(Sheet.all).puzzle()
  var arrangement = puzzle.arranged(puzzle.answer.reversed().map(piece => piece.mirrored()))
  for _ in puzzle.answer { expect give(edit arrangement, puzzle.answer) is not none }
  expect arrangement.line == puzzle.answer and judge(puzzle, arrangement).is_signed
}
