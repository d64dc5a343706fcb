import ./chain { Pen }
import ./lettering
import ./plane { Point }
import ./samples { letters }
import ./shape
import ./stroke { Piece, Stroke }
import ./tracing { mismatch }

expect of_run([]) == ""

test "a run's outline is as wide as its dabs, and has round ends" {
  dabs = List.filled_by(5, i => Dab { x: 1000 + 100 * i, y: 2000, radius: 100 + 25 * i })
  expect of_run(dabs) == "M10 19L13 18.25L14 18A2 2 0 0 1 14 22L13 21.75L10 21A1 1 0 0 1 10 19Z"
}

test "every letter is drawn within half a unit of its dabs" {
  name = lettering.write("n{each(letters.chars.list())}n", Point { x: 600, y: 400 }, hand: :first)
  expect mismatch(of_runs(name.runs), name.ink.dabs, 50) is none
  expect mismatch(of_run(name.tail), name.tail, 10) is none
}

test "every stroke is drawn within a tenth of a unit of its dabs, at a scale of 1" {
  piece = Piece {
    stroke: each(Stroke.all),
    is_reversed: each(false, true),
    is_mirrored: each(false, true),
  }

  pen = Pen { at: Point { x: 0, y: 0 }, heading: :east, width: piece.first_width() }
  dabs = shape.dabs_of(chain.attach(piece, pen).placement)
  expect mismatch(of_run(dabs), dabs, 10) is none
}

test "the tracing notices a dot that's only drawn, or only judged" {
  name = lettering.write("i", Point { x: 600, y: 400 }, hand: :first)
  dotless = name.runs[1..]
  expect mismatch(of_runs(name.runs), dotless.flat_map(run => run), 50)?.ends_with("isn't judged")
    == true
  expect mismatch(of_runs(dotless), name.ink.dabs, 50)?.ends_with("isn't drawn") == true
}
