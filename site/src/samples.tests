// Pieces, designs and checks that the tests share. Those that drive a page are in helpers.tests.
import ./dab { Dab }
import ./design { Design }
import ./hint
import ./nib_size { NibSize }
import ./plane { Point }
import ./puzzle { Puzzle, disc, draw, judge }
import ./setting
import ./source { Source }
import ./stroke { Piece, Stroke }

pub const sweep = Piece { stroke: :sweep }
pub const hook = Piece { stroke: :hook }
pub const whip = Piece { stroke: :whip }
pub const curl = Piece { stroke: :curl }
pub const oval = Piece { stroke: :oval }
pub const twirl = Piece { stroke: :twirl }

// Every letter that the pen knows, and one with each accent.
pub const letters = "abcdefghijklmnopqrstuvwxyzABCDEFGHIJKLMNOPQRSTUVWXYZ-.'éèêñüåšçí"

pub fn all_ten() -> List<Piece> { Stroke.all.map(stroke => Piece { stroke }) }

// A line of all ten strokes that has no fault on Otto's free page, and circles (1000, 500).
pub fn ten_strokes() -> List<Piece> {
  turned = [
    (Stroke.twirl, false, false),
    (Stroke.eight, true, true),
    (Stroke.curl, true, true),
    (Stroke.scroll, false, true),
    (Stroke.sweep, true, false),
    (Stroke.swash, true, true),
    (Stroke.hook, false, false),
    (Stroke.oval, false, true),
    (Stroke.noose, true, false),
    (Stroke.whip, false, true),
  ]
  turned.map(((stroke, is_reversed, is_mirrored)) => Piece { stroke, is_reversed, is_mirrored })
}

// Otto's design, with the pen at (760, 388). Any spot that's refused is left out.
pub fn otto_with(pieces: [Piece], spots: [(Int, Int)], nib: NibSize = :medium) -> Design {
  var made = design.blank("Otto") else panic("Otto was refused")
  made.choose_nib(nib)
  made.arrange(pieces, [])
  for (x, y) in spots { _ = made.place(Point { x, y }) }
  made
}

// The judge looks for faults only in the strokes. So this checks that the name, its tail and the
// marks are on the page, and that the tail ends in the dab that the first stroke begins with.
pub fn is_well_set(puzzle: Puzzle) -> Bool {
  marks = puzzle.spots.map(spot => disc(spot, 8)) + [disc(puzzle.seal, 28)]
  lies_on_page(puzzle.name.ink.dabs + puzzle.name.tail + marks)
    and puzzle.name.tail.last() == draw(puzzle.name, puzzle.answer).dabs.first()
}

pub fn lies_on_page(dabs: [Dab]) -> Bool { dabs.all(dab => is_on_page(dab)) }

// This is kept apart from the judge's own, so that one slip can't change both.
fn is_on_page(dab: Dab) -> Bool {
  dab.radius <= dab.x <= 120_000 - dab.radius and dab.radius <= dab.y <= 80_000 - dab.radius
}

// Whether one hint for each stroke in the tray signs the puzzle.
pub fn signs_by_hints(puzzle: Puzzle) -> Bool {
  var arrangement = puzzle.deal()
  for _ in 0..puzzle.deal().tray.size { _ = hint.give(edit arrangement, puzzle.answer) }
  judge(puzzle, arrangement).is_signed
}

// This signs the puzzle whose key is Jo/3/1.
pub const jo_answer: List<Piece> = [twirl, whip, oval]

// The key of the puzzle that this design of Otto's sets.
pub fn hand_set_key(line: [Piece], spots: [(Int, Int)]) -> Text {
  Source.hand_set(setting.of(otto_with(line, spots))).key()
}
