// The strokes that a tray can hold.
import json { Json }
import ./fraction { Fraction, Positive }
import ./plane { Heading, Point }

// Each stroke is described at a scale of 1, with its thin end at (0, 0) and heading east. Its thick
// end is at (x, y), with the heading `turn`.
//
// The player's Loop is `noose` here. Saved lines have each stroke by the name in the first column,
// so that name has to stay, whatever the title.
pub table Stroke | title: Str | thin: Positive | thick: Positive | x: Int | y: Int | turn: Heading {
  sweep          | "Sweep"    | 3              | 4               | 167    | 82     | :south
  swash          | "Swash"    | 3              | 5               | 204    | 94     | :east
  hook           | "Hook"     | 3              | 6               | 23     | 78     | :west
  whip           | "Whip"     | 4              | 6               | -198   | 130    | :west
  noose          | "Loop"     | 4              | 6               | 218    | 32     | :east
  curl           | "Curl"     | 3              | 6               | 61     | -45    | :north
  oval           | "Oval"     | 3              | 4               | 168    | 1      | :east
  eight          | "Eight"    | 4              | 6               | 64     | 34     | :east
  twirl          | "Twirl"    | 3              | 5               | 270    | 17     | :east
  scroll         | "Scroll"   | 2              | 6               | 126    | 157    | :south
}

claim every stroke: Stroke { stroke.thin < stroke.thick }

// A stroke, and the way that the player has turned it. A reversed one is drawn thick end first.
pub data Piece { stroke: Stroke, is_reversed: Bool = false, is_mirrored: Bool = false }
pub Piece is Json

pub fn Piece.first_width(self) -> Positive {
  if @is_reversed { @stroke.thick } else { @stroke.thin }
}

pub fn Piece.last_width(self) -> Positive {
  if @is_reversed { @stroke.thin } else { @stroke.thick }
}

// How much larger this piece makes everything that follows it.
pub fn Piece.growth(self) -> Fraction { Fraction { top: @last_width(), bottom: @first_width() } }

pub fn Piece.reversed(self) -> Piece { Piece { ..self, is_reversed: not @is_reversed } }
pub fn Piece.mirrored(self) -> Piece { Piece { ..self, is_mirrored: not @is_mirrored } }
