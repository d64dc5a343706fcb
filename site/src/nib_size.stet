// The nibs that a design can be drawn with.
import json { Json }
import ./fraction { Positive }

// `width` is the width at which the line starts, in page units.
pub table NibSize | title: Str | width: Positive {
  fine            | "Fine"     | 2
  medium          | "Medium"   | 3
  broad           | "Broad"    | 5
}

pub NibSize is Json
