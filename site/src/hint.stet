// A hint keeps as much of the line as agrees with the puzzle's answer, and lays one more stroke.
import ./arrangement { Arrangement, is_drawn_from }
import ./stroke { Piece }

// How many pieces at the start of the line are the same as the answer's.
fn agreed(line: [Piece], answer: [Piece]) -> Size {
  claim result <= min(line.size, answer.size) and every i in 0..result { line[i] == answer[i] }
  claim result == min(line.size, answer.size) or line[result] != answer[result]

  var count: Size = 0
  while count < min(line.size, answer.size) and line[count] == answer[count] { count += 1 }
  count
}

// Returns what to tell the player, or none if the line is already the whole answer.
pub fn give(edit arrangement: Arrangement, answer: [Piece]) -> Text? {
  spec right = agreed(old arrangement.line, answer)
  claim arrangement.dealt == old arrangement.dealt
  claim (result is none) == (right == answer.size)
  claim if result is none { identical(arrangement, old arrangement) }
  claim if result is not none and is_drawn_from(answer, arrangement.dealt) {
    arrangement.line == answer[..right + 1]
  }

  kept = agreed(arrangement.line, answer)
  next = try answer.get(kept)
  wrong = arrangement.line[kept..].filter(piece => piece.stroke != next.stroke)
  arrangement.keep_first(kept)
  arrangement.put_last(next, :line)

  place = if kept == 0 { "comes first" } else { "follows the {answer[kept - 1].stroke.title}" }
  returned = " {wrong.size.with_noun("stroke", "strokes")} went back to the tray."
  "The {next.stroke.title}{turning(next.is_reversed, next.is_mirrored)} {place}."
    + if wrong.is_empty() { "" } else { returned }
}

table turning(is_reversed: Bool, is_mirrored: Bool) -> Str {
  false | false => ""
  true  | false => ", reversed,"
  false | true  => ", mirrored,"
  true  | true  => ", reversed and mirrored,"
}
