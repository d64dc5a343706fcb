import ./stroke { Stroke }

const start = Pen { at: Point { x: 100, y: 200 }, heading: :east, width: 3 }

// Where the pen ends up, as its x, y, heading and width.
fn ending(pieces: [Piece]) -> (F64, F64, Heading, Text) {
  pen = pen_after(start, lay(start, pieces))
  parts = F64(pen.parts)
  (F64(pen.at.x) / parts, F64(pen.at.y) / parts, pen.heading, pen.exact_width().label())
}

expect ending([]) == (100.0, 200.0, :east, "3")
expect ending([Piece { stroke: :sweep }]) == (267.0, 282.0, :south, "4")
expect ending([Piece { stroke: :sweep, is_mirrored: true }]) == (267.0, 118.0, :north, "4")

// Backward, the sweep is at 3/4 of its size, and goes 82 ahead and 167 to the left.
expect ending([Piece { stroke: :sweep, is_reversed: true }]) == (161.5, 74.75, :north, "9/4")

test "a swelling stroke makes everything after it larger" {
  pieces = [Piece { stroke: :hook }, Piece { stroke: :sweep }, Piece { stroke: :swash }]
  expect lay(start, pieces).map(link => link.placement.scale.label()) == ["1", "2", "8/3"]
  expect ending(pieces[..2]) == (-211.0, 114.0, :north, "8")
}

test "a stroke and its own reverse cancel exactly" (piece: Piece) {
  expect ending([piece, piece.reversed()]).3 == "3"
}

test "the numbers fit even if every stroke swells, or every one shrinks" {
  swelling = Stroke.all.map(stroke => Piece { stroke })
  shrinking = Stroke.all.map(stroke => Piece { stroke, is_reversed: true })
  expect ending(swelling).3 == "600"
  expect ending(shrinking).3 == "3/200"
}
