import ./chain { Pen }
import ./stroke { Piece }

const start = Pen { at: Point { x: 100, y: 200 }, heading: :east, width: 3 }

// The way that the pen goes from one dab to another, as a vector of length 1.
fn direction(from: Dab, to: Dab) -> Vector {
  step = Vector { x: F64(to.x - from.x), y: F64(to.y - from.y) }
  step / step.length()
}

test "the ink begins and ends where the exact numbers say" {
  link = chain.attach(Piece { stroke: :sweep, is_reversed: true }, start)
  dabs = dabs_of(link.placement)
  expect dabs.first() == Dab { x: 10_000, y: 20_000, radius: 150 }
  expect dabs.last() == Dab { x: 16_150, y: 7_475, radius: 113 }
}

test "the ink has no gap, step or corner at a join" (a: Piece, b: Piece, c: Piece) {
  inks = chain.lay(start, [a, b, c]).map(link => dabs_of(link.placement))
  for i in 1..inks.size {
    before = inks[i - 1].reversed()
    after = inks[i]
    expect before[0] == after[0]
    expect (direction(before[4], before[0]) - direction(after[0], after[4])).length() < 0.07
  }
}

test "every stroke swells steadily, and its dabs overlap by more than half" {
  dabs = patterns[each(0..patterns.size)].dabs
  for i in 1..dabs.size {
    expect dabs[i].radius >= dabs[i - 1].radius
    expect dabs[i].touches(Dab { ..dabs[i - 1], radius: 0 })
  }
}
