import random
import ./chain { Pen }
import ./lettering
import ./plane { Point }
import ./puzzle { Puzzle, disc, draw, judge }
import ./shape
import ./stroke { Piece, Stroke }

// A line of straight runs between corners, which are in thousands of grains.
fn line_through(corners: [(Int, Int)]) -> Ink {
  var dabs = List<Dab>()
  for i in 1..corners.size {
    (from, to) = (corners[i - 1], corners[i])
    for step in 0..100 {
      x = from.0 * 1000 + (to.0 - from.0) * step * 10
      y = from.1 * 1000 + (to.1 - from.1) * step * 10
      dabs.push(Dab { x, y, radius: 150 })
    }
  }

  Ink(dabs)
}

fn spot_at(x: Int, y: Int) -> Dab { Dab { x: x * 1000, y: y * 1000, radius: 400 } }

test "a closed ring circles what's inside it, whichever way it runs" {
  corners = [(0, 0), (10, 0), (10, 10), (2, 10), (2, -5)]
  expect state_of(spot_at(6, 5), line_through(corners)) == :circled(365)
  expect state_of(spot_at(6, 5), line_through(corners.reversed())) is :circled(_)
  expect state_of(spot_at(1, 5), line_through(corners)) == :open
  expect state_of(spot_at(12, 5), line_through(corners)) == :open
  expect state_of(spot_at(10, 5), line_through(corners)) is :smudged(_)
}

test "a spiral goes all the way round a spot, but doesn't close" {
  spiral = line_through([(0, 0), (10, 0), (10, 10), (0, 10), (0, 2), (8, 2), (8, 8)])
  expect state_of(spot_at(5, 5), spiral) == :open
}

test "a second ring the other way doesn't undo the first" {
  there = [(0, 0), (10, 0), (10, 10), (2, 10), (2, -2)]
  back = [(-2, -2), (-2, 12), (12, 12), (12, -4), (-4, -4)]
  expect state_of(spot_at(6, 5), line_through(there[..] + back)) is :circled(_)
}

test "a circled spot can still be smudged" {
  line = line_through([(0, 0), (10, 0), (10, 10), (2, 10), (2, -2), (6, -2), (6, 8)])
  expect state_of(spot_at(6, 5), line) is :smudged(_)
}

expect state_of(spot_at(0, 0), Ink([])) == :open

// The model knows nothing of rings. It paints the line's middle on squared paper, and pours water
// in from the edge.
const square = 200

fn square_of(dab: Dab, bounds: ink.Bounds) -> (Int, Int) {
  ((dab.x - bounds.left) / square + 1, (dab.y - bounds.top) / square + 1)
}

fn flood(line: [Dab], bounds: ink.Bounds) -> List<List<Bool>> {
  (width, height) = square_of(Dab { x: bounds.right, y: bounds.bottom, radius: 0 }, bounds)
  var is_inked = List.filled(width + 2, List.filled(height + 2, false))
  for dab in line {
    (x, y) = square_of(dab, bounds)
    is_inked[x][y] = true
  }

  var is_wet = List.filled(width + 2, List.filled(height + 2, false))
  var to_visit: List<(Int, Int)> = [(0, 0)]
  while to_visit.pop() is some((x, y)) {
    if not (0 <= x < width + 2 and 0 <= y < height + 2) { continue }
    if is_wet[x][y] or is_inked[x][y] { continue }
    is_wet[x][y] = true
    to_visit.extend([(x + 1, y), (x - 1, y), (x, y + 1), (x, y - 1)])
  }

  is_wet
}

test "a spot is circled just when water can't reach it" {
  set_time_limit(120s)

  var rng = random.new(each(0..12))
  pieces = [false, true, true, false].map(is_reversed => {
    Piece {
      stroke: Stroke.all[rng.below(Stroke.all.size)],
      is_reversed,
      is_mirrored: rng.chance(0.5),
    }
  })

  start = Pen { at: Point { x: 0, y: 0 }, heading: :east, width: 3 }
  line = Ink(chain.lay(start, pieces).flat_map(link => shape.dabs_of(link.placement)))
  bounds = ink.bounds_of(line.dabs)
  is_wet = flood(line.dabs, bounds)
  for _ in 0..60 {
    x = rng.between(bounds.left, bounds.right)
    spot = Dab { x, y: rng.between(bounds.top, bounds.bottom), radius: 400 }
    state = state_of(spot, line)
    (column, row) = square_of(spot, bounds)
    if state is not :smudged(_) { expect (state == :open) == is_wet[column][row] }
  }
}

fn is_wet_at(spot: Point, is_wet: [List<Bool>], bounds: ink.Bounds) -> Bool {
  (column, row) = square_of(Dab { x: spot.x * 100, y: spot.y * 100, radius: 0 }, bounds)
  is_wet[column][row]
}

// Expects the judge to agree with the water about a line with its tail, for spots in each loop, in
// other dry places and in wet ones. Returns the spots that are circled.
fn judged_like_water(pieces: [Piece]) -> List<Point> {
  name = lettering.write("Ada", Point { x: 400, y: 400 }, hand: :first)
  flourish = draw(name, pieces)
  bounds = ink.bounds_of(name.tail + flourish.dabs)
  is_wet = flood(name.tail + flourish.dabs, bounds)
  var dry = List<Point>(), wet = List<Point>()
  for x in bounds.left / 100 + 1..bounds.right / 100 by 10 {
    for y in bounds.top / 100 + 1..bounds.bottom / 100 by 10 {
      spot = Point { x, y }
      if is_wet_at(spot, is_wet, bounds) { wet.push(spot) } else { dry.push(spot) }
    }
  }

  var rng = random.new(1)
  eyes = flourish.links.flat_map(link => shape.eyes_of(link.placement))
  spots = eyes + rng.sample(dry, min(dry.size, 40)) + rng.sample(wet, 20)
  puzzle = Puzzle { name, spots, seal: Point { x: 0, y: 0 }, answer: pieces }
  var circled = List<Point>()
  for i, state in judge(puzzle, puzzle.arranged(pieces)).spots {
    if state is not :smudged(_) {
      expect (state == :open) == is_wet_at(spots[i], is_wet, bounds)
    }

    if state is :circled(_) { circled.push(spots[i]) }
  }

  circled
}

test "the judge agrees with the water about every stroke, however it's turned" {
  set_time_limit(120s)

  stroke = each(Stroke.all)
  circled = judged_like_water([
    Piece { stroke, is_reversed: each(false, true), is_mirrored: each(false, true) },
  ])
  expect circled.is_empty() == (stroke is :sweep | :swash | :hook | :whip)
}

test "the tail can close a ring, and may be crossed" {
  // Each of these lines runs back over the tail, and makes no other ring.
  (first, second) = each(
    (Piece { stroke: :whip, is_reversed: true, is_mirrored: true }, Piece { stroke: :swash }),
    (Piece { stroke: :hook, is_reversed: true }, Piece { stroke: :sweep, is_reversed: true }),
  )

  name = lettering.write("Ada", Point { x: 400, y: 400 }, hand: :first)
  spots = judged_like_water([first, second])
  puzzle = Puzzle { name, spots, seal: Point { x: 0, y: 0 }, answer: [first, second] }
  verdict = judge(puzzle, puzzle.arranged(puzzle.answer))
  expect verdict.fault is none

  tailless = Ink(verdict.flourish.dabs)
  expect spots.size > 0 and spots.all(spot => state_of(disc(spot, 8), tailless) == :open)
}
