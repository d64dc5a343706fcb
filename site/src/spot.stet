// What it means to circle an ink spot.
//
// Wherever the line touches an earlier part of itself, it closes a ring. A spot is circled if one
// of those rings winds round it, and no ink runs over it.
import ./dab { Dab }
import ./ink { Ink }

// `at` is the position of the dab that settles it: the one that closes the first ring round the
// spot, or the first that runs over it.
pub type SpotState = open | circled(at: Size) | smudged(at: Size)

// How a step from one dab to the next crosses the ray that runs east from the spot: 1 if it goes
// down across it, -1 if it goes up, and otherwise 0.
fn crossing(from: Dab, to: Dab, spot: Dab) -> Int {
  ahead = (from.x - spot.x) * (to.y - spot.y)
  behind = (to.x - spot.x) * (from.y - spot.y)
  if from.y <= spot.y < to.y and ahead > behind { return 1 }
  if to.y <= spot.y < from.y and ahead < behind { return -1 }
  0
}

// Its sign says which side of the step the spot is on.
spec fn side(from: Dab, to: Dab, spot: Dab) -> Int {
  (to.x - from.x) * (spot.y - from.y) - (to.y - from.y) * (spot.x - from.x)
}

// The claims below share `crossing` with the code, so this ties it to plain geometry. Any ring can
// be cut into triangles, whose inner sides cancel.
pub proof fn crossings_find_the_inside(a: Dab, b: Dab, c: Dab, spot: Dab) {
  spec round = crossing(a, b, spot) + crossing(b, c, spot) + crossing(c, a, spot)
  spec first = side(a, b, spot)
  spec second = side(b, c, spot)
  spec third = side(c, a, spot)
  claim crossing(a, b, spot) == -crossing(b, a, spot)
  claim if first != 0 and second != 0 and third != 0 {
    round
      == if min(first, min(second, third)) > 0 {
        1
      } else if max(first, max(second, third)) < 0 {
        -1
      } else {
        0
      }
  }
}

// The total of the crossings, from the start of the line to the dab at `end`.
spec fn crossings(line: [Dab], spot: Dab, end: Int) -> Int {
  if end <= 0 or end >= line.size { return 0 }
  crossings(line, spot, end - 1) + crossing(line[end - 1], line[end], spot)
}

// Whether the dabs from `first` to `last` make a closed ring that winds round the spot.
spec fn is_ring_round(line: [Dab], spot: Dab, first: Int, last: Int) -> Bool {
  0 <= first < last < line.size
    and line[first].touches(line[last])
    and crossings(line, spot, last) + crossing(line[last], line[first], spot)
      != crossings(line, spot, first)
}

spec fn closes_ring(line: [Dab], spot: Dab, last: Int) -> Bool {
  any first in 0..last { is_ring_round(line, spot, first, last) }
}

pub spec fn is_circled(line: [Dab], spot: Dab) -> Bool {
  (every dab in line { not dab.touches(spot) })
    and any last in 0..line.size { closes_ring(line, spot, last) }
}

pub fn state_of(spot: Dab, line: Ink) -> SpotState {
  claim (result is :circled(_)) == is_circled(line.dabs, spot)
  claim (result is :smudged(_)) == any dab in line.dabs { dab.touches(spot) }
  claim if result is :smudged(at) { at == line.first_touched(spot) }
  claim if result is :circled(at) {
    closes_ring(line.dabs, spot, at) and every i in 0..at { not closes_ring(line.dabs, spot, i) }
  }

  if line.first_touched(spot) is some(at) { return :smudged(at) }
  totals = running_crossings(line.dabs, spot)
  for last in 0..line.dabs.size {
    if has_ring_ending_at(last, line, spot, totals) { return :circled(last) }
  }

  :open
}

fn running_crossings(line: [Dab], spot: Dab) -> List<Int> {
  claim result.size == line.size
  claim every i in 0..line.size { result[i] == crossings(line, spot, i) }

  var totals = List<Int>()
  for i in 0..line.size {
    totals.push(if i == 0 { 0 } else { totals[i - 1] + crossing(line[i - 1], line[i], spot) })
  }

  totals
}

fn has_ring_ending_at(last: Size, line: Ink, spot: Dab, totals: [Int]) -> Bool {
  proved require last < line.dabs.size == totals.size
  proved require every i in 0..totals.size { totals[i] == crossings(line.dabs, spot, i) }
  claim result == closes_ring(line.dabs, spot, last)

  end = line.dabs[last]
  var from: Size = 0
  while line.first_touched(end, from: from) is some(first) and first < last {
    invariant every i in 0..from { not is_ring_round(line.dabs, spot, i, last) }

    if totals[last] + crossing(end, line.dabs[first], spot) != totals[first] { return true }
    from = first + 1
  }

  false
}
