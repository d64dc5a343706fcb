// The curve of each stroke, and the ink that it leaves once it's placed.
import ./chain { Pen, Placement }
import ./curve { Knot, Vector }
import ./dab { Dab, grains_in_unit, to_grains }
import ./plane { Point }
import ./stroke { Stroke }

// The knots between a stroke's two ends.
table bends(stroke: Stroke) -> Text {
  :sweep  => "134 21 34"
  :swash  => "102 47 40"
  :hook   => "125 2 38, 134 49 121"
  :whip   => "87 28 75, 45 78 158"
  :noose  => "132 -32 -52, 132 -68 -138, 101 -66 134, 104 -12 55"
  :curl   => "138 38 50, 140 83 133, 97 84 -142"
  :oval   => "144 -32 -42, 154 -78 -118, 75 -107 -180, 3 -77 114, 18 -31 39"
  :eight  =>
    "115 -30 -48, 120 -67 -123, 87 -76 160, 32 17 110, " + "-25 111 161, -56 101 -123, -50 63 -47"
  :twirl  => "76 -28 -63, 70 -55 -146, 46 -51 130, 50 -14 51, 136 9 -9, "
    + "203 -36 -73, 190 -72 -152, 159 -64 128, 163 -18 52"
  :scroll => "133 27 42, 146 78 113, 99 104 -177, 46 70 -110, 56 37 -33, 95 43 43"
}

// The middle of each loop that a stroke makes.
table eyes(stroke: Stroke) -> List<(Int, Int)> {
  :noose  => [(116, -49)]
  :curl   => [(105, 47)]
  :oval   => [(79, -55)]
  :eight  => [(88, -38), (-24, 73)]
  :twirl  => [(59, -36), (179, -45)]
  :scroll => [(84, 68)]
  else    => []
}

fn knots(stroke: Stroke) -> List<Knot> {
  thin_end = Knot { at: Vector { x: 0.0, y: 0.0 }, degrees: 0.0 }
  thick_end = Knot {
    at: Vector { x: F64(stroke.x), y: F64(stroke.y) },
    degrees: F64(stroke.turn.quarters * 90),
  }

  [thin_end] + curve.parse_knots(bends(stroke)) + [thick_end]
}

// A stroke's ink at a scale of 1. A proof can't follow the curve, so the build checks that it has
// the ends that the stroke's table gives.
type Pattern { stroke: Stroke, dabs: List<Dab> }
  where dabs.size > 1
    and dabs[0] == Dab { x: 0, y: 0, radius: stroke.thin * 50 }
    and dabs[dabs.size - 1]
      == Dab { x: stroke.x * 100, y: stroke.y * 100, radius: stroke.thick * 50 }

// The dabs are at most half a radius apart, so the edge is smooth.
fn pattern(stroke: Stroke) -> Pattern {
  points = curve.follow(knots(stroke), F64(stroke.thin) / 4.0)
  dabs = List.filled_by(points.size, i => {
    // The swelling eases in and out, so that the edge has no corner at a join.
    along = F64(i) / F64(points.size - 1)
    swelling = along * along * (3.0 - 2.0 * along)
    width = F64(stroke.thin) + F64(stroke.thick - stroke.thin) * swelling
    Dab { x: to_grains(points[i].x), y: to_grains(points[i].y), radius: to_grains(width / 2.0) }
  })

  Pattern { stroke, dabs }
}

const patterns: List<Pattern> = Stroke.all.map(pattern)

spec fn rounds_down_to(top: Int, bottom: Int, whole: Int) -> Bool {
  whole * bottom <= top < (whole + 1) * bottom
}

// Whether this is the dab that the pen leaves there: its place rounded down to a whole grain, and
// its radius rounded up.
pub spec fn is_left_by(dab: Dab, pen: Pen) -> Bool {
  rounds_down_to(pen.at.x * 100, pen.parts, dab.x)
    and rounds_down_to(pen.at.y * 100, pen.parts, dab.y)
    and rounds_down_to(-pen.width * 50, pen.parts, -dab.radius)
}

// Two pens that match leave the very same dab, though their numbers aren't in the same parts.
pub proof fn leave_one_dab(a: Pen, b: Pen, first: Dab, second: Dab) {
  require chain.matches(a, b) and is_left_by(first, a) and is_left_by(second, b)
  claim first == second

  round_alike(a.at.x * 100, a.parts, first.x, b.at.x * 100, b.parts, second.x)
  round_alike(a.at.y * 100, a.parts, first.y, b.at.y * 100, b.parts, second.y)
  round_alike(-a.width * 50, a.parts, -first.radius, -b.width * 50, b.parts, -second.radius)
}

proof fn round_alike(a: Int, a_parts: Int, a_whole: Int, b: Int, b_parts: Int, b_whole: Int) {
  require a_parts > 0 and b_parts > 0 and a * b_parts == b * a_parts
  require rounds_down_to(a, a_parts, a_whole) and rounds_down_to(b, b_parts, b_whole)
  claim a_whole == b_whole
}

pub spec fn runs_between(dabs: [Dab], entry: Pen, exit: Pen) -> Bool {
  dabs.size > 1 and is_left_by(dabs[0], entry) and is_left_by(dabs[dabs.size - 1], exit)
}

// The ink of a placed piece, in the order that the pen leaves it.
pub fn dabs_of(placement: Placement) -> List<Dab> {
  claim runs_between(result, placement.entry(), placement.exit())

  patterns[Int(placement.piece.stroke)].laid(placement)
}

fn Pattern.laid(self, placement: Placement) -> List<Dab> {
  require @stroke == placement.piece.stroke
  claim result.size == @dabs.size and runs_between(result, placement.entry(), placement.exit())
  claim every i, dab in @dabs {
    result[if placement.piece.is_reversed { @dabs.size - 1 - i } else { i }]
      == placed(dab, placement)
  }

  var dabs = @dabs.map(dab => placed(dab, placement))
  if placement.piece.is_reversed { dabs.reverse() }
  dabs
}

// The middle of each of a placed piece's loops, in page units.
pub fn eyes_of(placement: Placement) -> List<Point> {
  eyes(placement.piece.stroke).map(((x, y)) => {
    placed(Dab { x: x * grains_in_unit, y: y * grains_in_unit, radius: 0 }, placement).center()
  })
}

// This rounds only once, from the exact place, so the two dabs at a join come out the same.
fn placed(dab: Dab, placement: Placement) -> Dab {
  spec top = placement.scale.top
  spec parts = placement.scale.bottom
  spec turned = placement.orient(Point { x: dab.x, y: dab.y })
  claim rounds_down_to(placement.origin.x * 100 + turned.x * top, parts, result.x)
  claim rounds_down_to(placement.origin.y * 100 + turned.y * top, parts, result.y)
  claim rounds_down_to(-dab.radius * top, parts, -result.radius)

  scale = placement.scale
  offset = placement.orient(Point { x: dab.x, y: dab.y }).times(scale.top)
  at = placement.origin.times(grains_in_unit).plus(offset)
  Dab {
    x: at.x.floor_div(scale.bottom),
    y: at.y.floor_div(scale.bottom),
    radius: (dab.radius * scale.top).ceil_div(scale.bottom),
  }
}
