// The curve of each stroke, and the ink that it leaves once it's placed.
import ./chain { Placement }
import ./curve { Knot, Vector }
import ./dab { Dab, grains_in_unit, to_grains }
import ./plane { Point }
import ./stroke { Stroke }

// The knots between a stroke's two ends.
table bends(stroke: Stroke) -> Text {
  :sweep  => "134 21 34"
  :swash  => "102 47 40"
  :hook   => "125 2 38, 134 49 121"
  :whip   => "87 28 75, 45 78 158"
  :noose  => "132 -32 -52, 132 -68 -138, 101 -66 134, 104 -12 55"
  :curl   => "138 38 50, 140 83 133, 97 84 -142"
  :oval   => "144 -32 -42, 154 -78 -118, 75 -107 -180, 3 -77 114, 18 -31 39"
  :eight  =>
    "115 -30 -48, 120 -67 -123, 87 -76 160, 32 17 110, " + "-25 111 161, -56 101 -123, -50 63 -47"
  :twirl  => "76 -28 -63, 70 -55 -146, 46 -51 130, 50 -14 51, 136 9 -9, "
    + "203 -36 -73, 190 -72 -152, 159 -64 128, 163 -18 52"
  :scroll => "133 27 42, 146 78 113, 99 104 -177, 46 70 -110, 56 37 -33, 95 43 43"
}

// The middle of each loop that a stroke makes.
table eyes(stroke: Stroke) -> List<(Int, Int)> {
  :noose  => [(116, -49)]
  :curl   => [(105, 47)]
  :oval   => [(79, -55)]
  :eight  => [(88, -38), (-24, 73)]
  :twirl  => [(59, -36), (179, -45)]
  :scroll => [(84, 68)]
  else    => []
}

fn knots(stroke: Stroke) -> List<Knot> {
  thin_end = Knot { at: Vector { x: 0.0, y: 0.0 }, degrees: 0.0 }
  thick_end = Knot {
    at: Vector { x: F64(stroke.x), y: F64(stroke.y) },
    degrees: F64(stroke.turn.quarters * 90),
  }

  [thin_end] + curve.parse_knots(bends(stroke)) + [thick_end]
}

// A stroke's ink at a scale of 1. The dabs are at most half a radius apart, so its edge is smooth.
fn pattern(stroke: Stroke) -> List<Dab> {
  points = curve.follow(knots(stroke), F64(stroke.thin) / 4.0)
  List.filled_by(points.size, i => {
    // The swelling eases in and out, so that the edge has no corner at a join.
    along = F64(i) / F64(points.size - 1)
    swelling = along * along * (3.0 - 2.0 * along)
    width = F64(stroke.thin) + F64(stroke.thick - stroke.thin) * swelling
    Dab { x: to_grains(points[i].x), y: to_grains(points[i].y), radius: to_grains(width / 2.0) }
  })
}

const patterns: List<List<Dab>> = Stroke.all.map(pattern)

// The ink of a placed piece, in the order that the pen leaves it.
pub fn dabs_of(placement: Placement) -> List<Dab> {
  var dabs = patterns[Int(placement.piece.stroke)].map(dab => placed(dab, placement))
  if placement.piece.is_reversed { dabs.reverse() }
  dabs
}

// The middle of each of a placed piece's loops, in page units.
pub fn eyes_of(placement: Placement) -> List<Point> {
  eyes(placement.piece.stroke).map(((x, y)) => {
    placed(Dab { x: x * grains_in_unit, y: y * grains_in_unit, radius: 0 }, placement).center()
  })
}

// This rounds only once, from the exact place, so the two dabs at a join come out the same.
fn placed(dab: Dab, placement: Placement) -> Dab {
  scale = placement.scale
  offset = placement.orient(Point { x: dab.x, y: dab.y }).times(scale.top)
  at = placement.origin.times(grains_in_unit).plus(offset)
  Dab {
    x: at.x.floor_div(scale.bottom),
    y: at.y.floor_div(scale.bottom),
    radius: (dab.radius * scale.top).ceil_div(scale.bottom),
  }
}
