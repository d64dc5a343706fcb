// Ink is a row of round dabs that overlap. They're measured in whole grains, so whether two of them
// touch has one answer, on every machine.
import ./plane { Point }

part proofs/dab

pub const grains_in_unit = 100

// These limits keep a squared distance inside an Int. The page is 120,000 grains wide.
pub type Coordinate = Int where -1_000_000_000 <= it <= 1_000_000_000
pub type Radius = Int where 0 <= it <= 100_000_000

pub data Dab { x: Coordinate, y: Coordinate, radius: Radius }

pub fn Dab.touches(self, other: Dab) -> Bool {
  across = @x - other.x
  down = @y - other.y
  reach = @radius + other.radius
  across * across + down * down <= reach * reach
}

// Whether the dab covers the point that's at (x, y) in `parts` of a grain.
spec fn covers(dab: Dab, x: Int, y: Int, parts: Int) -> Bool {
  (across, down, reach) = (x - dab.x * parts, y - dab.y * parts, dab.radius * parts)
  across * across + down * down <= reach * reach
}

// Other claims share `touches` with the code, so these say what it means: two dabs touch just when
// they have a point in common.
pub proof fn a_shared_point_is_a_touch(a: Dab, b: Dab, x: Int, y: Int, parts: Int) {
  require parts > 0 and covers(a, x, y, parts) and covers(b, x, y, parts)
  claim a.touches(b)

  (ax, ay, bx, by) = (x - a.x * parts, y - a.y * parts, x - b.x * parts, y - b.y * parts)
  triangle_inequality(bx, by, b.radius * parts, ax, ay, a.radius * parts)
}

pub proof fn a_touch_is_a_shared_point(a: Dab, b: Dab) {
  require a.touches(b)

  spec parts = max(a.radius + b.radius, 1)
  spec x = a.x * parts + (b.x - a.x) * a.radius
  spec y = a.y * parts + (b.y - a.y) * a.radius
  claim covers(a, x, y, parts) and covers(b, x, y, parts)
}

// `by` is in page units.
pub fn Dab.moved(self, by: Point) -> Dab {
  Dab { ..self, x: @x + by.x * grains_in_unit, y: @y + by.y * grains_in_unit }
}

// The middle of the dab, rounded down to whole page units.
pub fn Dab.center(self) -> Point {
  Point { x: @x.floor_div(grains_in_unit), y: @y.floor_div(grains_in_unit) }
}

pub fn to_grains(units: F64) -> Int {
  (units * F64(grains_in_unit)).round().to_int() else panic("a length isn't finite")
}

pub fn to_units(grains: Int) -> F64 { F64(grains) / F64(grains_in_unit) }
