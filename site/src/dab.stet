// Ink is a row of round dabs that overlap. They're measured in whole grains, so whether two of them
// touch has one answer, on every machine.
import ./plane { Point }

pub const grains_in_unit = 100

// These limits keep a squared distance inside an Int. The page is 100,000 grains wide.
pub type Coordinate = Int where -1_000_000_000 <= it <= 1_000_000_000
pub type Radius = Int where 0 <= it <= 100_000_000

pub data Dab { x: Coordinate, y: Coordinate, radius: Radius }

pub fn Dab.touches(self, other: Dab) -> Bool {
  across = @x - other.x
  down = @y - other.y
  reach = @radius + other.radius
  across * across + down * down <= reach * reach
}

// The middle of the dab, rounded down to whole page units.
pub fn Dab.center(self) -> Point {
  Point { x: @x.floor_div(grains_in_unit), y: @y.floor_div(grains_in_unit) }
}

pub fn to_grains(units: F64) -> Int {
  (units * F64(grains_in_unit)).round().to_int() else panic("a length isn't finite")
}

pub fn to_units(grains: Int) -> F64 { F64(grains) / F64(grains_in_unit) }
