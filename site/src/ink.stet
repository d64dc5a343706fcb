// A body of ink that can quickly say where a dab touches it.
import ./dab { Dab, grains_in_unit }
import ./plane { Point }

// A rectangle in grains, which includes its edges.
pub data Bounds { left: Int, top: Int, right: Int, bottom: Int }

pub fn Bounds.holds(self, dab: Dab) -> Bool {
  @left <= dab.x - dab.radius
    and dab.x + dab.radius <= @right
    and @top <= dab.y - dab.radius
    and dab.y + dab.radius <= @bottom
}

pub fn Bounds.surrounds(self, other: Bounds) -> Bool { @joined(other) == self }

pub fn Bounds.width(self) -> Int { @right - @left }
pub fn Bounds.height(self) -> Int { @bottom - @top }

// In page units.
pub fn Bounds.middle(self) -> Point {
  Dab { x: (@left + @right) / 2, y: (@top + @bottom) / 2, radius: 0 }.center()
}

// `by` is in page units.
pub fn Bounds.moved(self, by: Point) -> Bounds {
  shift = by.times(grains_in_unit)
  Bounds {
    left: @left + shift.x,
    top: @top + shift.y,
    right: @right + shift.x,
    bottom: @bottom + shift.y,
  }
}

pub fn Bounds.widened(self, units: Int) -> Bounds {
  @moved(Point { x: -units, y: -units }).joined(@moved(Point { x: units, y: units }))
}

pub fn Bounds.joined(self, other: Bounds) -> Bounds {
  Bounds {
    left: min(@left, other.left),
    top: min(@top, other.top),
    right: max(@right, other.right),
    bottom: max(@bottom, other.bottom),
  }
}

fn Bounds.is_clear_of(self, dab: Dab) -> Bool {
  dab.x + dab.radius < @left
    or @right < dab.x - dab.radius
    or dab.y + dab.radius < @top
    or @bottom < dab.y - dab.radius
}

proof fn out_of_reach(bounds: Bounds, inside: Dab, outside: Dab) {
  require bounds.holds(inside) and bounds.is_clear_of(outside)
  claim not inside.touches(outside)

  reach = inside.radius + outside.radius
  across = inside.x - outside.x
  down = inside.y - outside.y
  if across.abs() > reach { too_far(across, down, reach) } else { too_far(down, across, reach) }
}

proof fn too_far(long: Int, short: Int, reach: Int) {
  require long.abs() > reach >= 0
  claim long * long + short * short > reach * reach
}

pub fn bounds_of(dabs: [Dab]) -> Bounds {
  claim every dab in dabs { result.holds(dab) }

  var left = Int.max_value(), top = Int.max_value()
  var right = Int.min_value(), bottom = Int.min_value()
  for dab in dabs {
    left = min(left, dab.x - dab.radius)
    top = min(top, dab.y - dab.radius)
    right = max(right, dab.x + dab.radius)
    bottom = max(bottom, dab.y + dab.radius)
  }

  Bounds { left, top, right, bottom }
}

const dabs_in_box = 48

// There's a box round each stretch of dabs, so a search can pass over most of them.
pub type Ink { pub readonly dabs: List<Dab>, boxes: List<Bounds> }
  claim @boxes.size == @dabs.size.ceil_div(dabs_in_box)
  claim every i in 0..@dabs.size { @boxes[i / dabs_in_box].holds(@dabs[i]) }

pub fn Ink.new(take dabs: List<Dab>) -> Ink {
  claim result.dabs == dabs

  var boxes = List<Bounds>()
  for box in 0..dabs.size.ceil_div(dabs_in_box) {
    boxes.push(bounds_of(dabs[box * dabs_in_box..min((box + 1) * dabs_in_box, dabs.size)]))
  }

  Ink { dabs, boxes }
}

// The position of the first dab that `other` touches, from the position `from` onward.
pub fn Ink.first_touched(self, other: Dab, from: Size = 0) -> Size? {
  claim if result is some(found) { from <= found < @dabs.size and @dabs[found].touches(other) }
  claim every i in from..(result else @dabs.size) { not @dabs[i].touches(other) }

  var at = from
  while at < @dabs.size {
    invariant from <= at and every i in from..min(at, @dabs.size) { not @dabs[i].touches(other) }

    box = at / dabs_in_box
    if @boxes[box].is_clear_of(other) {
      prove every i in at..min((box + 1) * dabs_in_box, @dabs.size) {
        not @dabs[i].touches(other)
      } by {
        out_of_reach(@boxes[box], @dabs[i], other)
      }

      at = (box + 1) * dabs_in_box
    } else if @dabs[at].touches(other) {
      return at
    } else {
      at += 1
    }
  }

  none
}

pub fn Ink.touches(self, other: Dab) -> Bool {
  claim result == any dab in @dabs { dab.touches(other) }

  @first_touched(other) is not none
}
