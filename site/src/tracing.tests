// Reads an SVG path back as a browser would fill it, so that a test can lay what's drawn over the
// dabs that are judged. It shares no code with outline.stet.
import math { pi }
import ./curve { Vector }
import ./dab { Dab }
import ./ink { Ink }

// The corners of one closed part of a path, in grains. Its round ends are cut into short sides.
fn corners(part: Str) -> List<Vector> {
  var found = List<Vector>()
  for command in part.replace("A", "L").replace("Z", "").split('L') {
    match command.words().list().map(word => word.to_float() else panic("not a number")) {
      [x, y] => found.push(Vector { x, y } * 100.0)
      [radius, _, _, _, sweep, x, y] => {
        (from, to) = (found[found.size - 1], Vector { x, y } * 100.0)
        middle = (from + to) / 2.0
        facing = (from.y - middle.y).atan2(from.x - middle.x)
        for step in 1..12 {
          angle = facing + (if sweep == 1.0 { pi } else { -pi }) * F64(step) / 12.0
          found.push(middle + Vector { x: angle.cos(), y: angle.sin() } * (radius * 100.0))
        }

        found.push(to)
      }
      else => panic("not a line or an arc")
    }
  }

  found
}

// SVG fills a point if the edge winds round it.
fn fills(edge: [Vector], point: Vector) -> Bool {
  var winding = 0
  for i, from in edge {
    to = edge[(i + 1) % edge.size]
    if (from.y <= point.y) == (to.y <= point.y) { continue }
    x = from.x + (to.x - from.x) * (point.y - from.y) / (to.y - from.y)
    if x > point.x {
      winding += if to.y > from.y { 1 } else { -1 }
    }
  }

  winding != 0
}

fn nearest_dab(point: Vector, radius: Int) -> Dab {
  Dab { x: dab.to_grains(point.x / 100.0), y: dab.to_grains(point.y / 100.0), radius }
}

// Says where a path and some dabs differ by more than `slack` grains, or gives none if they don't.
pub fn mismatch(path: Str, dabs: [Dab], slack: Int) -> Text? {
  edges = path.split('M').list()[1..].map(part => corners(part))
  judged = Ink(dabs)
  for edge in edges {
    for i, corner in edge {
      for point in [corner, (corner + edge[(i + 1) % edge.size]) / 2.0] {
        at = nearest_dab(point, slack)
        if not judged.touches(at) { return "({at.x}, {at.y}) is drawn, but isn't judged" }
      }
    }
  }

  parts = edges.map(edge => (ink.bounds_of(edge.map(corner => nearest_dab(corner, 1))), edge))
  for i, dab in dabs {
    // Each dab is tried at its middle, and at two places near its rim. Those go round by a radian
    // from one dab to the next.
    middle = Vector { x: F64(dab.x), y: F64(dab.y) }
    out = Vector { x: F64(i).cos(), y: F64(i).sin() } * F64(max(dab.radius - slack, 0))
    for point in [middle, middle + out, middle - out] {
      at = nearest_dab(point, 0)
      if not parts.any(((box, edge)) => box.holds(at) and fills(edge, point)) {
        return "({at.x}, {at.y}) is judged, but isn't drawn"
      }
    }
  }

  none
}
