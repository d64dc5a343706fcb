// Smooth curves through knots, in the manner of METAFONT. Strokes and letters are both made of
// them.

pub data Vector { x: F64, y: F64 }
pub Vector is vector

pub fn Vector.length(self) -> F64 { (@x * @x + @y * @y).sqrt() }

// The curve passes through `at`, heading `degrees` from the x axis toward the y axis.
pub data Knot { at: Vector, degrees: F64 }

// Reads knots that are written as "x y degrees, x y degrees". The text is always our own.
pub fn parse_knots(text: Str) -> List<Knot> {
  text.split(',').list().map(knot => {
    numbers = knot.words().list().map(word => word.to_float() else panic("a knot needs numbers"))
    [x, y, degrees] = numbers else panic("a knot needs three numbers")
    Knot { at: Vector { x, y }, degrees }
  })
}

// Returns evenly spaced points from the first knot to the last, at most `spacing` apart.
pub fn follow(knots: [Knot], spacing: F64) -> List<Vector> {
  var points: List<Vector> = [knots[0].at]
  for i in 1..knots.size { add_arc(edit points, knots[i - 1], knots[i]) }

  spaced_evenly(points, spacing)
}

const steps_in_arc = 48

// Adds the cubic that John Hobby's formula gives between two knots.
fn add_arc(edit points: List<Vector>, from: Knot, to: Knot) {
  chord = to.at - from.at
  leaving = from.degrees.to_radians() - chord.y.atan2(chord.x)
  arriving = chord.y.atan2(chord.x) - to.degrees.to_radians()
  pull = from.at + from.direction() * (chord.length() * handle_length(leaving, arriving))
  push = to.at - to.direction() * (chord.length() * handle_length(arriving, leaving))
  for step in 1..=steps_in_arc {
    t = F64(step) / F64(steps_in_arc)
    u = 1.0 - t
    points.push(
      from.at * (u * u * u)
        + pull * (3.0 * u * u * t)
        + push * (3.0 * u * t * t)
        + to.at * (t * t * t)
    )
  }
}

fn Knot.direction(self) -> Vector {
  Vector { x: @degrees.to_radians().cos(), y: @degrees.to_radians().sin() }
}

// As a share of the chord, given the angles that the two ends make with it.
fn handle_length(near: F64, far: F64) -> F64 {
  bend =
    (near.sin() - far.sin() / 16.0) * (far.sin() - near.sin() / 16.0) * (near.cos() - far.cos())
  (2.0 + 1.41421 * bend) / (3.0 * (1.0 + 0.61803 * near.cos() + 0.38197 * far.cos()))
}

fn spaced_evenly(points: [Vector], spacing: F64) -> List<Vector> {
  var distances: List<F64> = [0.0]
  for i in 1..points.size {
    distances.push(distances[i - 1] + (points[i] - points[i - 1]).length())
  }

  length = distances[points.size - 1]
  count = (length / spacing).ceil().to_int_clamped(0, 100_000)
  var spaced: List<Vector> = [points[0]]
  for step in 1..count {
    distance = length * F64(step) / F64(count)
    next = distances.partition_point(passed => passed <= distance)
    share = (distance - distances[next - 1]) / (distances[next] - distances[next - 1])
    spaced.push(points[next - 1] + (points[next] - points[next - 1]) * share)
  }

  spaced.push(points[points.size - 1])
  spaced
}
