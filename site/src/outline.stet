// Turns ink into SVG paths, in page units.
import math { tau }
import ./curve { Vector }
import ./dab { Dab, to_units }

// Dabs are so close together that an outline needs only some of them.
const stride = 3

pub fn center(dab: Dab) -> Vector { Vector { x: to_units(dab.x), y: to_units(dab.y) } }

fn place(point: Vector) -> Text { "{point.x.round_to(2)} {point.y.round_to(2)}" }

// The way that the pen is going at this dab, as a vector of length 1.
fn direction(dabs: [Dab], at: Size) -> Vector {
  step = center(dabs[min(at + stride, dabs.size - 1)]) - center(dabs[max(at - stride, 0)])
  if step.length() == 0.0 { Vector { x: 1.0, y: 0.0 } } else { step / step.length() }
}

// The edge of one run of ink: out along its left side, round its end, and back along its right.
pub fn of_run(dabs: [Dab]) -> Text {
  if dabs.is_empty() { return "" }
  var left = List<Text>(), right = List<Text>()
  for step in 0..=(dabs.size - 1).ceil_div(stride) {
    at = min(step * stride, dabs.size - 1)
    ahead = direction(dabs, at) * to_units(dabs[at].radius)
    aside = Vector { x: ahead.y, y: -ahead.x }
    left.push(place(center(dabs[at]) + aside))
    right.push(place(center(dabs[at]) - aside))
  }

  right.reverse()
  "M{left.join("L")}{cap(dabs[dabs.size - 1])}{right.join("L")}{cap(dabs[0])}{left[0]}Z"
}

fn cap(dab: Dab) -> Text { "A{to_units(dab.radius)} {to_units(dab.radius)} 0 0 1 " }

pub fn of_runs(runs: [List<Dab>]) -> Text { runs.map(run => of_run(run)).join("") }

// A round shape about (0, 0) with an uneven edge, for a blot or for wax. Each seed gives another.
pub fn blob(radius: F64, roughness: F64, seed: Int) -> Text {
  points = List.filled_by(60, i => {
    angle = tau * F64(i) / 60.0
    wobble = (3.0 * angle + F64(seed)).sin() + (7.0 * angle + F64(seed * 2)).sin() * 0.6
    place(Vector { x: angle.cos(), y: angle.sin() } * (radius * (1.0 + roughness * wobble)))
  })

  "M{points.join("L")}Z"
}
