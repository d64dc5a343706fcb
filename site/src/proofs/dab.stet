// Facts about distances, for the proof that a shared point is a touch.
part of dab

spec fn is_within(across: Int, down: Int, reach: Int) -> Bool {
  reach >= 0 and across * across + down * down <= reach * reach
}

proof fn triangle_inequality(ax: Int, ay: Int, a: Int, bx: Int, by: Int, b: Int) {
  require is_within(ax, ay, a) and is_within(bx, by, b)
  claim is_within(ax - bx, ay - by, a + b)

  (dot, cross) = (ax * bx + ay * by, ax * by - ay * bx)
  smaller_product(ax * ax + ay * ay, a * a, bx * bx + by * by, b * b)

  // This is Lagrange's identity, which bounds the dot product by the two lengths.
  prove dot * dot + cross * cross == (ax * ax + ay * ay) * (bx * bx + by * by)
  smaller_root(-dot, cross, a * b)
}

proof fn smaller_product(a: Int, most_a: Int, b: Int, most_b: Int) {
  require 0 <= a <= most_a and 0 <= b <= most_b
  claim a * b <= most_a * most_b
}

proof fn smaller_root(across: Int, down: Int, reach: Int) {
  require is_within(across, down, reach)
  claim across <= reach
}
