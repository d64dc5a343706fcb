test "a straight run is cut into equal steps" {
  points = follow(parse_knots("0 0 0, 10 0 0"), 3.0)
  expect points.map(point => point.x.to_fixed(2)) == ["0.00", "2.50", "5.00", "7.50", "10.00"]
}

test "knots on a circle give that circle" {
  points = follow(parse_knots("50 0 90, 0 50 180, -50 0 270"), 1.0)
  expect points.size == 159
  expect points.all(point => point.length().is_near(50.0, 0.05))
}
