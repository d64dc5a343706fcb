expect of_run([]) == ""

test "a run's outline is as wide as its dabs, and has round ends" {
  dabs = List.filled_by(5, i => Dab { x: 1000 + 100 * i, y: 2000, radius: 100 + 25 * i })
  expect of_run(dabs) == "M10 19L13 18.25L14 18A2 2 0 0 1 14 22L13 21.75L10 21A1 1 0 0 1 10 19Z"
}
