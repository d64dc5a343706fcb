// The name is one upright line, 200 grains thick, at x = 50,000.
fn name() -> Ink {
  Ink(List.filled_by(200, i => Dab { x: 50_000, y: 30_000 + 50 * i, radius: 100 }))
}

// A line that runs east to x = 130,000, with a dab every 100 grains.
fn eastward(y: Int, radius: Int) -> List<Dab> {
  List.filled_by(1200, i => Dab { x: 10_000 + 100 * i, y, radius })
}

expect first_fault([], name()) is none
expect first_fault(eastward(20_000, 300)[..1000], name()) is none

test "the edge of the ink counts, and not its middle" {
  expect first_fault(eastward(20_000, 300), name()) == Fault { offense: :leaves_page, at: 1098 }
  expect first_fault(eastward(299, 300), name()) == Fault { offense: :leaves_page, at: 0 }
  expect first_fault(eastward(79_701, 300), name()) == Fault { offense: :leaves_page, at: 0 }
}

test "of two faults, the one that the pen reaches first is reported" {
  line = eastward(35_000, 300)
  expect first_fault(line, name()) == Fault { offense: :crosses_name, at: 396 }
  expect first_fault(line.reversed(), name()) == Fault { offense: :leaves_page, at: 0 }
}

test "a thick line is caught where a thin one gets past" {
  expect first_fault(eastward(29_600, 299)[..1000], name()) is none
  expect first_fault(eastward(29_600, 300), name()) == Fault { offense: :crosses_name, at: 400 }
}
