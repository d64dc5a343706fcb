import ./samples { letters }

const middle = Point { x: 600, y: 400 }

expect write("Ada", middle, hand: :first).start
  == Pen { at: Point { x: 765, y: 388 }, heading: :east, width: 3 }

expect write("Ad4", middle, hand: :first) fails UnknownLetter { letter: "4" }
expect write("Аня", middle, hand: :first) fails UnknownLetter { letter: "А" }

test "every letter is unbroken, and leads to where the flourish starts" {
  name = write("n{each(letters.chars.list())}", middle, hand: :first)
  for run in name.runs + NibSize.all.map(nib => name.with_nib(nib).tail) {
    for i in 1..run.size { expect run[i].touches(Dab { ..run[i - 1], radius: 0 }) }
  }

  start = Dab { x: name.start.at.x * 100, y: name.start.at.y * 100, radius: 150 }
  expect name.tail.last() == start
  expect not name.ink.touches(start)
}

// The judge doesn't search the tail for faults, since it starts on the name.
test "once the tail has left the name, it doesn't touch it again" {
  name =
    write("{each("n", "Wilhelmina Montgomery ")}{each(letters.chars.list())}", middle, hand: :first)
  for nib in NibSize.all {
    touching = name.with_nib(nib).tail.map(dab => name.ink.touches(dab))
    clear = touching.find(false) else panic("the tail never leaves the name")
    expect not touching[clear..].has(true)
  }
}

test "with any nib, the letters stay, and the tail keeps its path and swells evenly" {
  (nib, width) = each((NibSize.fine, 2), (NibSize.medium, 3), (NibSize.broad, 5))
  usual = write(each("Otto", "I", "Nguyễn.", "W".repeat(24)), middle, hand: :second)
  name = usual.with_nib(nib)
  expect name.runs == usual.runs and name.start == Pen { ..usual.start, width }
  expect name.tail.map(dab => (dab.x, dab.y)) == usual.tail.map(dab => (dab.x, dab.y))

  // Each radius is within half a grain of a straight rise from the hairline's 80.
  steps = name.tail.size - 1
  for i, dab in name.tail {
    expect ((dab.radius - 80) * steps - (width * 50 - 80) * i).abs() * 2 <= steps
  }

  expect name.with_nib(:medium) == usual
}

test "an accent adds ink, however it's encoded" {
  expect write("Zoe\u{308}", middle, hand: :first).runs
    == write("Zo\u{eb}", middle, hand: :first).runs
  expect write("Zoë", middle, hand: :first).runs.size
    == write("Zoe", middle, hand: :first).runs.size + 2
}

test "a long name is written smaller" {
  bounds = ink.bounds_of(write("Wilhelmina Montgomery", middle, hand: :first).ink.dabs)
  expect bounds.left > 34_000 and bounds.right < 86_000
}

expect write("Nguy\u{1ec5}n Th\u{1ecb}", middle, hand: :first) fails UnknownLetter {
  letter: "\u{1ecb}",
}
