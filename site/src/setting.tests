import ./samples {
  curl, hook, is_well_set, otto_with, oval, signs_by_hints, sweep, ten_strokes, twirl,
}

fn sample() -> Design { otto_with([hook, twirl], [(665, 538), (425, 556)]) }

test "an address sets its design's puzzle, with the spots in order" {
  var made = sample()
  made.move_to(Point { x: 611, y: 387 })
  spots: List<Point> = [Point { x: 436, y: 543 }, Point { x: 676, y: 525 }]
  expect of(made).puzzle() == Puzzle { ..made.puzzle(), spots }
}

test "a puzzle starts at its design's nib, and is signed by hints" {
  (nib, width, eye) = each(
    (NibSize.fine, 2, (813, 351)),
    (NibSize.medium, 3, (839, 333)),
    (NibSize.broad, 5, (892, 296)),
  )
  made = otto_with([oval, hook.reversed()], [eye], nib: nib)
  opened = of(made).puzzle() else panic("it was refused")
  expect opened == made.puzzle() and opened.name.start.width == width
  expect signs_by_hints(opened) and is_well_set(opened)
}

test "designs that differ only in their nib have different addresses, however many spots they have" {
  spots = List.filled_by(each(0..=12), i => (50 + 50 * i, 100))
  settings = NibSize.all.map(nib => of(otto_with([hook, twirl], spots, nib: nib)))
  expect settings.map(setting => setting.layout()?.nib) == NibSize.all.map(nib => some(nib))
}

test "the order of the spots, and the tray, make no difference to the address" {
  var other = otto_with([], [(425, 556), (665, 538)])
  other.arrange([hook, twirl], [Piece { stroke: :sweep, is_mirrored: true }])
  expect of(other) == of(sample())
  expect of(otto_with([], [(50, 50), (50, 90)])) == of(otto_with([], [(50, 90), (50, 50)]))
}

test "any design is read back from its code" (layout: Layout, x: u8, y: u8) {
  made = otto_with([], [])
    .resumed(Layout { ..layout, spots: layout.spots + [Point { x: Int(x) * 4, y: Int(y) * 3 }] })

  found = of(made).layout() else panic("it can't be read")
  expect found.middle == made.middle and found.line == made.arrangement.line
  expect found.nib == layout.nib
  expect found.spots == made.spots.sorted_by(spot => (spot.x, spot.y))
}

test "the same strokes don't have the same digits in another design" {
  (code, other) = (of(sample()).code, of(otto_with([hook, twirl], [(665, 538)])).code)
  expect code[code.size - 6..code.size - 3] != other[other.size - 6..other.size - 3]
  expect code[code.size - 3..] != other[other.size - 3..]
}

test "a design that lacks one of the five things has no puzzle" {
  made = each(
    otto_with([curl], [(865, 435)]),
    otto_with([curl, hook, Piece { stroke: :scroll }], [(865, 435)]),
    otto_with([hook, twirl], []),
    otto_with([hook, twirl], [(665, 538), (100, 100)]),
    otto_with([curl, sweep], [(865, 435)]),
    otto_with([curl, hook.reversed()], [(865, 435)]),
    otto_with([oval, sweep], [(839, 333), (859, 333)]),
  )
  expect of(made).puzzle() is none
}

fn puzzle_of(numbers: [Int]) -> Puzzle? { from_link("Otto", scrambled(numbers)).puzzle() }

test "a code isn't put right, as a stored design is" {
  expect puzzle_of([2, 600, 400, 665, 538, 8, 32]) is not none

  // A stroke twice, a stroke that isn't one, a spot off the page, and spots out of order.
  expect puzzle_of([2, 600, 400, 665, 538, 8, 32, 32]) is none
  expect puzzle_of([2, 600, 400, 665, 538, 8, 32, 40]) is none
  expect puzzle_of([3, 600, 400, 665, 538, 1300, 5, 8, 32]) is none
  expect puzzle_of([3, 600, 400, 665, 538, 425, 556, 8, 32]) is none

  // A line that's fit with Fine but not with Broad, and a nib that isn't one.
  expect puzzle_of([18, 600, 400, 697, 488, 8, 32]) is not none
  expect puzzle_of([34, 600, 400, 697, 488, 8, 32]) is none
  expect puzzle_of([50, 600, 400, 665, 538, 8, 32]) is none

  // Counts that are wrong, and a name that's off the page.
  expect puzzle_of([]) is none and puzzle_of([0]) is none and puzzle_of([4095, 1, 1]) is none
  expect puzzle_of([2, 600, 20, 665, 158, 8, 32]) is none
}

test "any text is refused as a code, or sets a puzzle" (name: Text, code: Text) {
  for tried in [from_link(name, of(sample()).code), from_link("Otto", code)] {
    if tried.puzzle() is some(made) { expect signs_by_hints(made) }
  }
}

// The text with any one character dropped, or changed to one of `others`.
fn damaged(text: Str, others: Str) -> List<Text> {
  var found = List<Text>()
  for i in 0..text.size {
    found.push("{text[..i]}{text[i + 1..]}")
    for other in others.chars { found.push("{text[..i]}{other}{text[i + 1..]}") }
  }

  found
}

test "with any one character changed or dropped, an address has no puzzle or one that hints sign" {
  set_time_limit(120s)

  whole = of(each(sample(), otto_with([hook, twirl], [(697, 488)], nib: :fine)))
  tried = damaged(whole.code, "0123456789abcdefAg-é ").map(code => from_link("Otto", code))
    + damaged("Otto", "OQaeiltuøé ./").map(name => from_link(name, whole.code))
  var opened = 0
  for setting in tried {
    made = setting.puzzle() else continue
    expect signs_by_hints(made) and is_well_set(made)
    if setting != whole { opened += 1 }
  }

  expect opened > 0
}

test "a puzzle can have ten strokes" {
  made = of(otto_with(ten_strokes(), [(1000, 500)])).puzzle() else panic("it was refused")
  expect made.seal == Point { x: 787, y: 344 } and signs_by_hints(made)
}
