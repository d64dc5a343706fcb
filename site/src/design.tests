import ./samples { all_ten, hook, lies_on_page, otto_with, sweep, twirl }

fn pen(made: Design) -> (Int, Int) { (made.name().start.at.x, made.name().start.at.y) }

test "a name starts in the middle of the page, with all ten strokes in the tray" {
  made = otto_with([], [])
  expect pen(made) == (760, 388) and made.is_blank()
  expect made.arrangement.tray == all_ten()
}

expect blank("Søren") is none and blank("") is none and blank("m".repeat(25)) is none

test "a name is written as for a new puzzle, and the largest fit the page" {
  name = each("Nguyễn", "Šťastný Veľký", "Ẫ", "Ľ\u{302}g", "W".repeat(24), "Ễ".repeat(24))
  made = blank(name) else panic("it was refused")
  preview = lettering.write(name, Point { x: 0, y: 0 }, hand: :second)
  expect made.name().moved(Point { x: -600, y: -400 }) == preview
  for nib in NibSize.all {
    written = made.resumed(Layout { ..made.layout(), nib }).name()
    expect lies_on_page(written.ink.dabs + written.tail)
  }
}

test "the seal is at the end of the line, rounded down" {
  expect otto_with([hook, twirl], []).puzzle().seal == Point { x: 243, y: 432 }

  // This line ends between two units, beyond the left edge.
  var made = otto_with([hook, twirl.reversed(), sweep], [])
  made.move_to(Point { x: 0, y: 400 })
  end = puzzle.draw(made.name(), made.arrangement.line).links[2].exit
  expect end.at.x < 0 and end.at.x % end.parts != 0
  expect made.puzzle().seal.x == end.at.x / end.parts - 1
}

test "the name stops at the edge, and slides along it" {
  var made = otto_with([twirl, hook], [])
  made.move_to(Point { x: 5000, y: 430 })
  expect pen(made) == (1198, 418)
}

test "the spots go with the name, and stop it" {
  var made = otto_with([], [(100, 700), (900, 50)])
  made.move_to(Point { x: 0, y: 800 })
  expect made.spots == [Point { x: 8, y: 792 }, Point { x: 808, y: 142 }]
  expect made.middle == Point { x: 508, y: 492 }
}

fn all_fits(made: Design, shift: Point) -> Bool {
  name = made.name().moved(shift)
  lies_on_page(name.ink.dabs + name.tail + made.spots.map(spot => disc(spot.plus(shift), 8)))
}

test "the name stops short only if one more unit would take something off the page" (
  x: i16,
  y: i16,
  spots: List<(u8, u8)>,
  nib: NibSize,
) {
  var made =
    otto_with([], spots.map(((across, down)) => (Int(across) * 5, Int(down) * 3)), nib: nib)
  made.move_to(Point { x, y })
  expect all_fits(made, Point { x: 0, y: 0 })
  (across, down) = ((x - made.middle.x).clamp(-1, 1), (y - made.middle.y).clamp(-1, 1))
  expect across == 0 or not all_fits(made, Point { x: across, y: 0 })
  expect down == 0 or not all_fits(made, Point { x: 0, y: down })
}

test "a spot has to fit on the page, and there's room for twelve" {
  expect otto_with([], [(7, 400), (1193, 400), (600, 7), (600, 793)]).spots == []
  expect otto_with([], [(8, 8), (1192, 792)]).spots.size == 2
  expect otto_with([], List.filled_by(13, i => (50 + 50 * i, 100))).spots.last()?.x == 600
}

test "whatever is stored is put right, and is then read back just as it's saved" (layout: Layout) {
  made = otto_with([], []).resumed(layout)
  expect all_fits(made, Point { x: 0, y: 0 })
  expect (made.arrangement.line + made.arrangement.tray).map(piece => Int(piece.stroke)).sorted()
    == List.filled_by(10, i => Int(i))
  expect otto_with([], []).resumed(made.layout()) == made
}

test "the ends of the numbers' range are put right too" {
  far = Point { x: Int.min_value(), y: Int.max_value() }
  made = otto_with([], []).resumed(Layout { middle: far, spots: [far] })
  expect all_fits(made, Point { x: 0, y: 0 }) and made.spots == []
}

test "the largest and the smallest lines of ten strokes can be judged" {
  is_reversed = each(false, true)
  (nib, largest, smallest) = each(
    (NibSize.fine, "400", "1/100"),
    (NibSize.medium, "600", "3/200"),
    (NibSize.broad, "1000", "1/40"),
  )
  line = all_ten().map(piece => Piece { ..piece, is_reversed })
  made = otto_with(each(line, line.reversed()), [(8, 8), (1192, 792)], nib: nib)
  verdict = puzzle.judge(made.puzzle(), made.arrangement)
  expect verdict.flourish.links[9].exit.exact_width().label()
    == if is_reversed { smallest } else { largest }
}

test "a click removes just the nearest spot that's within reach" {
  var made = otto_with([], [(100, 100), (120, 100)])
  expect made.click(Point { x: 111, y: 100 }, 14) is none
  expect made.spots == [Point { x: 100, y: 100 }]
  expect made.click(Point { x: 100, y: 115 }, 14) is none and made.spots.size == 2
  expect made.click(Point { x: 100, y: 86 }, 14) is none
  expect made.spots == [Point { x: 100, y: 115 }]
}

test "with any nib, the first stroke begins with the tail's last dab" {
  (nib, radius) = each((NibSize.fine, 100), (NibSize.medium, 150), (NibSize.broad, 250))
  first = Piece { stroke: each(Stroke.all), is_reversed: each(false, true) }
  name = otto_with([], [], nib: nib).name()
  expect name.tail.last() == dab.Dab { x: 76_000, y: 38_800, radius }
  expect puzzle.draw(name, [first]).dabs.first() == name.tail.last()
}

test "at the edge, the name steps back for a wider tail, and the spots stay" {
  var made = otto_with([hook], [], nib: :fine)
  made.move_to(Point { x: 5000, y: 400 })
  expect pen(made) == (1199, 388)
  for x in [8, 1192] { expect made.place(Point { x, y: 100 }) }
  for (nib, x) in [(NibSize.medium, 1198), (NibSize.broad, 1197), (NibSize.fine, 1197)] {
    made.choose_nib(nib)
    expect pen(made) == (x, 388)
    expect made.spots == [Point { x: 8, y: 100 }, Point { x: 1192, y: 100 }]
  }
}

test "in any corner, a change of nib moves the name no further than it has to, and is read back" {
  set_time_limit(120s)

  fresh = blank(each("Otto", "I".repeat(24))) else panic("it was refused")
  corner = Point { x: each(0, 1200), y: each(0, 800) }
  before =
    fresh.resumed(Layout { middle: corner, line: [twirl.reversed()], nib: each(NibSize.all) })
  for nib in NibSize.all {
    var made = copy before
    made.choose_nib(nib)
    expect all_fits(made, Point { x: 0, y: 0 })
    back = before.middle.plus(made.middle.times(-1))
    expect back.x.abs() <= 2 and back.y.abs() <= 2
    expect back.x == 0 or not all_fits(made, Point { x: back.x.clamp(-1, 1), y: 0 })
    expect back.y == 0 or not all_fits(made, Point { x: 0, y: back.y.clamp(-1, 1) })
    expect made.arrangement == before.arrangement and fresh.resumed(made.layout()) == made
  }
}
