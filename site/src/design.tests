import ./helpers { all_ten, lies_on_page, otto_with }

const hook = Piece { stroke: :hook }
const twirl = Piece { stroke: :twirl }

fn pen(made: Design) -> (Int, Int) { (made.name().start.at.x, made.name().start.at.y) }

test "a name starts in the middle of the page, with all ten strokes in the tray" {
  made = otto_with([], [])
  expect pen(made) == (760, 388) and made.is_blank()
  expect made.arrangement.tray == all_ten()
}

expect blank("Søren") is none and blank("") is none and blank("m".repeat(25)) is none

test "a name is written as for a new puzzle, and the largest fit the page" {
  name = each("Nguyễn", "Šťastný Veľký", "Ẫ", "Ľ\u{302}g", "W".repeat(24), "Ễ".repeat(24))
  made = blank(name) else panic("it was refused")
  preview = lettering.write(name, Point { x: 0, y: 0 }, hand: :second)
  expect made.name().moved(Point { x: -600, y: -400 }) == preview
  expect lies_on_page(made.name().ink.dabs + made.name().lead)
}

test "the seal is at the end of the line, rounded down" {
  expect otto_with([hook, twirl], []).puzzle().seal == Point { x: 243, y: 432 }

  // This line ends between two units, beyond the left edge.
  var made = otto_with([hook, twirl.reversed(), Piece { stroke: :sweep }], [])
  made.move_to(Point { x: 0, y: 400 })
  end = puzzle.draw(made.name(), made.arrangement.line).links[2].exit
  expect end.at.x < 0 and end.at.x % end.parts != 0
  expect made.puzzle().seal.x == end.at.x / end.parts - 1
}

test "the name stops at the edge, and slides along it" {
  var made = otto_with([twirl, hook], [])
  made.move_to(Point { x: 5000, y: 430 })
  expect pen(made) == (1198, 418)
}

test "the spots go with the name, and stop it" {
  var made = otto_with([], [(100, 700), (900, 50)])
  made.move_to(Point { x: 0, y: 800 })
  expect made.spots == [Point { x: 8, y: 792 }, Point { x: 808, y: 142 }]
  expect made.middle == Point { x: 508, y: 492 }
}

fn all_fits(made: Design, shift: Point) -> Bool {
  name = made.name().moved(shift)
  lies_on_page(name.ink.dabs + name.lead + made.spots.map(spot => disc(spot.plus(shift), 8)))
}

test "the name stops short only if one more unit would take something off the page" (
  x: i16,
  y: i16,
  spots: List<(u8, u8)>,
) {
  var made = otto_with([], spots.map(((across, down)) => (Int(across) * 5, Int(down) * 3)))
  made.move_to(Point { x, y })
  expect all_fits(made, Point { x: 0, y: 0 })
  (across, down) = ((x - made.middle.x).clamp(-1, 1), (y - made.middle.y).clamp(-1, 1))
  expect across == 0 or not all_fits(made, Point { x: across, y: 0 })
  expect down == 0 or not all_fits(made, Point { x: 0, y: down })
}

test "a spot has to fit on the page, and there's room for twelve" {
  expect otto_with([], [(7, 400), (1193, 400), (600, 7), (600, 793)]).spots == []
  expect otto_with([], [(8, 8), (1192, 792)]).spots.size == 2
  expect otto_with([], List.filled_by(13, i => (50 + 50 * i, 100))).spots.last()?.x == 600
}

test "whatever is stored is put right, and is then read back just as it's saved" (layout: Layout) {
  made = otto_with([], []).resumed(layout)
  expect all_fits(made, Point { x: 0, y: 0 })
  expect (made.arrangement.line + made.arrangement.tray).map(piece => Int(piece.stroke)).sorted()
    == List.filled_by(10, i => Int(i))
  expect otto_with([], []).resumed(made.layout()) == made
}

test "the ends of the numbers' range are put right too" {
  far = Point { x: Int.min_value(), y: Int.max_value() }
  made = otto_with([], []).resumed(Layout { middle: far, spots: [far] })
  expect all_fits(made, Point { x: 0, y: 0 }) and made.spots == []
}

test "the largest and the smallest lines of ten strokes can be judged" {
  is_reversed = each(false, true)
  line = all_ten().map(piece => Piece { ..piece, is_reversed })
  made = otto_with(each(line, line.reversed()), [(8, 8), (1192, 792)])
  verdict = puzzle.judge(made.puzzle(), made.arrangement)
  expect verdict.flourish.links[9].exit.exact_width().label()
    == if is_reversed { "3/200" } else { "600" }
}

test "a click removes just the nearest spot that's within reach" {
  var made = otto_with([], [(100, 100), (120, 100)])
  expect made.click(Point { x: 111, y: 100 }, 14) is none
  expect made.spots == [Point { x: 100, y: 100 }]
  expect made.click(Point { x: 100, y: 115 }, 14) is none and made.spots.size == 2
  expect made.click(Point { x: 100, y: 86 }, 14) is none
  expect made.spots == [Point { x: 100, y: 115 }]
}
