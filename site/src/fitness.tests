import ./plane { Point }
import ./samples { curl, hook, otto_with, oval, sweep, twirl }
import ./stroke { Piece }

fn lack_of(line: [Piece], spots: [(Int, Int)]) -> Lack? { first_lack(otto_with(line, spots)) }

expect lack_of([], []) == :too_few_strokes and lack_of([curl], [(865, 435)]) == :too_few_strokes
expect lack_of([twirl, hook], []) == :faulty
expect lack_of([hook, twirl], []) == :no_spot
expect lack_of([hook, twirl], [(665, 538), (100, 100)]) == :uncircled
expect lack_of([hook, twirl], [(665, 538), (783, 466)]) == :uncircled
expect lack_of([hook, twirl], [(665, 538), (425, 556)]) is none

test "the seal can't touch the tail" {
  made = otto_with([curl, hook.reversed()], [(865, 435)])
  expect made.puzzle().seal == Point { x: 743, y: 366 } and first_lack(made) == :seal_on_tail
}

test "the spots have to be clear" {
  expect lack_of([oval, sweep], [(839, 333), (859, 333)]) == :crowded
  made = otto_with([oval, sweep], [(824, 333), (859, 333)])
  expect first_lack(made) is none and made.puzzle().seal == Point { x: 1150, y: 498 }
}

test "the seal has to be wholly on the page, and may reach its edge" {
  var made = otto_with([curl, sweep], [(865, 435)])
  expect made.puzzle().seal == Point { x: 985, y: 9 } and first_lack(made) == :seal_off_page
  made.move_to(Point { x: 600, y: 418 })
  expect first_lack(made) == :seal_off_page
  made.move_to(Point { x: 600, y: 419 })
  expect first_lack(made) is none
}

expect lack_of([curl, hook.mirrored()], [(865, 435)]) == :seal_on_name
