import ./arrangement { Arrangement }
import ./puzzle { judge }
import ./samples { is_well_set }

test "every sheet can be signed" { expect each(Sheet.all).puzzle().is_solvable() }

test "every sheet lies on the page" { expect is_well_set(each(Sheet.all).puzzle()) }

test "every sheet's spots are clear" { expect each(Sheet.all).puzzle().has_clear_spots() }

// Tries every order and every turning of what's left in the tray.
fn solutions(puzzle: Puzzle, so_far: Arrangement) -> List<List<Piece>> {
  if so_far.tray.is_empty() {
    return if judge(puzzle, so_far).is_signed { [so_far.line] } else { [] }
  }

  so_far.tray.flat_map(piece => {
    stroke = piece.stroke
    [plain(stroke), reversed(stroke), mirrored(stroke), both(stroke)].flat_map(turned => {
      solutions(puzzle, puzzle.arranged(so_far.line + [turned]))
    })
  })
}

test "the first five sheets have one answer each, so their lessons can't be skipped" {
  set_time_limit(120s)

  puzzle = each(Sheet.all[..5]).puzzle()
  expect solutions(puzzle, puzzle.deal()) == [puzzle.answer]
}
