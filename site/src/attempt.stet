// The state of one attempt at a puzzle.
import ./arrangement { Arrangement, Pile }
import ./chain
import ./progress
import ./puzzle { Puzzle }
import ./stroke { Piece, Stroke }

pub helper attempt(sheet: Puzzle, save_as: Str) {
  pub var arrangement = sheet.arranged(progress.draft(save_as))

  // The stroke whose card has the pointer or the focus.
  pub var pointed_at: Stroke? = none

  pub live verdict = puzzle.judge(sheet, @arrangement)
  pub live pen = chain.pen_after(sheet.name.start, @verdict.flourish.links)

  // Where each stroke in the tray would lie if it came next.
  pub live offers = @arrangement.tray.map(piece => chain.attach(piece, @pen))

  pub fn point_at(stroke: Stroke?) { @pointed_at = stroke }

  fn change(make_change: fn(edit Arrangement)) {
    make_change(edit @arrangement)
    progress.remember(save_as, @arrangement.line, @verdict.is_signed)
  }

  pub fn move(stroke: Stroke, pile: Pile, index: Size) {
    piece = @arrangement.piece(stroke) else return
    change(it => it.put(piece, pile, index))
  }

  pub fn move_to_end(stroke: Stroke, pile: Pile) {
    move(stroke, pile, @arrangement.pile(pile).size)
  }

  pub fn turn(piece: Piece) { change(it => it.turn(piece)) }
}
