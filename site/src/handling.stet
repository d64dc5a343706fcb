// The moves that the player makes with the cards, and the judge's verdict on each.
import ./arrangement { Arrangement, Pile }
import ./chain
import ./pointing { Event, Pointing }
import ./puzzle { Puzzle, judge }
import ./stroke { Piece, Stroke }

// The arrangement isn't kept here. `on.change` is given what a move makes of it.
pub helper handling(puzzle: Puzzle, laid: Arrangement, on.change: Arrangement) {
  pub live arrangement = laid

  var pointing = Pointing()
  pub live pointed_at = @pointing.card()?.stroke

  // What there would be if the card that's being dragged were dropped where it is.
  var trial: Arrangement? = none

  pub live verdict = judge(puzzle, @arrangement)
  pub live trial_verdict = @trial.map(trial => judge(puzzle, trial))
  live pen = chain.pen_after(puzzle.name.start, @verdict.flourish.links)

  // Where each stroke in the tray would lie if it came next.
  pub live offers = @arrangement.tray.map(piece => chain.attach(piece, @pen))

  // The stroke that a key turns.
  live chosen = if @pointed_at is some(stroke) {
    @arrangement.piece(stroke)
  } else {
    @arrangement.line.last()
  }

  pub fn note(event: Event) { @pointing.note(event) }

  fn moved(stroke: Stroke, pile: Pile, index: Size) -> Arrangement {
    var after = @arrangement
    if after.piece(stroke) is some(piece) { after.put(piece, pile, index) }
    after
  }

  pub fn move(stroke: Stroke, pile: Pile, index: Size) { on.change(moved(stroke, pile, index)) }

  pub fn try_move(stroke: Stroke, pile: Pile, index: Size) {
    after = moved(stroke, pile, index)
    @trial = if after == @arrangement { none } else { after }
  }

  pub fn end_trial() { @trial = none }

  pub fn move_to_end(stroke: Stroke, pile: Pile) {
    move(stroke, pile, @arrangement.pile(pile).size)
  }

  pub fn turn(piece: Piece) {
    var after = copy @arrangement
    after.turn(piece)
    on.change(after)
  }

  pub fn reverse_chosen() {
    if @chosen is some(piece) { turn(piece.reversed()) }
  }

  pub fn mirror_chosen() {
    if @chosen is some(piece) { turn(piece.mirrored()) }
  }

  pub fn take_back_last() {
    if @arrangement.line.last() is some(piece) { move_to_end(piece.stroke, :tray) }
  }
}
