// The cards as the player handles them: which one is pointed at, and where a move would put it.
import ./arrangement { Arrangement, Pile }
import ./chain
import ./puzzle { Puzzle }
import ./stroke { Piece, Stroke }

// The arrangement isn't kept here. `on.change` is given what a move makes of it.
pub helper handling(sheet: Puzzle, laid: Arrangement, on.change: Arrangement) {
  pub live arrangement = laid

  // The card that's under the pointer, and the one that has the focus, unless the pointer has taken
  // over from it. A stroke gets a new card when it changes pile.
  var hovered: (Stroke, Pile)? = none
  var focused: (Stroke, Pile)? = none
  var is_hover_newer = false

  // The card that a click has sent to the other pile. The focus follows it, but not by the
  // keyboard, so the pointer still comes first.
  var sent: (Stroke, Pile)? = none

  live pointed_card = if @focused == @sent {
    @hovered else @focused
  } else {
    @focused else @hovered
  }

  pub live pointed_at = @pointed_card.map(card => card.0)

  // What there would be if the card that's being dragged were dropped where it is.
  var trial: Arrangement? = none

  pub live verdict = puzzle.judge(sheet, @arrangement)
  pub live trial_verdict = @trial.map(trial => puzzle.judge(sheet, trial))
  live pen = chain.pen_after(sheet.name.start, @verdict.flourish.links)

  // Where each stroke in the tray would lie if it came next.
  pub live offers = @arrangement.tray.map(piece => chain.attach(piece, @pen))

  // The stroke that a key turns.
  live chosen = if @pointed_at is some(stroke) {
    @arrangement.piece(stroke)
  } else {
    @arrangement.line.last()
  }

  pub fn hover(stroke: Stroke, pile: Pile) {
    @hovered = (stroke, pile)
    @is_hover_newer = true
  }

  pub fn focus(stroke: Stroke, pile: Pile) {
    @focused = (stroke, pile)
    @is_hover_newer = false
  }

  // A key can slide or scroll a card under a resting pointer, so that takes over only once it
  // moves.
  pub fn pointer_moved() {
    if @is_hover_newer { @focused = none }
  }

  pub fn note_sent(stroke: Stroke, pile: Pile) { @sent = (stroke, pile) }

  pub fn blur(stroke: Stroke, pile: Pile) {
    if @focused == (stroke, pile) { @focused = none }
    if @sent == (stroke, pile) { @sent = none }
  }

  // A click leaves the focus on a card, which isn't chosen once the pointer has gone.
  pub fn leave(stroke: Stroke, pile: Pile) {
    if @hovered == (stroke, pile) { @hovered = none }
    blur(stroke, pile)
  }

  fn moved(stroke: Stroke, pile: Pile, index: Size) -> Arrangement {
    var after = @arrangement
    if after.piece(stroke) is some(piece) { after.put(piece, pile, index) }
    after
  }

  pub fn move(stroke: Stroke, pile: Pile, index: Size) { on.change(moved(stroke, pile, index)) }

  pub fn try_move(stroke: Stroke, pile: Pile, index: Size) {
    after = moved(stroke, pile, index)
    @trial = if after == @arrangement { none } else { after }
  }

  pub fn end_trial() { @trial = none }

  pub fn move_to_end(stroke: Stroke, pile: Pile) {
    move(stroke, pile, @arrangement.pile(pile).size)
  }

  pub fn turn(piece: Piece) {
    var after = copy @arrangement
    after.turn(piece)
    on.change(after)
  }

  pub fn reverse_chosen() {
    if @chosen is some(piece) { turn(piece.reversed()) }
  }

  pub fn mirror_chosen() {
    if @chosen is some(piece) { turn(piece.mirrored()) }
  }

  pub fn take_back_last() {
    if @arrangement.line.last() is some(piece) { move_to_end(piece.stroke, :tray) }
  }
}
