// The state of one attempt at a puzzle.
import extra/undo
import ./arrangement { Arrangement, Pile }
import ./chain
import ./hint
import ./progress
import ./puzzle { Puzzle }
import ./stroke { Piece, Stroke }
import ./tools { Tool }

pub helper attempt(sheet: Puzzle, save_as: Str) {
  live saved = progress.draft(sheet, save_as)
  pub var arrangement = progress.draft(sheet, save_as)
  pub var history = undo.History<Arrangement>.new()

  // The card that has the pointer or the focus. A stroke gets a new card when it changes pile.
  var pointed_card: (Stroke, Pile)? = none
  pub live pointed_at = @pointed_card.map(card => card.0)

  // What the latest hint said, until the next change.
  pub var advice: Text? = none

  // What there would be if the card that's being dragged were dropped where it is.
  var trial: Arrangement? = none

  pub live verdict = puzzle.judge(sheet, @arrangement)
  pub live trial_verdict = @trial.map(trial => puzzle.judge(sheet, trial))
  live pen = chain.pen_after(sheet.name.start, @verdict.flourish.links)

  // This stands between the storage and the judge, so that a move doesn't judge the signature
  // again.
  live stored_signature = progress.stored_signature(save_as)
  live has_signature = sheet.signed_with(@stored_signature) is not none
  pub live can_show_signature = not @verdict.is_signed and @has_signature

  // Where each stroke in the tray would lie if it came next.
  pub live offers = @arrangement.tray.map(piece => chain.attach(piece, @pen))

  // Another tab may have the same puzzle open. Its moves are taken up, or the next move here would
  // erase them, as an Undo would too.
  task follow_other_tabs {
    restart on @saved

    if @saved == @arrangement { return }
    @arrangement = @saved
    @history.clear()
    @advice = none
  }

  pub fn point_at(stroke: Stroke, pile: Pile) { @pointed_card = (stroke, pile) }

  pub fn point_away(stroke: Stroke, pile: Pile) {
    if @pointed_card == (stroke, pile) { @pointed_card = none }
  }

  fn after_change() {
    @advice = none
    progress.remember(save_as, @arrangement, @verdict.is_signed)
  }

  fn change(make_change: fn(edit Arrangement)) {
    @history.change(edit @arrangement, make_change)
    after_change()
  }

  pub fn move(stroke: Stroke, pile: Pile, index: Size) {
    piece = @arrangement.piece(stroke) else return
    change(it => it.put(piece, pile, index))
  }

  pub fn try_move(stroke: Stroke, pile: Pile, index: Size) {
    var moved = @arrangement
    if moved.piece(stroke) is some(piece) { moved.put(piece, pile, index) }
    @trial = if moved == @arrangement { none } else { moved }
  }

  pub fn end_trial() { @trial = none }

  pub fn move_to_end(stroke: Stroke, pile: Pile) {
    move(stroke, pile, @arrangement.pile(pile).size)
  }

  pub fn turn(piece: Piece) { change(it => it.turn(piece)) }

  pub fn use(tool: Tool) {
    last = @arrangement.line.last()
    chosen = if @pointed_at is some(stroke) { @arrangement.piece(stroke) } else { last }
    match tool {
      :undo => if @history.undo(edit @arrangement) { after_change() }
      :redo => if @history.redo(edit @arrangement) { after_change() }
      :clear => change(it => it = sheet.deal())
      :hint => if not @verdict.is_signed { give_hint() }
      :show_signature => change(it => it = sheet.arranged(@stored_signature))
      :reverse => if chosen is some(piece) { turn(piece.reversed()) }
      :mirror => if chosen is some(piece) { turn(piece.mirrored()) }
      :take_back => if last is some(piece) { move_to_end(piece.stroke, :tray) }
    }
  }

  fn give_hint() {
    var message: Text? = none
    change(it => message = hint.give(edit it, sheet.answer))
    @advice = message
  }
}
