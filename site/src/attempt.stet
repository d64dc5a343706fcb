// The state of one attempt at a puzzle.
import extra/undo
import ./arrangement { Arrangement }
import ./handling { handling }
import ./hint
import ./progress
import ./puzzle { Puzzle }
import ./tools { Tool }

pub helper attempt(sheet: Puzzle, save_as: Str) {
  live saved = progress.draft(sheet, save_as)
  pub var arrangement = progress.draft(sheet, save_as)
  pub var history = undo.History<Arrangement>.new()

  // What the latest hint said, until the next change.
  pub var advice: Text? = none

  pub live cards = handling(sheet, @arrangement, on.change: change(it => it = copy value))
  pub live verdict = @cards.verdict

  // This stands between the storage and the judge, so that a move doesn't judge the signature
  // again.
  live stored_signature = progress.stored_signature(save_as)
  pub live has_signature = sheet.signed_with(@stored_signature) is not none
  pub live can_show_signature = not @verdict.is_signed and @has_signature

  // Another tab may have the same puzzle open. Its moves are taken up, or the next move here would
  // erase them, as an Undo would too.
  task follow_other_tabs {
    restart on @saved

    if @saved == @arrangement { return }
    @arrangement = @saved
    @history.clear()
    @advice = none
  }

  fn after_change() {
    @advice = none
    progress.remember(save_as, @arrangement, @verdict.is_signed)
  }

  fn change(make_change: fn(edit Arrangement)) {
    @history.change(edit @arrangement, make_change)
    after_change()
  }

  pub fn use(tool: Tool) {
    match tool {
      :undo => if @history.undo(edit @arrangement) { after_change() }
      :redo => if @history.redo(edit @arrangement) { after_change() }
      :clear => change(it => it = sheet.deal())
      :hint => if not @verdict.is_signed { give_hint() }
      :show_signature => change(it => it = sheet.arranged(@stored_signature))
      :reverse => @cards.reverse_chosen()
      :mirror => @cards.mirror_chosen()
      :take_back => @cards.take_back_last()
    }
  }

  fn give_hint() {
    var message: Text? = none
    change(it => message = hint.give(edit it, sheet.answer))
    @advice = message
  }
}
