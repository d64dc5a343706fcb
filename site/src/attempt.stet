// The state of one attempt at a puzzle.
import ./editing { editing }
import ./handling { handling }
import ./hint
import ./progress
import ./puzzle { Puzzle }
import ./source { Source }

pub helper attempt(source: Source, puzzle: Puzzle) {
  pub live edits = editing(
    progress.draft(source, puzzle),
    on.save: progress.remember(source, value, @verdict.is_signed),
  )

  pub live arrangement = @edits.current
  pub live cards = handling(puzzle, @arrangement, on.change: @edits.change(it => it = copy value))
  pub live verdict = @cards.verdict

  // This stands between the storage and the judge, so that a move doesn't judge the signature
  // again.
  live stored_signature = progress.stored_signature(source)
  pub live has_signature = puzzle.signed_with(@stored_signature) is not none
  pub live can_show_signature = not @verdict.is_signed and @has_signature

  pub fn start_over() { @edits.change(it => it = puzzle.deal()) }

  pub fn show_signature() { @edits.change(it => it = puzzle.arranged(@stored_signature)) }

  pub fn give_hint() {
    if @verdict.is_signed { return }
    var message: Text? = none
    @edits.change(it => message = hint.give(edit it, puzzle.answer))
    @edits.advise(message)
  }
}
