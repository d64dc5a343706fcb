// The state of one name's free page.
import extra/undo
import ./design { Design }
import ./handling { handling }
import ./progress
import ./tools { Tool }

pub helper designing(blank: Design) {
  live saved = progress.design(blank)
  pub var design = progress.design(blank)
  pub var history = undo.History<Design>.new()

  pub live sheet = @design.puzzle()
  pub live cards = handling(
    @sheet,
    @design.arrangement,
    on.change: change(it => it.arrange(value.line, value.tray)),
  )

  // As in a puzzle, another tab's moves are taken up, and can't be undone here.
  task follow_other_tabs {
    restart on @saved

    if @saved == @design { return }
    @design = @saved
    @history.clear()
  }

  fn after_change() { progress.remember_design(@design) }

  fn change(make_change: fn(edit Design)) {
    @history.change(edit @design, make_change)
    after_change()
  }

  pub fn use(tool: Tool) {
    match tool {
      :undo => if @history.undo(edit @design) { after_change() }
      :redo => if @history.redo(edit @design) { after_change() }
      :clear => change(it => it = blank)
      :reverse => @cards.reverse_chosen()
      :mirror => @cards.mirror_chosen()
      :take_back => @cards.take_back_last()
      :hint | :show_signature => {}
    }
  }
}
