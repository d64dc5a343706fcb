// Saving, undoing and following another tab, which work alike for a puzzle's line and a design.
import extra/undo

// `saved` is what the storage has now. `on.save` is given each version that's made here, and
// `on.change` hears of those and of another tab's.
pub helper editing<T: Copy + Equal + Owned>(saved: T, on.save: T, on.change) {
  pub var current: T = saved
  var history = undo.History<T>.new()

  pub live can_undo = @history.can_undo()
  pub live can_redo = @history.can_redo()

  // What the player was last told, until the next change.
  pub var advice: Text? = none

  // Another tab may have the same thing open. Its moves are taken up, or the next move here would
  // erase them, as an Undo would too.
  task follow_other_tabs {
    restart on saved

    if saved == @current { return }
    @current = saved
    @history.clear()
    after_change()
  }

  fn after_change() {
    @advice = none
    on.change()
  }

  fn save() {
    after_change()
    on.save(@current)
  }

  // This is one move for Undo, unless it changes nothing.
  pub fn change(make_change: fn(edit T)) {
    @history.change(edit @current, make_change)
    save()
  }

  // This becomes part of the latest move, so one Undo takes back both.
  pub fn carry_on(make_change: fn(edit T)) {
    make_change(edit @current)
    save()
  }

  pub fn undo() {
    if @history.undo(edit @current) { save() }
  }

  pub fn redo() {
    if @history.redo(edit @current) { save() }
  }

  pub fn advise(take words: Text?) { @advice = words }
}
