// The state of one name's free page.
import router
import extra/undo
import ./design { Design, Miss }
import ./fitness
import ./handling { handling }
import ./nib_size { NibSize }
import ./plane { Point }
import ./progress
import ./setting
import ./tools { Tool }

pub helper designing(blank: Design) {
  live saved = progress.design(blank)
  pub var design = progress.design(blank)
  pub var history = undo.History<Design>.new()

  // Why the latest request was refused, until the next change.
  pub var advice: Text? = none

  // How far the name is being dragged. That isn't a move until it's dropped.
  var dragged: Point? = none
  pub live shown = if @dragged is some(by) { moved(@design, by) } else { @design }

  // Whether the latest move was a run of arrow keys, which the next one would carry on.
  var is_nudging = false

  // How many times the pen has been asked to draw the line as it is now.
  pub var drawings = 0

  pub live sheet = @shown.puzzle()

  pub live cards = handling(
    @sheet,
    @design.arrangement,
    on.change: change(it => it.arrange(value.line, value.tray)),
  )

  pub live can_draw = not @design.arrangement.line.is_empty() and @cards.verdict.fault is none

  // As in a puzzle, another tab's moves are taken up, and can't be undone here.
  task follow_other_tabs {
    restart on @saved

    if @saved == @design { return }
    @design = @saved
    @history.clear()
    forget_latest()
  }

  fn forget_latest() {
    @advice = none
    @is_nudging = false
    @drawings = 0
  }

  fn after_change() {
    forget_latest()
    progress.remember_design(@design)
  }

  fn change(make_change: fn(edit Design)) {
    @history.change(edit @design, make_change)
    after_change()
  }

  pub fn drag(by: Point) {
    @dragged = by
    forget_latest()
  }

  pub fn give_up_drag() { @dragged = none }

  pub fn drop() {
    by = @dragged.take() else return
    change(it => it = moved(it, by))
  }

  // Each step is saved, but a run of them is one move for Undo, as a drag is.
  pub fn nudge(by: Point) {
    after = moved(@design, by)
    if after == @design { return }
    if not @is_nudging { @history.record(@design) }
    @design = after
    after_change()
    @is_nudging = true
  }

  pub fn end_nudges() { @is_nudging = false }

  pub fn click(at: Point, reach: Int) {
    var miss: Miss? = none
    change(it => miss = it.click(at, reach))
    @advice = miss.map(why => Text(explain(why)))
  }

  // The nib that's in use isn't a move, so it doesn't stop the pen either.
  pub fn choose_nib(nib: NibSize) {
    if nib != @design.nib { change(it => it.choose_nib(nib)) }
  }

  pub fn draw() {
    @advice = none
    @drawings += 1
  }

  pub fn set_puzzle() {
    match fitness.first_lack(@design) {
      some(lack) => @advice = lack.reason
      none => router.push(setting.of(@design).link())
    }
  }

  pub fn use(tool: Tool) {
    match tool {
      :undo => if @history.undo(edit @design) { after_change() }
      :redo => if @history.redo(edit @design) { after_change() }
      :clear => change(it => it = blank)
      :reverse => @cards.reverse_chosen()
      :mirror => @cards.mirror_chosen()
      :take_back => @cards.take_back_last()
      :hint | :show_signature => {}
    }
  }
}

fn moved(take made: Design, by: Point) -> Design {
  made.move_to(made.middle.plus(by))
  made
}

table explain(miss: Miss) -> Str {
  :on_name  => "That's the name. Drag it to move it."
  :off_page => "All of a spot has to be on the page."
  :too_many => "The page has room for twelve spots."
}
