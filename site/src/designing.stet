// The state of one name's free page.
import router
import ./design { Design, Miss }
import ./editing { editing }
import ./fitness
import ./handling { handling }
import ./nib_size { NibSize }
import ./plane { Point }
import ./progress
import ./setting

pub helper designing(blank: Design) {
  pub live edits = editing(
    progress.design(blank),
    on.save: progress.remember_design(value),
    on.change: interrupt(),
  )

  pub live design = @edits.current

  // How far the name is being dragged. That isn't a move until it's dropped.
  var dragged: Point? = none
  pub live shown = if @dragged is some(by) { moved(@design, by) } else { @design }

  // Whether the latest move was a run of arrow keys, which the next one would carry on.
  var is_nudging = false

  // How many times the pen has been asked to draw the line as it is now.
  pub var drawings = 0

  pub live puzzle = @shown.puzzle()

  pub live cards = handling(
    @puzzle,
    @design.arrangement,
    on.change: @edits.change(it => it.arrange(value.line, value.tray)),
  )

  pub live can_draw = not @design.arrangement.line.is_empty() and @cards.verdict.fault is none

  // Stops the pen, and ends a run of arrow keys.
  fn interrupt() {
    @drawings = 0
    @is_nudging = false
  }

  pub fn drag(by: Point) {
    @dragged = by
    @edits.advise(none)
    interrupt()
  }

  pub fn give_up_drag() { @dragged = none }

  pub fn drop() {
    by = @dragged.take() else return
    @edits.change(it => it = moved(it, by))
  }

  // Each step is saved, but a run of them is one move for Undo, as a drag is.
  pub fn nudge(by: Point) {
    after = moved(@design, by)
    if after == @design { return }
    if @is_nudging { @edits.carry_on(it => it = after) } else { @edits.change(it => it = after) }
    @is_nudging = true
  }

  pub fn end_nudges() { @is_nudging = false }

  pub fn click(at: Point, reach: Int) {
    var miss: Miss? = none
    @edits.change(it => miss = it.click(at, reach))
    @edits.advise(miss.map(why => Text(explain(why))))
  }

  // The nib that's in use isn't a move, so it doesn't stop the pen either.
  pub fn choose_nib(nib: NibSize) {
    if nib != @design.nib { @edits.change(it => it.choose_nib(nib)) }
  }

  pub fn draw() {
    @edits.advise(none)
    @drawings += 1
  }

  pub fn set_puzzle() {
    match fitness.first_lack(@design) {
      some(lack) => @edits.advise(lack.reason)
      none => router.push(setting.of(@design).link())
    }
  }

  pub fn start_over() { @edits.change(it => it = blank) }
}

fn moved(take made: Design, by: Point) -> Design {
  made.move_to(made.middle.plus(by))
  made
}

table explain(miss: Miss) -> Str {
  :on_name  => "That's the name. Drag it to move it."
  :off_page => "All of a spot has to be on the page."
  :too_many => "The page has room for twelve spots."
}
