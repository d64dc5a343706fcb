// The pen draws a finished flourish in one movement, and the seal is pressed.
import math { pi }
import ./dab { Dab }
import ./marks { InkSpot, Seal, Wax }
import ./outline
import ./puzzle { Puzzle, Verdict }
import ./spot { SpotState }

pub view Signing(puzzle: Puzzle, verdict: Verdict) {
  // How much of the movement's time has passed, from 0 to 1.
  var progress = if Window.matches_media("(prefers-reduced-motion: reduce)") { 1.0 } else { 0.0 }

  live line = puzzle.name.tail + verdict.flourish.dabs
  live whole = outline.of_run(@line)
  live drawn = dabs_drawn(@progress, @line.size)

  task write {
    milliseconds = 1200.0 + 500.0 * F64(verdict.flourish.links.size)
    var last_frame = await Window.next_frame()
    while @progress < 1.0 {
      now = await Window.next_frame()

      // A hidden tab gets no frames, so a long gap counts as a short one.
      @progress = min(1.0, @progress + min(now - last_frame, 100.0) / milliseconds)
      last_frame = now
    }
  }

  is_done = @progress >= 1.0

  if not is_done {
    <Seal at={puzzle.seal} is_reached={false}/>
    <path class="pencil" d={@whole}/>
  }

  for i, at in puzzle.spots key i {
    <InkSpot at={at} state={state_so_far(verdict.spots[i], @drawn)}/>
  }
  <path class="inked" d={outline.of_run(@line[..@drawn])}/>
  if is_done { <Wax at={puzzle.seal}/> }
  <Quill tip={@line[@drawn - 1]} is_lifted={is_done}/>
}

// The hand gathers speed and slows again. Larger strokes have their dabs further apart, so it also
// moves faster through those, as a real one does.
fn dabs_drawn(progress: F64, total: Size) -> Size {
  eased = (1.0 - (progress * pi).cos()) / 2.0
  (eased * F64(total)).round().to_int_clamped(1, total)
}

// A spot turns gold at the moment that the pen closes its ring, or red as the pen runs over it.
fn state_so_far(state: SpotState, drawn: Size) -> SpotState {
  match state {
    :circled(at) | :smudged(at) if at < drawn => state
    else => :open
  }
}

view Quill(tip: Dab, is_lifted: Bool) {
  at = outline.center(tip)

  <g class="quill" transform="translate({at.x} {at.y})">
    <g class="hand" class.lifted={is_lifted}>
      <path class="shade" d="M0 0L215 -62Q232 -58 222 -44Z"/>
      <g transform="rotate({-62.0 + at.x / 80.0})">
        <path class="holder" d="M52 -7Q80 -12 108 -8Q190 -5 262 -1.5V1.5Q190 5 108 8Q80 12 52 7Z"/>
        <path class="nib" d="M0 0Q20 -2 31 -9Q38 -5 50 -6V6Q38 5 31 9Q20 2 0 0Z"/>
        <rect class="nib" x="48" y="-8" width="11" height="16" rx="2"/>
        <path class="slit" d="M1 0H28"/>
        <circle cx="29" r="2"/>
      </g>
    </g>
  </g>
}
