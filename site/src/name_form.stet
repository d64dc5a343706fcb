// Asks for a name, and opens a new puzzle for it, or its free page.
import router
import ./commission { Commission }
import ./composer { StrokeCount }
import ./dab { Dab, grains_in_unit }
import ./design
import ./ink
import ./lettering
import ./outline
import ./plane { Point }

// These outlast the form, so that it opens as it was left.
var typed = ""
var strokes = commission.usual_strokes

pub fn fill_in(order: Commission) {
  @typed = order.name
  @strokes = order.strokes
}

pub fn open_new_puzzle(name: Str, count: StrokeCount) {
  router.push(commission.new_link(Commission {
    name,
    strokes: count,
    seed: Random.below(1_000_000),
    hand: commission.hand_for(name),
  }))
}

// The name's runs and its tail.
fn preview(name: Str) -> List<List<Dab>> {
  written = lettering.write(name, Point { x: 0, y: 0 }, hand: :second) catch _ { return [] }
  written.runs + [written.tail]
}

pub view NameForm(on.done) {
  live name = commission.tidy(@typed)
  live objection = commission.objection(@name, hand: :second)
  live runs = if @objection is none { preview(@name) } else { [] }

  // The picture draws back to show an accent that's stacked on a capital.
  live top = min(-150, ink.bounds_of(@runs.flat_map(run => run)).top / grains_in_unit - 5)

  fn submit() {
    if @objection is not none { return }
    open_new_puzzle(@name, @strokes)
    on.done()
  }

  fn open_free_page() {
    router.push(design.link(@name))
    on.done()
  }

  <form on.submit={submit()}>
    <svg class="specimen" viewBox="-290 {@top} 620 {80 - @top}" aria-hidden="true">
      if @name.is_empty() {
        <path class="sample" d={outline.of_runs(preview("Your name"))}/>
      }
      if @objection is none { <path d={outline.of_runs(@runs)}/> }
    </svg>
    <label>
      "Name"
      <input autofocus autocomplete="given-name" spellcheck="false" value={edit @typed}/>
    </label>
    if not @name.is_empty() and @objection is some(objection) { <p role="alert">{objection}</p> }
    <div class="sizes">
      <span id="size-label">"Strokes in the tray"</span>
      <div class="segmented" role="group" aria-labelledby="size-label">
        for count in 3..=7 {
          <button type="button" aria-pressed={count == @strokes} on.click={@strokes = count}>
            {count}
          </button>
        }
      </div>
    </div>
    <button class="primary" disabled={@objection is not none}>"Set me a flourish"</button>
    <button type="button" disabled={@objection is not none} on.click={open_free_page()}>
      "Design my own"
    </button>
  </form>
}
