// Asks for a name, and opens a new puzzle for it.
import router
import ./commission { Commission }
import ./composer { StrokeCount }
import ./lettering
import ./outline
import ./plane { Point }

// These outlast the form, so that it opens as it was left.
var typed = ""
var strokes = commission.usual_strokes

pub fn open_new_puzzle(name: Str, count: StrokeCount) {
  router.push(commission.new_link(Commission {
    name,
    strokes: count,
    seed: Random.below(1_000_000),
  }))
}

fn preview(name: Str) -> Text {
  written = lettering.write(name, Point { x: 0, y: 0 }) catch _ { return "" }
  outline.of_runs(written.runs + [written.lead])
}

pub view NameForm(on.done) {
  live name = commission.tidy(@typed)
  live objection = commission.objection(@name)

  fn submit() {
    if @objection is not none { return }
    open_new_puzzle(@name, @strokes)
    on.done()
  }

  <form on.submit={submit()}>
    <svg class="specimen" viewBox="-290 -150 620 230" aria-hidden="true">
      if @name.is_empty() { <path class="sample" d={preview("Your name")}/> }
      if @objection is none { <path d={preview(@name)}/> }
    </svg>
    <label>
      "Name"
      <input autofocus autocomplete="given-name" spellcheck="false" value={edit @typed}/>
    </label>
    if not @name.is_empty() and @objection is some(objection) { <p role="alert">{objection}</p> }
    <div class="sizes">
      <span id="size-label">"Strokes in the tray"</span>
      <div class="segmented" role="group" aria-labelledby="size-label">
        for count in 3..=7 {
          <button type="button" aria-pressed={count == @strokes} on.click={@strokes = count}>
            {count}
          </button>
        }
      </div>
    </div>
    <button class="primary" disabled={@objection is not none}>"Set me a flourish"</button>
  </form>
}
