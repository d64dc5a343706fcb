// The free page's paper, on which the name is dragged and spots are placed.
import page
import extra/gestures
import ./curve { Vector }
import ./dab { Dab, to_grains, to_units }
import ./designing { designing }
import ./page_size { page_height, page_width }
import ./paper { Paper }
import ./plane { Point }

// How near a click has to be to a spot's middle to remove it, in page units. A finger's reach is
// as far as it can be, if every spot that would be clear can still be placed.
const reach = 14
const finger_reach = 28

// How far outside the name's own box a drag can start. A finger has its reach as well.
const grip_margin = 10

// The leaf is measured afresh, since the layout may change while the pointer is down.
fn on_leaf(pointer: PointerEvent) -> Vector {
  leaf = page.rect(".paper .leaf") else panic("the paper has a leaf")
  Vector { x: pointer.client_x - leaf.x, y: pointer.client_y - leaf.y }
    * (F64(page_width) / leaf.width)
}

fn nearest_unit(at: Vector) -> Point { Point { x: whole(at.x), y: whole(at.y) } }

fn whole(units: F64) -> Int { units.round().to_int() else panic("the leaf has no width") }

// The step that an arrow key asks for. The browser is kept from scrolling by it.
fn arrow(key: KeyEvent) -> Point? {
  if key.ctrl or key.alt or key.meta { return none }
  way = match key.key {
    "ArrowLeft" => Point { x: -1, y: 0 }
    "ArrowRight" => Point { x: 1, y: 0 }
    "ArrowUp" => Point { x: 0, y: -1 }
    "ArrowDown" => Point { x: 0, y: 1 }
    else => return none
  }

  key.prevent_default()
  way.times(if key.shift { 1 } else { 10 })
}

pub view Pad(work: designing, children: view()) {
  var pointers = gestures.Pointers.new()
  var pressed_at = Vector { x: 0.0, y: 0.0 }
  var holds_name = false

  // Where the keyboard clicks. It starts below the name.
  var crosshair = Point { x: page_width / 2, y: page_height * 3 / 4 }

  live grip = work.shown.box().widened(grip_margin)

  fn let_go() {
    @holds_name = false
    work.give_up_drag()
  }

  fn press(pointer: PointerEvent) {
    if pointer.button != 0 { return }
    @pointers.press(pointer)
    if @pointers.count() > 1 { return let_go() }
    @pressed_at = on_leaf(pointer)
    target = if pointer.touch { @grip.widened(finger_reach) } else { @grip }
    @holds_name =
      target.holds(Dab { x: to_grains(@pressed_at.x), y: to_grains(@pressed_at.y), radius: 0 })
  }

  fn move(pointer: PointerEvent) {
    if @pointers.move(pointer) is not none and @holds_name {
      work.drag(nearest_unit(on_leaf(pointer) - @pressed_at))
    }
  }

  fn lift(pointer: PointerEvent) {
    if @pointers.lift(pointer) {
      work.click(nearest_unit(@pressed_at), if pointer.touch { finger_reach } else { reach })
    } else if @holds_name {
      work.drop()
    }

    @holds_name = false
  }

  fn aim(key: KeyEvent) {
    if key.key == "Enter" or key.key == " " {
      key.prevent_default()
      if not key.repeat { work.click(@crosshair, reach) }
    } else if arrow(key) is some(step) {
      at = @crosshair.plus(step)
      @crosshair = Point { x: at.x.clamp(0, page_width), y: at.y.clamp(0, page_height) }
    }
  }

  <Paper
    name={work.puzzle.name}
    label="The name {work.puzzle.name.text}, with its flourish"
    role="application"
    class="pad"
    class.held={@holds_name}
    on.pointerdown={press(event)}
    on.pointermove={move(event)}
    on.pointerup={lift(event)}
    on.pointercancel={
      @pointers.cancel(event)
      let_go()
    }
  >
    children()
    <rect
      class="grip"
      x={to_units(@grip.left)}
      y={to_units(@grip.top)}
      width={to_units(@grip.width())}
      height={to_units(@grip.height())}
      rx="8"
      tabindex="0"
      role="button"
      aria-label="Move the name"
      aria-describedby="grip-keys"
      on.keydown={if arrow(event) is some(step) { work.nudge(step) }}
      on.blur={work.end_nudges()}
    />
    <text id="grip-keys" class="keys" x={page_width / 2} y="32">
      "Arrows move the name by 10, or by 1 with Shift. It's at {work.shown.middle.x}, {work.shown.middle.y}."
    </text>
    <path
      class="crosshair"
      d="M-26 0H-10M10 0H26M0 -26V-10M0 10V26M-14 0A14 14 0 0 0 14 0A14 14 0 0 0 -14 0"
      transform="translate({@crosshair.x} {@crosshair.y})"
      tabindex="0"
      role="button"
      aria-label="Place or remove a spot"
      aria-describedby="crosshair-keys"
      on.keydown={aim(event)}
    />
    <text id="crosshair-keys" class="keys" x={page_width / 2} y="32">
      "Arrows aim by 10, or by 1 with Shift. Enter places or removes a spot at {@crosshair.x}, {@crosshair.y}."
    </text>
  </Paper>
}
