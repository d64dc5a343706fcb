// The free page's paper, on which the name is dragged and spots are placed.
import page
import extra/gestures
import ./curve { Vector }
import ./dab { Dab, to_grains, to_units }
import ./designing { designing }
import ./fault { page_width }
import ./paper { Paper }
import ./plane { Point }

// How near a click has to be to a spot's middle to remove it, in page units. A finger's reach is
// as far as it can be, if every spot that would be clear can still be placed.
const reach = 14
const finger_reach = 28

// How far outside the name's own box a drag can start.
const grip_margin = 10

// The leaf is measured afresh, since the layout may change while the pointer is down.
fn on_leaf(pointer: PointerEvent) -> Vector {
  leaf = page.rect(".paper .leaf") else panic("the paper has a leaf")
  Vector { x: pointer.client_x - leaf.x, y: pointer.client_y - leaf.y }
    * (F64(page_width) / leaf.width)
}

fn nearest_unit(at: Vector) -> Point { Point { x: whole(at.x), y: whole(at.y) } }

fn whole(units: F64) -> Int { units.round().to_int() else panic("the leaf has no width") }

pub view Pad(work: designing, children: view()) {
  var pointers = gestures.Pointers.new()
  var pressed_at = Vector { x: 0.0, y: 0.0 }
  var holds_name = false

  live grip = work.shown.box().widened(grip_margin)

  fn let_go() {
    @holds_name = false
    work.give_up_drag()
  }

  fn press(pointer: PointerEvent) {
    if pointer.button != 0 { return }
    @pointers.press(pointer)
    if @pointers.count() > 1 { return let_go() }
    @pressed_at = on_leaf(pointer)
    @holds_name =
      @grip.holds(Dab { x: to_grains(@pressed_at.x), y: to_grains(@pressed_at.y), radius: 0 })
  }

  fn move(pointer: PointerEvent) {
    if @pointers.move(pointer) is not none and @holds_name {
      work.drag(nearest_unit(on_leaf(pointer) - @pressed_at))
    }
  }

  fn lift(pointer: PointerEvent) {
    if @pointers.lift(pointer) {
      work.click(nearest_unit(@pressed_at), if pointer.touch { finger_reach } else { reach })
    } else if @holds_name {
      work.drop()
    }

    @holds_name = false
  }

  <Paper
    name={work.sheet.name}
    label="The name {work.sheet.name.text}, with its flourish"
    class="pad"
    class.held={@holds_name}
    on.pointerdown={press(event)}
    on.pointermove={move(event)}
    on.pointerup={lift(event)}
    on.pointercancel={
      @pointers.cancel(event)
      let_go()
    }
  >
    children()
    <rect
      class="grip"
      x={to_units(@grip.left)}
      y={to_units(@grip.top)}
      width={to_units(@grip.width())}
      height={to_units(@grip.height())}
      rx="8"
    />
  </Paper>
}
