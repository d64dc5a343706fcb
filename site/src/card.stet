// A stroke's card, in the tray or in the line.
import browser { HTMLElement }
import icons { Icon }
import ./arrangement { Pile }
import ./chain { Link, Pen }
import ./dab { Dab, to_units }
import ./handling { handling }
import ./ink
import ./outline
import ./plane { Heading, Point }
import ./pointing { CardId }
import ./shape
import ./stroke { Piece }

// `link` is where the stroke lies, or for one in the tray, where it would lie if it came next.
pub view Card(cards: handling, link: Link, pile: Pile) {
  live piece = link.placement.piece
  live stroke = @piece.stroke
  live id = CardId { stroke: @stroke, pile }
  live is_at_fault = cards.verdict.piece_at_fault() == @piece

  // The card is drawn afresh in the other pile, so the focus has to be sent after it. That would
  // scroll the tray away from under a finger, which needs no focus.
  fn change_pile(press: PointerEvent) {
    other: Pile = if pile == :tray { :line } else { :tray }
    cards.move_to_end(@stroke, other)
    if press.touch { return }
    if press.click_count > 0 { cards.note(:sent_by_click(CardId { ..@id, pile: other })) }
    Window.focus("move-{@stroke.name}")
  }

  // The list draws the card's handle beside it, so it's the whole row that's pointed at.
  fn watch_row(card: HTMLElement) {
    row = card.parent_element else panic("a card is drawn in a row")
    row.on_pointerenter(_ => cards.note(:pointer_entered(@id)))
    row.on_pointermove(_ => cards.note(:pointer_moved))
    row.on_pointerleave(_ => cards.note(:pointer_left(@id)))
    row.on_focusin(_ => cards.note(:got_focus(@id)))
    row.on_focusout(_ => cards.note(:lost_focus(@id)))
  }

  // A card that's removed isn't told that it has lost the pointer or the focus.
  task let_go_when_removed {
    gone = @id
    on_exit(() => cards.note(:pointer_left(gone)))
    await until false
  }

  <div
    class="stroke-card tint-{@stroke.name}"
    class.at-fault={@is_at_fault}
    on.mount={watch_row(element)}
  >
    <div
      class="face"
      role="presentation"
      on.click={if pile == :tray { cards.move_to_end(@stroke, :line) }}
    >
      <Sketch piece={@piece} heading={link.entry.heading}/>
      <div>
        <strong>{@stroke.title}</strong>
        <small class="growth">{describe_growth(@piece)}</small>
        if pile == :line {
          <small class="scale">"at scale {link.placement.scale.label()}"</small>
          <small class="widths">
            "width {link.entry.exact_width().label()} → {link.exit.exact_width().label()}"
          </small>
        }
      </div>
    </div>
    <button
      class="icon"
      aria-label="Reverse the {@stroke.title}"
      aria-pressed={@piece.is_reversed}
      data-tip="Reverse"
      on.click={cards.turn(@piece.reversed())}
    >
      <Icon name={icons.arrow_left_right}/>
    </button>
    <button
      class="icon"
      aria-label="Mirror the {@stroke.title}"
      aria-pressed={@piece.is_mirrored}
      data-tip="Mirror"
      on.click={cards.turn(@piece.mirrored())}
    >
      <Icon name={icons.flip_vertical_2}/>
    </button>
    <button
      class="icon"
      id="move-{@stroke.name}"
      class.add={pile == :tray}
      aria-label={
        if pile == :tray { "Add the {@stroke.title}" } else { "Take back the {@stroke.title}" }
      }
      data-tip={if pile == :tray { "Add to the line" } else { "Back to the tray" }}
      on.click={change_pile(event)}
    >
      <Icon name={if pile == :tray { icons.plus } else { icons.x }}/>
    </button>
  </div>
}

fn describe_growth(piece: Piece) -> Text {
  "{if piece.is_reversed { "shrinks" } else { "swells" }} ×{piece.growth().label()}"
}

// The stroke as it lies on the page, with a ring where it begins. It's drawn bolder than life, so
// that the taper shows.
view Sketch(piece: Piece, heading: Heading) {
  live pen = Pen { at: Point { x: 0, y: 0 }, heading, width: piece.first_width() }
  live dabs = shape.dabs_of(chain.attach(piece, @pen).placement)
    .map(dab => { Dab { ..dab, radius: dab.radius * dab.radius / 95 } })
  live bounds = ink.bounds_of(@dabs)

  (left, top) = (to_units(@bounds.left) - 16.0, to_units(@bounds.top) - 16.0)
  width = to_units(@bounds.width()) + 32.0
  height = to_units(@bounds.height()) + 32.0

  <svg class="sketch" viewBox="{left} {top} {width} {height}" aria-hidden="true">
    <path d={outline.of_run(@dabs)}/>
    <circle r="11"/>
  </svg>
}
