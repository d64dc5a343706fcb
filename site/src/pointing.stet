// Which card the player is pointing at, by the pointer or by the focus. That's the card that's
// previewed on the page, and that R and M turn.
import ./arrangement { Pile }
import ./stroke { Stroke }

// A stroke gets a new card when it changes pile.
pub data CardId { stroke: Stroke, pile: Pile }

// `sent_by_click` has the card's place in the other pile, which the focus is about to follow it to.
pub type Event =
  | pointer_entered(CardId)
  | pointer_moved
  | pointer_left(CardId)
  | got_focus(CardId)
  | lost_focus(CardId)
  | sent_by_click(CardId)

pub type Pointing {
  hovered: CardId? = none,
  // This is forgotten once the pointer leaves that card, or takes over on another.
  focused: CardId? = none,
  // Whether the pointer has come to a card since the focus last did.
  is_hover_newer: Bool = false,
  // The focus isn't the keyboard's doing if it only followed a click to this card.
  sent: CardId? = none,
}

pub fn Pointing.new() -> Pointing { Pointing {} }

// The card that the keyboard has gone to comes first, then the one under the pointer, and then one
// that a click has sent the focus to.
pub fn Pointing.card(self) -> CardId? { @keyboard_card() else @hovered else @focused }

fn Pointing.keyboard_card(self) -> CardId? {
  card = try @focused
  if card == @sent { none } else { card }
}

pub fn Pointing.note(edit self, event: Event) {
  match event {
    :pointer_entered(card) => {
      @hovered = card
      @is_hover_newer = true
    }
    // A key can slide or scroll a card under a resting pointer, so that takes over only once it
    // moves.
    :pointer_moved => if @is_hover_newer { @focused = none }
    // A click leaves the focus on a card, which isn't pointed at once the pointer has gone.
    :pointer_left(card) => {
      if @hovered == card { @hovered = none }
      @forget_focus(card)
    }
    :got_focus(card) => {
      @focused = card
      @is_hover_newer = false
    }
    :lost_focus(card) => @forget_focus(card)
    :sent_by_click(card) => @sent = card
  }
}

fn Pointing.forget_focus(edit self, card: CardId) {
  if @focused == card { @focused = none }
  if @sent == card { @sent = none }
}
