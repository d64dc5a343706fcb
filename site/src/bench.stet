// The tray and the line, as two lists that cards move between.
import extra/sortable
import ./arrangement { Pile }
import ./card { Card }
import ./chain { Link }
import ./handling { handling }
import ./stroke { Stroke }

fn stroke_of(link: Link) -> Stroke { link.placement.piece.stroke }

pub view Bench(cards: handling) {
  live piles =
    Pile.all.map(pile => if pile == :line { cards.verdict.flourish.links } else { cards.offers })
  live board = sortable.board(
    @piles,
    link => stroke_of(link),
    link => stroke_of(link).title,
    on.move: cards.move(value.id, Pile.all[value.to.list], value.to.index),
  )

  task show_the_drop {
    restart on @board.planned, cards.arrangement

    match @board.planned {
      some(move) => cards.try_move(move.id, Pile.all[move.to.list], move.to.index)
      none => cards.end_trial()
    }
  }

  for pile in [Pile.tray, Pile.line] {
    <section class="pile {pile.name}">
      <h2>{title(pile)}</h2>
      <div class="slots">
        <sortable.Column board={@board} index={Int(pile)} label={title(pile)}>
          view row(link) { <Card cards={cards} link={link} pile={pile}/> }
        </sortable.Column>
        if cards.arrangement.pile(pile).is_empty() { <p class="vacant">{when_empty(pile)}</p> }
      </div>
    </section>
  }
}

table title(pile: Pile) -> Str {
  :tray => "Tray"
  :line => "Your line"
}

table when_empty(pile: Pile) -> Str {
  :tray => "Every stroke is in the line."
  :line => "Click a stroke in the tray, or drag it here."
}
