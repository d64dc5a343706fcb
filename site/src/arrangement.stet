// Which strokes are in the line, in what order, and which are still in the tray.
import ./stroke { Piece, Stroke }

pub type Pile = line | tray

pub spec fn uses(pieces: [Piece], stroke: Stroke) -> Int {
  pieces.count(piece => piece.stroke == stroke)
}

pub type Arrangement {
  pub readonly dealt: List<Stroke>,
  pub readonly line: List<Piece>,
  pub readonly tray: List<Piece>,
}
  // Each stroke that was dealt is in exactly one place, and there are no others.
  claim every stroke: Stroke {
    uses(@line, stroke) + uses(@tray, stroke) == if @dealt.has(stroke) { 1 } else { 0 }
  }

// The tray is always dealt in the same order, so that it doesn't give the answer away.
pub fn Arrangement.new(dealt: [Stroke]) -> Arrangement {
  claim result.dealt == dealt and result.line.is_empty()

  var tray = List<Piece>()
  for stroke in dealt {
    if not tray.any(piece => piece.stroke == stroke) { tray.push(Piece { stroke }) }
  }

  tray.sort_by(piece => Int(piece.stroke))
  Arrangement { dealt, line: [], tray }
}

pub fn Arrangement.pile(self, pile: Pile) -> read List<Piece> {
  if pile == :line { @line } else { @tray }
}

// Moves a stroke from wherever it is, and turns it as `piece` says. It then has `index` others
// before it in the pile, or all of them if there are fewer.
pub fn Arrangement.put(edit self, piece: Piece, pile: Pile, index: Size) {
  claim @dealt == old @dealt
  claim if @dealt.has(piece.stroke) {
    @pile(pile).get(min(index, @pile(pile).size - 1)) == piece
  } else {
    identical(self, old self)
  }

  if not @dealt.has(piece.stroke) { return }
  @line.retain(other => other.stroke != piece.stroke)
  @tray.retain(other => other.stroke != piece.stroke)
  match pile {
    :line => @line.insert(min(index, @line.size), piece)
    :tray => @tray.insert(min(index, @tray.size), piece)
  }
}

pub fn Arrangement.put_last(edit self, piece: Piece, pile: Pile) {
  @put(piece, pile, @pile(pile).size)
}

pub fn Arrangement.piece(self, stroke: Stroke) -> Piece? {
  (@line + @tray).first_where(piece => piece.stroke == stroke)
}

// Turns a stroke as `piece` says, and leaves it where it is.
pub fn Arrangement.turn(edit self, piece: Piece) {
  for pile in Pile.all {
    if @pile(pile).find_where(other => other.stroke == piece.stroke) is some(index) {
      @put(piece, pile, index)
    }
  }
}
