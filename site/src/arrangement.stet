// Which strokes are in the line, in what order, and which are still in the tray.
import ./stroke { Piece, Stroke }

pub type Pile = line | tray

pub spec fn uses(pieces: [Piece], stroke: Stroke) -> Int {
  pieces.count(piece => piece.stroke == stroke)
}

// Whether every piece is one of these strokes, and no stroke comes twice.
pub spec fn is_drawn_from(pieces: [Piece], dealt: [Stroke]) -> Bool {
  every i, piece in pieces {
    dealt.has(piece.stroke) and every j in 0..i { pieces[j].stroke != piece.stroke }
  }
}

// All the other pieces, in their order and turned as they are.
pub spec fn without(pieces: [Piece], stroke: Stroke) -> [Piece] {
  pieces.filter(piece => piece.stroke != stroke)
}

// Whether `after` is `before`, with that one stroke turned as `piece` says if it's there.
spec fn is_turned(before: [Piece], after: [Piece], piece: Piece) -> Bool {
  after.size == before.size and every i, was in before {
    after[i] == if was.stroke == piece.stroke { piece } else { was }
  }
}

pub type Arrangement {
  pub readonly dealt: List<Stroke>,
  pub readonly line: List<Piece>,
  pub readonly tray: List<Piece>,
}
  // Each stroke that was dealt is in exactly one place, and there are no others.
  claim every stroke: Stroke {
    uses(@line, stroke) + uses(@tray, stroke) == if @dealt.has(stroke) { 1 } else { 0 }
  }

pub proof fn has_no_stroke_twice(arrangement: Arrangement) {
  claim is_drawn_from(arrangement.line, arrangement.dealt)
}

pub proof fn has_empty_tray(arrangement: Arrangement) {
  require every stroke in arrangement.dealt { uses(arrangement.line, stroke) > 0 }
  claim arrangement.tray.is_empty()
}

// The tray is always dealt in the same order, so that it doesn't give the answer away.
pub fn Arrangement.new(dealt: [Stroke]) -> Arrangement {
  claim result.dealt == dealt and result.line.is_empty()
  claim every piece in result.tray { not piece.is_reversed and not piece.is_mirrored }
  claim every i in 1..result.tray.size {
    Int(result.tray[i - 1].stroke) <= Int(result.tray[i].stroke)
  }

  var tray = List<Piece>()
  for stroke in dealt {
    if not tray.any(piece => piece.stroke == stroke) { tray.push(Piece { stroke }) }
  }

  tray.sort_by(piece => Int(piece.stroke))
  Arrangement { dealt, line: [], tray }
}

// These pieces, laid in order. Any that weren't dealt are left out.
pub fn laid(dealt: [Stroke], pieces: [Piece]) -> Arrangement {
  claim result.dealt == dealt
  claim every piece in result.line { pieces.has(piece) }
  claim if is_drawn_from(pieces, dealt) { result.line == pieces }

  var arrangement = Arrangement(dealt)
  for piece in pieces { arrangement.put_last(piece, :line) }
  arrangement
}

// The same, with the strokes that are left sorted and turned as they are in `tray`.
pub fn resumed(dealt: [Stroke], line: [Piece], tray: [Piece]) -> Arrangement {
  claim result.dealt == dealt and result.line == laid(dealt, line).line

  var arrangement = laid(dealt, line)
  for piece in tray {
    if arrangement.line.all(other => other.stroke != piece.stroke) {
      arrangement.put_last(piece, :tray)
    }
  }

  arrangement
}

pub fn Arrangement.pile(self, pile: Pile) -> read List<Piece> {
  if pile == :line { @line } else { @tray }
}

// Moves a stroke from wherever it is, and turns it as `piece` says. It then has `index` others
// before it in the pile, or all of them if there are fewer.
pub fn Arrangement.put(edit self, piece: Piece, pile: Pile, index: Size) {
  claim @dealt == old @dealt
  claim if @dealt.has(piece.stroke) {
    @pile(pile).get(min(index, @pile(pile).size - 1)) == piece
  } else {
    identical(self, old self)
  }

  // The other strokes keep their piles, their order and their turning.
  claim without(@line, piece.stroke) == without(old @line, piece.stroke)
  claim without(@tray, piece.stroke) == without(old @tray, piece.stroke)

  if not @dealt.has(piece.stroke) { return }
  @line.retain(other => other.stroke != piece.stroke)
  @tray.retain(other => other.stroke != piece.stroke)
  match pile {
    :line => @line.insert(min(index, @line.size), piece)
    :tray => @tray.insert(min(index, @tray.size), piece)
  }
}

pub fn Arrangement.put_last(edit self, piece: Piece, pile: Pile) {
  claim @dealt == old @dealt
  spec line = without(old @line, piece.stroke)
  spec tray = without(old @tray, piece.stroke)
  claim if @dealt.has(piece.stroke) {
    match pile {
      :line => @line == line + [piece] and @tray == tray
      :tray => @line == line and @tray == tray + [piece]
    }
  } else {
    identical(self, old self)
  }

  @put(piece, pile, @pile(pile).size)
}

// Sends the rest of the line back to the tray.
pub fn Arrangement.keep_first(edit self, count: Size) {
  require count <= @line.size
  claim @dealt == old @dealt and @line == (old @line)[..count]
  claim @tray == old @tray + (old @line)[count..]

  @tray.extend(@line[count..])
  @line.truncate(count)
}

pub fn Arrangement.piece(self, stroke: Stroke) -> Piece? {
  claim (result is not none) == @dealt.has(stroke)
  claim if result is some(found) {
    found.stroke == stroke and (@line.has(found) or @tray.has(found))
  }

  (@line + @tray).first_where(piece => piece.stroke == stroke)
}

// Turns a stroke as `piece` says, and leaves it where it is.
pub fn Arrangement.turn(edit self, piece: Piece) {
  claim @dealt == old @dealt
  claim is_turned(old @line, @line, piece) and is_turned(old @tray, @tray, piece)

  turn_in(edit @line, piece)
  turn_in(edit @tray, piece)
}

fn turn_in(edit pieces: List<Piece>, piece: Piece) {
  claim is_turned(old pieces, pieces, piece)
  claim every stroke: Stroke { uses(pieces, stroke) == uses(old pieces, stroke) }

  for i in 0..pieces.size {
    if pieces[i].stroke == piece.stroke { pieces[i] = piece }
  }
}
