// A puzzle, and the verdict on an attempt at it.
import ./arrangement { Arrangement, is_drawn_from, uses }
import ./chain { Link }
import ./dab { Dab, grains_in_unit }
import ./fault { Fault }
import ./ink { Ink }
import ./lettering { Lettering }
import ./plane { Point }
import ./shape
import ./spot { SpotState }
import ./stroke { Piece, Stroke }

pub const spot_radius = 8
pub const seal_radius = 28

// `answer` is one line that works. It says which strokes are dealt, and it's where hints come from,
// but any line that keeps the rules is as good.
pub data Puzzle { name: Lettering, spots: List<Point>, seal: Point, answer: List<Piece> }

pub fn Puzzle.deal(self) -> Arrangement {
  claim result.line.is_empty()
  claim every stroke: Stroke { result.dealt.has(stroke) == (uses(@answer, stroke) > 0) }

  Arrangement(@answer.map(piece => piece.stroke))
}

pub fn disc(center: Point, radius: Int) -> Dab {
  claim result.x == center.x * 100 and result.y == center.y * 100 and result.radius == radius * 100

  Dab {
    x: center.x * grains_in_unit,
    y: center.y * grains_in_unit,
    radius: radius * grains_in_unit,
  }
}

// The paper that has to show round a mark, in page units. It takes in a spot's splashes, and the
// wax.
const clearance = 6

// Whether each spot stands apart from the name, its tail, the seal and the other spots.
pub fn Puzzle.has_clear_spots(self) -> Bool {
  var taken = @name.ink.dabs + @name.tail + [disc(@seal, seal_radius + clearance)]
  for center in @spots {
    room = disc(center, spot_radius + clearance)
    if taken.any(dab => dab.touches(room)) { return false }
    taken.push(room)
  }

  true
}

// Pieces that have been laid on the page. `inks` has each link's dabs, and `dabs` has them all.
pub type Flourish {
  pub readonly links: List<Link>,
  pub readonly inks: List<List<Dab>>,
  pub readonly dabs: List<Dab>,
}
  claim @inks.size == @links.size
  claim every i, link in @links { @inks[i] == shape.dabs_of(link.placement) }
  claim every dabs in @inks { dabs.size > 1 }
  // The draft is drawn from `inks`, and the judge reads `dabs`.
  claim @dabs == @inks.flat_map(dabs => dabs)

pub fn draw(name: Lettering, pieces: [Piece]) -> Flourish {
  claim result.links == chain.lay(name.start, pieces)
  claim chain.is_chain(result.links, name.start, pieces)

  // The ink has no gap or step: each stroke begins with the dab that the one before it ends with.
  claim every i in 1..result.inks.size { result.inks[i].first() == result.inks[i - 1].last() }

  // So does the first, with the dab that the name's tail ends with.
  claim if not pieces.is_empty() { result.inks[0].first() == name.tail.last() }

  links = chain.lay(name.start, pieces)
  inks = links.map(link => shape.dabs_of(link.placement))
  prove every i in 1..inks.size { inks[i].first() == inks[i - 1].last() } by {
    shape.leave_one_dab(
      links[i - 1].exit,
      links[i].entry,
      inks[i - 1][inks[i - 1].size - 1],
      inks[i][0],
    )
  }

  if not pieces.is_empty() {
    proof shape.leave_one_dab(name.start, links[0].entry, name.tail[name.tail.size - 1], inks[0][0])
  }

  Flourish { links, inks, dabs: inks.flat_map(dabs => dabs) }
}

// Where the line ends, rounded down to whole units. That's where a design's seal is.
pub fn Flourish.end(self) -> Point? {
  claim (result is none) == @links.is_empty()
  claim if result is some(at) {
    @dabs.last() is some(dab)
      and at.x * 100 <= dab.x < at.x * 100 + 100
      and at.y * 100 <= dab.y < at.y * 100 + 100
  }

  claim if result is some(at) { is_on_seal(@dabs[@dabs.size - 1], at) }

  @dabs.last()?.center()
}

spec fn Flourish.dabs_before(self, link: Int) -> Int {
  @inks[..link.clamp(0, @inks.size)].sum(dabs => dabs.size)
}

// Whether the dab at this position is one of that piece's.
spec fn Flourish.was_left_by(self, position: Int, piece: Piece) -> Bool {
  any i in 0..@links.size {
    piece == @links[i].placement.piece and @dabs_before(i) <= position < @dabs_before(i + 1)
  }
}

fn Flourish.piece_at(self, position: Size) -> Piece {
  claim @was_left_by(position, result)

  var passed = 0
  for i, dabs in @inks {
    passed += dabs.size
    if position < passed { return @links[i].placement.piece }
  }

  panic("the position is past the end of the line")
}

// A fault's position is in `flourish.dabs`. A spot's counts the name's tail first, since that can
// be part of a ring.
pub data Verdict {
  flourish: Flourish,
  fault: Fault?,
  spots: List<SpotState>,
  is_at_seal: Bool,
  is_signed: Bool,
}

pub fn Verdict.circled_count(self) -> Int { @spots.count(state => state is :circled(_)) }

pub fn Verdict.piece_at_fault(self) -> Piece? {
  claim if @fault is some(fault) {
    result is some(piece) and @flourish.was_left_by(fault.at, piece)
  } else {
    result is none
  }

  @flourish.piece_at((try @fault).at)
}

fn ends_at_seal(dabs: [Dab], seal: Point) -> Bool {
  end = dabs.last() else return false
  disc(seal, seal_radius).touches(Dab { ..end, radius: 0 })
}

spec fn is_on_seal(dab: Dab, seal: Point) -> Bool {
  (across, down) = (dab.x - seal.x * 100, dab.y - seal.y * 100)
  across * across + down * down <= 2800 * 2800
}

pub fn judge(puzzle: Puzzle, arrangement: Arrangement) -> Verdict {
  spec dabs = result.flourish.dabs
  claim result.flourish == draw(puzzle.name, arrangement.line)
  claim chain.is_chain(result.flourish.links, puzzle.name.start, arrangement.line)
  claim result.fault == fault.first_fault(dabs, puzzle.name.ink)
  claim result.spots.size == puzzle.spots.size
  claim every i, center in puzzle.spots {
    (result.spots[i] is :circled(_)) == spot.is_circled(puzzle.name.tail + dabs, disc(center, 8))
  }

  claim result.is_at_seal == (dabs.size > 0 and is_on_seal(dabs[dabs.size - 1], puzzle.seal))
  claim result.is_signed
    == (arrangement.tray.is_empty()
      and (every dab in dabs { fault.is_clean(dab, puzzle.name.ink) })
      and (every state in result.spots { state is :circled(_) })
      and result.is_at_seal)

  // Nobody signs with a stroke left out, or with one used twice.
  claim if result.is_signed {
    every stroke in arrangement.dealt { uses(arrangement.line, stroke) == 1 }
  }

  flourish = draw(puzzle.name, arrangement.line)
  first_fault = fault.first_fault(flourish.dabs, puzzle.name.ink)
  line = Ink(puzzle.name.tail + flourish.dabs)
  spots = puzzle.spots.map(center => spot.state_of(disc(center, spot_radius), line))
  is_at_seal = ends_at_seal(flourish.dabs, puzzle.seal)
  is_signed = arrangement.tray.is_empty()
    and first_fault is none
    and is_at_seal
    and spots.all(state => state is :circled(_))
  Verdict { flourish, fault: first_fault, spots, is_at_seal, is_signed }
}

// The puzzle's strokes, with these laid in order. Any that weren't dealt are left out.
pub fn Puzzle.arranged(self, pieces: [Piece]) -> Arrangement {
  claim result.dealt == @deal().dealt
  claim every piece in result.line { pieces.has(piece) }

  // A line that keeps the rules, as one that was saved does, is laid just as it is.
  claim if is_drawn_from(pieces, result.dealt) { result.line == pieces }

  arrangement.laid(@deal().dealt, pieces)
}

// The same, with the strokes that are left sorted and turned as they are in `tray`.
pub fn Puzzle.resumed(self, line: [Piece], tray: [Piece]) -> Arrangement {
  claim result.dealt == @deal().dealt and result.line == @arranged(line).line

  arrangement.resumed(@deal().dealt, line, tray)
}

pub fn Puzzle.is_solvable(self) -> Bool {
  // The composer's claim goes by this, so it mustn't settle for less than a signature.
  claim result == (@signed_with(@answer) is not none)

  judge(self, @arranged(@answer)).is_signed
}

// The flourish that these pieces make, if it signs the puzzle.
pub fn Puzzle.signed_with(self, pieces: [Piece]) -> Flourish? {
  spec verdict = judge(self, @arranged(pieces))
  claim result == if verdict.is_signed { some(verdict.flourish) } else { none }

  judged = judge(self, @arranged(pieces))
  if judged.is_signed { judged.flourish } else { none }
}
