// Joins strokes end to end. All of this is in whole numbers, so nothing is ever rounded.
import ./fraction { Fraction, Positive }
import ./plane { Heading, Point }
import ./stroke { Piece }

// The pen at one moment. Its position and its width are both counted in `parts` of a page unit.
pub data Pen { at: Point, heading: Heading, width: Positive, parts: Positive = 1 }

pub fn Pen.exact_width(self) -> Fraction { Fraction { top: @width, bottom: @parts } }

fn Pen.about_face(self) -> Pen { Pen { ..self, heading: @heading.turned(:west) } }

// Two pens match if they have the same position, direction and width.
pub spec fn matches(a: Pen, b: Pen) -> Bool {
  a.at.x * b.parts == b.at.x * a.parts
    and a.at.y * b.parts == b.at.y * a.parts
    and a.heading == b.heading
    and a.width * b.parts == b.width * a.parts
}

// A piece on the page: its stroke is mirrored if need be, turned to `facing`, scaled, and moved so
// that its thin end is at `origin`. The origin is counted in `scale.bottom` parts of a page unit.
pub data Placement { piece: Piece, origin: Point, facing: Heading, scale: Fraction }

// Mirrors and turns a point of the stroke.
pub fn Placement.orient(self, point: Point) -> Point {
  (if @piece.is_mirrored { point.mirrored() } else { point }).turned(@facing)
}

// The way from the thin end to the thick one, in the same parts as the origin.
fn Placement.span(self) -> Point {
  @orient(Point { x: @piece.stroke.x, y: @piece.stroke.y }).times(@scale.top)
}

fn turn_of(piece: Piece) -> Heading {
  if piece.is_mirrored { piece.stroke.turn.mirrored() } else { piece.stroke.turn }
}

fn Placement.thin_end(self) -> Pen {
  Pen {
    at: @origin,
    heading: @facing,
    width: @piece.stroke.thin * @scale.top,
    parts: @scale.bottom,
  }
}

fn Placement.thick_end(self) -> Pen {
  Pen {
    at: @origin.plus(@span()),
    heading: @facing.turned(turn_of(@piece)),
    width: @piece.stroke.thick * @scale.top,
    parts: @scale.bottom,
  }
}

pub fn Placement.entry(self) -> Pen {
  if @piece.is_reversed { @thick_end().about_face() } else { @thin_end() }
}

pub fn Placement.exit(self) -> Pen {
  if @piece.is_reversed { @thin_end().about_face() } else { @thick_end() }
}

// A placed piece, with where the pen enters it and leaves it.
pub type Link { pub readonly placement: Placement, pub readonly entry: Pen, pub readonly exit: Pen }
  claim @entry == @placement.entry() and @exit == @placement.exit()
  // A reversed piece is the same stroke, walked backward.
  claim if @placement.piece.is_reversed {
    has_shape(@placement, @exit, @entry, -1)
  } else {
    has_shape(@placement, @entry, @exit, 1)
  }

// One step in this direction. These rules share no turning or mirroring with the code.
spec fn step(heading: Heading) -> (Int, Int) {
  match heading {
    :east => (1, 0)
    :south => (0, 1)
    :west => (-1, 0)
    :north => (0, -1)
  }
}

// Whether two pens are the ends of the stroke as its table gives it, at the placement's scale, and
// bent to the other side if it's mirrored. `way` is -1 if they both face back along it.
spec fn has_shape(placement: Placement, thin: Pen, thick: Pen, way: Int) -> Bool {
  (stroke, scale) = (placement.piece.stroke, placement.scale)
  side = if placement.piece.is_mirrored { -1 } else { 1 }
  (across, down) = step(thin.heading)
  (x, y) = (way * stroke.x * scale.top, way * side * stroke.y * scale.top)
  (onward, aside) = (step(stroke.turn).0, side * step(stroke.turn).1)
  thin.parts == thick.parts == scale.bottom
    and thin.width == stroke.thin * scale.top
    and thick.width == stroke.thick * scale.top
    and thick.at.x - thin.at.x == x * across - y * down
    and thick.at.y - thin.at.y == x * down + y * across
    and step(thick.heading) == (onward * across - aside * down, onward * down + aside * across)
}

// Scales, turns and moves a piece so that it carries on from the pen.
fn place(piece: Piece, pen: Pen) -> Placement {
  scale = Fraction { top: pen.width, bottom: pen.parts * piece.first_width() }
  origin = pen.at.times(piece.first_width())
  if not piece.is_reversed {
    return Placement { piece, origin, facing: pen.heading, scale }
  }

  // A reversed piece has its thick end at the pen, so its origin is a whole span away.
  facing = pen.heading.turned(:west).turned(turn_of(piece).mirrored())
  span = Placement { piece, origin, facing, scale }.span()
  Placement { piece, origin: origin.plus(span.times(-1)), facing, scale }
}

pub fn attach(piece: Piece, pen: Pen) -> Link {
  claim result.placement.piece == piece
  claim matches(pen, result.entry)

  // The width changes by exactly the piece's growth, and only a reversed piece narrows it.
  spec before = pen.width * result.exit.parts
  spec after = result.exit.width * pen.parts
  claim after * piece.first_width() == before * piece.last_width()
  claim if piece.is_reversed { after < before } else { after > before }

  placement = place(piece, pen)
  Link { placement, entry: placement.entry(), exit: placement.exit() }
}

// Whether the links are just these pieces, in order, and each starts where the pen was left.
pub spec fn is_chain(links: [Link], start: Pen, pieces: [Piece]) -> Bool {
  links.size == pieces.size
    and (every i in 0..pieces.size { links[i].placement.piece == pieces[i] })
    and (links.is_empty() or matches(start, links[0].entry))
    and every i in 1..links.size { matches(links[i - 1].exit, links[i].entry) }
}

// Lays the pieces one after another, from where the pen leaves the name.
pub fn lay(start: Pen, pieces: [Piece]) -> List<Link> {
  claim is_chain(result, start, pieces)

  var links = List<Link>()
  for piece in pieces { links.push(attach(piece, pen_after(start, links))) }

  links
}

pub fn pen_after(start: Pen, links: [Link]) -> Pen { links.last()?.exit else start }
