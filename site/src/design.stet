// A flourish of the player's own: where the name lies, the nib, the line and the spots.
import json { Json }
import ./arrangement { Arrangement, is_drawn_from }
import ./commission
import ./dab { grains_in_unit }
import ./fault { is_on_page }
import ./ink { Bounds }
import ./lettering { Lettering }
import ./nib_size { NibSize }
import ./page_size { page, page_height, page_width }
import ./plane { Point }
import ./puzzle { Puzzle, disc, spot_radius }
import ./stroke { Piece, Stroke }

pub const most_spots = 12

const page_middle = Point { x: page_width / 2, y: page_height / 2 }

// A design as it's stored, which may break any rule.
pub data Layout {
  middle: Point,
  spots: List<Point> = [],
  line: List<Piece> = [],
  tray: List<Piece> = [],
  nib: NibSize = :medium,
}

pub Layout is Json

spec fn fits(spot: Point) -> Bool { 8 <= spot.x <= 1192 and 8 <= spot.y <= 792 }

// The name is written once, about (0, 0), so that moving it can't change its ink. `extent` is the
// box round that and its tail, and `middle` is where the middle of its baseline is on the page.
pub type Design {
  written: Frozen<Lettering>,
  extent: Bounds,
  pub readonly middle: Point,
  pub readonly spots: List<Point>,
  pub readonly arrangement: Arrangement,
  pub readonly nib: NibSize,
}
  claim every dab in @written.ink.dabs { @extent.holds(dab) }
  claim every dab in @written.tail { @extent.holds(dab) }
  claim 0 <= @extent.left + @middle.x * 100 and @extent.right + @middle.x * 100 <= 120_000
  claim 0 <= @extent.top + @middle.y * 100 and @extent.bottom + @middle.y * 100 <= 80_000
  claim @spots.size <= 12 and every spot in @spots { fits(spot) }
  claim @arrangement.dealt == Stroke.all
  claim @written.start.width == @nib.width

// Gives none for a name that a new puzzle can't have.
pub fn blank(name: Str) -> Design? {
  claim (result is none) == (commission.objection(name, hand: :second) is not none)
  claim if result is some(made) { made.text() == name and made.is_blank() }

  if commission.objection(name, hand: :second) is not none { return none }
  written = lettering.write(name, Point { x: 0, y: 0 }, hand: :second) catch _ {
    panic("the name was found to be writable")
  }

  extent = extent_of(written)
  Design {
    written: Frozen.of(written),
    extent,
    middle: page_middle,
    spots: [],
    arrangement: Arrangement(Stroke.all),
    nib: :medium,
  }
}

fn extent_of(written: Lettering) -> Bounds {
  extent = ink.bounds_of(written.ink.dabs).joined(ink.bounds_of(written.tail))
  if not page.surrounds(extent.moved(page_middle)) { panic("a name is larger than the page") }
  extent
}

// The nearest place to `target` at which a box that lies about (0, 0) is wholly on the page.
fn nearest_fit(target: Point, box: Bounds) -> Point {
  Point {
    x: target.x.clamp(
      (-box.left).ceil_div(grains_in_unit),
      (page.right - box.right).floor_div(grains_in_unit),
    ),
    y: target.y.clamp(
      (-box.top).ceil_div(grains_in_unit),
      (page.bottom - box.bottom).floor_div(grains_in_unit),
    ),
  }
}

pub fn link(name: Str) -> Href { "?design={name}" }

pub fn Design.text(self) -> Text { @written.text }

pub fn Design.is_blank(self) -> Bool {
  @middle == page_middle and @spots.is_empty() and @arrangement.line.is_empty() and @nib == :medium
}

pub fn Design.name(self) -> Lettering {
  claim every dab in result.ink.dabs { is_on_page(dab) }
  claim every dab in result.tail { is_on_page(dab) }
  claim result.start.width == match @nib {
    :fine => 2
    :medium => 3
    :broad => 5
  }

  @written.value.moved(@middle)
}

// The box round the name and its tail.
pub fn Design.box(self) -> Bounds { @extent.moved(@middle) }

// Takes the name toward `target`, as far on each axis as it, its tail and the spots can go.
pub fn Design.move_to(edit self, target: Point) {
  claim @spots.size == old @spots.size
  claim every i, was in old @spots {
    @spots[i].x - @middle.x == was.x - old @middle.x
      and @spots[i].y - @middle.y == was.y - old @middle.y
  }

  claim @arrangement == old @arrangement and @text() == old @text()
  claim @nib == old @nib
  claim min(old @middle.x, target.x) <= @middle.x <= max(old @middle.x, target.x)
  claim min(old @middle.y, target.y) <= @middle.y <= max(old @middle.y, target.y)

  taken = @box().joined(ink.bounds_of(@spots.map(spot => disc(spot, spot_radius))))
  reached = nearest_fit(target, taken.moved(@middle.times(-1)))
  shift = reached.plus(@middle.times(-1))
  @spots = @spots.map(spot => spot.plus(shift))
  @middle = reached
}

// If the wider tail would leave the page, the name steps back. The spots don't go with it, since
// one of them may be at the opposite edge.
pub fn Design.choose_nib(edit self, nib: NibSize) {
  claim @nib == nib and @spots == old @spots and @arrangement == old @arrangement
  claim @text() == old @text() and @written.runs == old @written.runs
  claim if nib == old @nib { identical(self, old self) }
  claim if page.surrounds(@extent.moved(old @middle)) { @middle == old @middle }

  if nib == @nib { return }
  @nib = nib
  @written = Frozen.of(@written.value.with_nib(nib))
  @extent = extent_of(@written.value)
  @middle = nearest_fit(@middle, @extent)
}

// Returns false if the spot doesn't fit on the page, or if there are too many.
pub fn Design.place(edit self, spot: Point) -> Bool {
  claim result == (fits(spot) and old @spots.size < 12)
  claim @spots == if result { old @spots + [spot] } else { old @spots }
  claim @middle == old @middle and @arrangement == old @arrangement and @text() == old @text()
  claim @nib == old @nib

  is_inside = spot_radius <= spot.x <= page_width - spot_radius
    and spot_radius <= spot.y <= page_height - spot_radius
  if not is_inside or @spots.size == most_spots { return false }
  @spots.push(spot)
  true
}

// Why a click did nothing.
pub type Miss = on_name | off_page | too_many

fn squared_distance(a: Point, b: Point) -> Int {
  (a.x - b.x) * (a.x - b.x) + (a.y - b.y) * (a.y - b.y)
}

// Removes the nearest spot if there's one within `reach`, and otherwise places one.
pub fn Design.click(edit self, at: Point, reach: Int) -> Miss? {
  claim @middle == old @middle and @arrangement == old @arrangement and @text() == old @text()
  claim @nib == old @nib
  claim if result is not none { @spots == old @spots }

  nearest = @spots.min_by(spot => squared_distance(spot, at))
  if nearest is some(spot) and squared_distance(spot, at) <= reach * reach {
    @spots.retain(other => other != spot)
    return none
  }

  if @name().ink.touches(disc(at, spot_radius)) { return :on_name }
  if @place(at) { return none }
  if @spots.size == most_spots { :too_many } else { :off_page }
}

// Strokes that come twice are laid once.
pub fn Design.arrange(edit self, line: [Piece], tray: [Piece]) {
  claim if is_drawn_from(line, Stroke.all) { @arrangement.line == line }
  claim @middle == old @middle and @spots == old @spots and @text() == old @text()
  claim @nib == old @nib

  @arrangement = arrangement.resumed(Stroke.all, line, tray)
}

pub fn Design.layout(self) -> Layout {
  Layout {
    middle: @middle,
    spots: @spots,
    line: @arrangement.line,
    tray: @arrangement.tray,
    nib: @nib,
  }
}

// This name, with as much of the layout as keeps the rules.
pub fn Design.resumed(self, layout: Layout) -> Design {
  claim result.text() == @text() and result.nib == layout.nib

  var resumed = Design { ..self, spots: [] }

  // The nib comes first, since it says how near the edge the name may lie.
  resumed.choose_nib(layout.nib)
  resumed.move_to(layout.middle)
  for spot in layout.spots { _ = resumed.place(spot) }
  resumed.arrange(layout.line, layout.tray)
  resumed
}

// The puzzle whose answer is this line, whether or not it's fit to be set.
pub fn Design.puzzle(self) -> Puzzle {
  claim result.name == @name() and result.spots == @spots and result.answer == @arrangement.line
  claim if puzzle.draw(result.name, result.answer).end() is some(end) { result.seal == end }

  name = @name()
  seal = puzzle.draw(name, @arrangement.line).end() else name.start.at
  Puzzle { name, spots: @spots, seal, answer: @arrangement.line }
}
