// Makes up a puzzle for any name. It sketches many flourishes at random, picks a handsome one, and
// sets the marks where that one goes. The judge has the last word.
import random
import ./chain { Link }
import ./dab { Dab, grains_in_unit }
import ./ink { Bounds, Ink }
import ./lettering { Hand, Lettering }
import ./page_size { page_height, page_width }
import ./plane { Point }
import ./puzzle { Puzzle, disc, seal_radius, spot_radius }
import ./shape
import ./stroke { Piece, Stroke }

pub type StrokeCount = Int where 3 <= it <= 7

const sketches_wanted = 60
const most_tries = 400
const tries_for_a_stroke = 12

// These are the room that's left round things, in page units.
const page_margin = 40
const name_margin = 16
const mark_margin = 6
const line_margin = 12

// A flourish for a name that's written at (0, 0). It's moved onto the page once it's chosen.
type Sketch { links: List<Link> = [], ink: Ink = Ink([]), bounds: Bounds }

// Gives none if no sketch was good enough. The same arguments always give the same puzzle.
pub fn compose(text: Str, count: StrokeCount, seed: Int, hand: Hand) -> Puzzle? {
  claim if succeeds and result is some(made) { made.is_solvable() }

  name = lettering.write(text, Point { x: 0, y: 0 }, hand: hand)
  var rng = random.stream(seed, text.bytes.sum(byte => Int(byte)))
  var sketches = List<Sketch>()
  for _ in 0..most_tries {
    if sketches.size == sketches_wanted { break }
    sketch = try_sketch(name, count, edit rng) else continue
    if sketch.has_room_for_seal(name) and sketch.spots().size >= count / 2 { sketches.push(sketch) }
  }

  for sketch in sketches.sorted_by(sketch => -sketch.beauty(name)) {
    made = sketch.to_puzzle(text, hand)
    if made.is_solvable() { return made }
  }

  none
}

fn try_sketch(name: Lettering, count: Int, edit rng: random.Rng) -> Sketch? {
  var sketch = Sketch { bounds: ink.bounds_of(name.ink.dabs) }
  var misses = 0
  while sketch.links.size < count {
    stroke = Stroke.all[rng.below(Stroke.all.size)]
    if sketch.links.any(link => link.placement.piece.stroke == stroke) { continue }
    piece = Piece { stroke, is_reversed: rng.chance(0.5), is_mirrored: rng.chance(0.5) }
    misses = if sketch.extend(piece, name) { 0 } else { misses + 1 }
    if misses == tries_for_a_stroke { return none }
  }

  sketch
}

// Adds the piece if it's of a good size, fits the page, and doesn't crowd what's there.
fn Sketch.extend(edit self, piece: Piece, name: Lettering) -> Bool {
  link = chain.attach(piece, chain.pen_after(name.start, @links))
  if link.placement.scale.to_float() < 0.65 { return false }

  dabs = shape.dabs_of(link.placement)
  bounds = @bounds.joined(ink.bounds_of(dabs))
  if not fits_page(bounds) { return false }

  samples = List.filled_by(dabs.size / 12, i => dabs[i * 12])
  if samples.any(dab => name.ink.touches(widened(dab, name_margin))) { return false }

  // A clean crossing is near the earlier ink for only a moment.
  if samples.count(dab => @ink.touches(widened(dab, line_margin))) > 9 { return false }

  @links.push(link)
  @ink = Ink(@ink.dabs + dabs)
  @bounds = bounds
  true
}

fn widened(dab: Dab, margin: Int) -> Dab {
  Dab { ..dab, radius: dab.radius + margin * grains_in_unit }
}

fn fits_page(bounds: Bounds) -> Bool {
  bounds.width() <= (page_width - 2 * page_margin) * grains_in_unit
    and bounds.height() <= (page_height - 2 * page_margin) * grains_in_unit
}

fn Sketch.end(self) -> Point { @ink.dabs[@ink.dabs.size - 1].center() }

// The wax mustn't cover the name, or any of the line but its last stretch.
fn Sketch.has_room_for_seal(self, name: Lettering) -> Bool {
  room = disc(@end(), seal_radius + 2 * mark_margin)
  arrival = @ink.first_touched(room) else return false
  @ink.dabs[arrival..].all(dab => dab.touches(room))
    and not name.ink.touches(room)
    and not name.tail.any(dab => dab.touches(room))
}

// A spot goes in each loop that has room for one.
fn Sketch.spots(self) -> List<Point> {
  @links
    .flat_map(link => shape.eyes_of(link.placement))
    .filter(eye => { not @ink.touches(disc(eye, spot_radius + mark_margin)) })
}

// A flourish looks best if it's large and full of loops, and frames the name rather than trailing
// away from it.
fn Sketch.beauty(self, name: Lettering) -> Int {
  written = ink.bounds_of(name.ink.dabs)
  alongside = @ink.dabs.filter(dab => written.left < dab.x < written.right)
  above = min(alongside.count(dab => dab.y < written.top), 150)
  below = min(alongside.count(dab => dab.y > written.bottom), 300)
  size = (@bounds.width() + @bounds.height()) / grains_in_unit / 2
  lopsidedness = @bounds.middle().x.abs() + @bounds.middle().y.abs()
  above + below + size + 40 * @spots().size - lopsidedness
}

fn Sketch.to_puzzle(self, text: Str, hand: Hand) -> Puzzle {
  shift = Point { x: page_width / 2, y: page_height / 2 }.plus(@bounds.middle().times(-1))
  Puzzle {
    name: lettering.write(text, shift, hand: hand),
    spots: @spots().map(spot => spot.plus(shift)),
    seal: @end().plus(shift),
    answer: @links.map(link => link.placement.piece),
  }
}
