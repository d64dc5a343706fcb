// A puzzle that's been set by hand. All of it fits in a link, as a name and a code.
import ./commission
import ./design { Design, Layout }
import ./fitness
import ./nib_size { NibSize }
import ./plane { Point }
import ./puzzle { Puzzle }
import ./stroke { Piece, Stroke }

pub data Setting { name: Text, code: Text }

pub fn from_link(name: Str, code: Str) -> Setting { Setting { name: commission.tidy(name), code } }

// A code's first number counts its places, and has this added to it. There are at most 13 places,
// so the codes that were given out before there were nibs are just those of Medium.
table mark_of(nib: NibSize) -> Int {
  :medium => 0
  :fine   => 16
  :broad  => 32
}

// The tray isn't in the code, and nor is the order in which the spots were placed.
pub fn of(made: Design) -> Setting {
  places = [made.middle] + made.spots.sorted_by(spot => (spot.x, spot.y))
  numbers = [mark_of(made.nib) + places.size]
    + places.flat_map(at => [at.x, at.y])
    + made.arrangement.line.map(number_of)
  Setting { name: made.text(), code: scrambled(numbers) }
}

pub proof fn the_order_of_spots_makes_no_difference(a: Design, b: Design) {
  require a.text() == b.text() and a.middle == b.middle and a.arrangement.line == b.arrangement.line
  require a.nib == b.nib and is_permutation(a.spots, b.spots)
  claim of(a) == of(b)
}

pub fn Setting.link(self) -> Href { "?set={@name}&code={@code}" }

// Gives none unless this is just the address of a design that has the five things.
pub fn Setting.puzzle(self) -> Puzzle? {
  claim if result is some(made) { fitness.is_fit(made) and fitness.is_won_by_hints(made) }

  found = (try design.blank(@name)).resumed(try @layout())

  // An address that had to be put right isn't this design's.
  if of(found) == self { puzzle_if_fit(found) } else { none }
}

fn puzzle_if_fit(found: Design) -> Puzzle? {
  claim if result is some(made) { fitness.is_fit(made) and fitness.is_won_by_hints(made) }

  if fitness.first_lack(found) is not none { return none }
  proof fitness.a_fit_design_is_won_by_hints(found)
  found.puzzle()
}

// What the code says, which may break any rule.
pub fn Setting.layout(self) -> Layout? {
  numbers = try unscrambled(@code)
  first = try numbers.first()
  count = first % 16
  nib = try NibSize.all.first_where(size => mark_of(size) + count == first)
  if count == 0 or numbers.size <= 2 * count { return none }

  places = List.filled_by(count, i => Point { x: numbers[2 * i + 1], y: numbers[2 * i + 2] })
  var line = List<Piece>()
  for number in numbers[2 * count + 1..] { line.push(try piece_of(number)) }
  Layout { middle: places[0], spots: places[1..], line, nib }
}

fn number_of(piece: Piece) -> Int {
  4 * Int(piece.stroke) + 2 * Int(piece.is_reversed) + Int(piece.is_mirrored)
}

fn piece_of(number: Int) -> Piece? {
  Piece {
    stroke: try Stroke.all.get(number / 4),
    is_reversed: number / 2 % 2 == 1,
    is_mirrored: number % 2 == 1,
  }
}

// Each number takes three hex digits, and is masked by those before it. So a stroke doesn't look
// the same from one address to the next.
const digits = 3
const numbers_in_code = 4096

fn mask(before: Int) -> Int { before * 2531 + 1013 }

fn scrambled(numbers: [Int]) -> Text {
  var code = "", before = 0
  for number in numbers {
    before = (number + mask(before)).floor_mod(numbers_in_code)
    code.add(before.hex(digits))
  }

  code
}

fn unscrambled(code: Str) -> List<Int>? {
  var numbers = List<Int>(), before = 0
  for chunk in code.bytes.chunks(digits) {
    masked = try (try chunk.utf8()).parse_digits(16)
    numbers.push((masked - mask(before)).floor_mod(numbers_in_code))
    before = masked
  }

  numbers
}
