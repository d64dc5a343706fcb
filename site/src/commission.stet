// A puzzle that's made to order for someone's own name. All of it fits in a link.
import unicode
import ./composer { StrokeCount }
import ./lettering { Hand }
import ./plane { Point }
import ./puzzle { Puzzle }

const most_letters = 24

// One letter can carry any number of accents, so the bytes need a limit too.
const most_bytes = 200

pub const usual_strokes: StrokeCount = 4

pub data Commission { name: Text, strokes: StrokeCount, seed: Int, hand: Hand }

// Reads the parts of a link. A number that's missing or out of range gets its usual value.
pub fn from_link(name: Str, strokes: Str, seed: Str, hand: Str = "") -> Commission {
  Commission {
    name: tidy(name),
    strokes: StrokeCount.of(strokes.to_int() else 0) else usual_strokes,
    seed: seed.to_int() else 0,
    hand: if hand == "2" { :second } else { :first },
  }
}

pub fn tidy(name: Str) -> Text { unicode.nfc(unicode.words(name).join(" ")) }

// Says why this name can't be signed in this hand, or gives none if it can.
pub fn objection(name: Str, hand: Hand) -> Text? {
  if name.size > most_bytes or unicode.grapheme_count(name) > most_letters {
    return "The page has room for {most_letters} letters."
  }

  _ = lettering.write(name, Point { x: 0, y: 0 }, hand: hand) catch unknown {
    return "The pen can't write “{unknown.letter}”. It knows A to Z, and the commoner accents."
  }

  if name.chars.list().any(unicode.is_letter) { none } else { "A name needs at least one letter." }
}

pub fn Commission.puzzle(self) -> Puzzle? {
  if objection(@name, hand: @hand) is not none { return none }
  composer.compose(@name, @strokes, @seed, hand: @hand) catch _ {
    panic("the name was found to be writable")
  }
}

pub fn Commission.link(self) -> Href {
  match @hand {
    :first => "?name={@name}&strokes={@strokes}&seed={@seed}"
    :second => "?name={@name}&strokes={@strokes}&seed={@seed}&hand=2"
  }
}

// The hand of a new puzzle. A name that both hands write alike keeps the first kind of address.
pub fn hand_for(name: Str) -> Hand {
  origin = Point { x: 0, y: 0 }
  first = lettering.write(name, origin, hand: :first) catch _ { return :second }
  second = lettering.write(name, origin, hand: :second) catch _ { return :second }
  if first == second { :first } else { :second }
}

// The address of a new puzzle, for a seed that was drawn at random.
pub fn new_link(drawn: Commission) -> Href { vetted(drawn).link() }

// An address has to go on setting the same puzzle, so a cluttered one isn't mended, but passed
// over.
fn vetted(drawn: Commission) -> Commission {
  claim result.name == drawn.name and result.strokes == drawn.strokes and result.hand == drawn.hand
  claim if result.puzzle() is some(made) { made.has_clear_spots() }

  var order = drawn
  while order.puzzle() is some(made) and not made.has_clear_spots() { order.seed += 1 }
  order
}
