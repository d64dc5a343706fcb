// The signatures and the designs that were made for the player's own names, as the Copybook lists
// them.
import unicode
import ./commission { Commission }
import ./design { Layout }
import ./outline
import ./plane { Point }
import ./puzzle { Flourish, Puzzle }
import ./setting { Setting }
import ./stroke { Piece }

// What sets the puzzle for an own name.
pub type Order = made_up(Commission) | hand_set(Setting, strokes: Int)

fn order_of(key: Str) -> Order? {
  if commission.from_key(key) is some(order) { return :made_up(order) }
  order = try setting.from_key(key)
  :hand_set(order, (try order.layout()).line.size)
}

pub fn Order.key(self) -> Text {
  match self {
    :made_up(order) => order.key()
    :hand_set(order, _) => order.key()
  }
}

pub fn Order.link(self) -> Href {
  match self {
    :made_up(order) => order.link()
    :hand_set(order, _) => order.link()
  }
}

pub fn Order.label(self) -> Text {
  match self {
    :made_up(order) => "{order.name}, {order.strokes} strokes"
    :hand_set(order, strokes) => "{order.name}, {strokes} strokes, set by hand"
  }
}

fn Order.puzzle(self) -> Puzzle? {
  match self {
    :made_up(order) => order.puzzle()
    :hand_set(order, _) => order.puzzle()
  }
}

// A name's made-up puzzles come first, by strokes and seed, and then those that were set by hand,
// by strokes and address.
fn Order.place(self) -> (NamePlace, Bool, Int, Int, Text) {
  match self {
    :made_up(order) => (by_name(order.name), false, order.strokes, order.seed, order.key())
    :hand_set(order, strokes) => (by_name(order.name), true, strokes, 0, order.code)
  }
}

// A line that was stored as a signature. The judge hasn't seen it yet.
pub data Candidate { order: Order, line: List<Piece> }

// `name` and `flourish` are SVG paths. Only a design shows its spots.
pub data Picture { name: Text, flourish: Text, seal: Point, spots: List<Point> = [] }

// `signed` goes by the puzzle's key, and has the sheets too.
pub fn candidates(signed: Map<Text, List<Piece>>) -> List<Candidate> {
  var found = List<Candidate>()
  for key, line in signed {
    if order_of(key) is some(order) { found.push(Candidate { order, line }) }
  }

  found.sorted_by(candidate => candidate.order.place())
}

type NamePlace = (List<Char>, List<Char>, Text)

// Capitals and accents only break ties, so that Émile and eve come before Zoë. So do ’ and ı, which
// otherwise sort as ' and i.
fn by_name(name: Str) -> NamePlace {
  parts = unicode.nfd(unicode.lower(name)).chars.list()
  letters = parts.filter(part => unicode.mark_category(part) is none)
  (letters.map(sorts_as), letters, name)
}

fn sorts_as(letter: Char) -> Char {
  match letter {
    '’' => '\''
    'ı' => 'i'
    else => letter
  }
}

// This composes the puzzle, which can take most of a second.
pub fn Candidate.picture(self) -> Picture? {
  claim (result is not none)
    == (@order.puzzle() is some(made) and made.signed_with(@line) is not none)

  made = try @order.puzzle()
  picture_of(made, try made.signed_with(@line))
}

fn picture_of(made: Puzzle, flourish: Flourish) -> Picture {
  Picture {
    name: outline.of_runs(made.name.runs + [made.name.lead]),
    flourish: outline.of_run(flourish.dabs),
    seal: made.seal,
  }
}

// What may be listed. It's left out if it turns out to have no picture.
pub type Entry = signature(Candidate) | design(name: Text, Layout)

// The free pages that have a stroke laid, in order of name.
pub fn designs(layouts: Map<Text, Layout>) -> List<Entry> {
  layouts
    .filter((name, layout) => name == commission.tidy(name) and not layout.line.is_empty())
    .keys()
    .sorted_by(name => by_name(name))
    .map(name => Entry.design(name, layouts[name]))
}

pub fn Entry.link(self) -> Href {
  match self {
    :signature(candidate) => candidate.order.link()
    :design(name, _) => design.link(name)
  }
}

pub fn Entry.label(self) -> Text {
  match self {
    :signature(candidate) => candidate.order.label()
    :design(name, _) => name
  }
}

pub fn Entry.picture(self) -> Picture? {
  match self {
    :signature(candidate) => candidate.picture()
    :design(name, layout) => {
      made = (try design.blank(name)).resumed(layout).puzzle()
      Picture { ..picture_of(made, puzzle.draw(made.name, made.answer)), spots: made.spots }
    }
  }
}
