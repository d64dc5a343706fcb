// The signatures and the designs that were made for the player's own names, as the Copybook lists
// them.
import unicode
import ./commission
import ./design { Layout }
import ./outline
import ./plane { Point }
import ./puzzle { Flourish, Puzzle }
import ./source { Source }
import ./stroke { Piece }

// A line that was stored as an own name's signature. The judge hasn't seen it yet.
pub type Candidate { source: Source, label: Text, place: Place, line: List<Piece> }

// The list goes by each of these in turn, so a name's made-up puzzles come first.
data Place is Ordered { name: NamePlace, is_hand_set: Bool, strokes: Int }

// `name` and `flourish` are SVG paths. Only a design shows its spots.
pub data Picture { name: Text, flourish: Text, seal: Point, spots: List<Point> = [] }

// `signed` goes by the puzzle's key, and has the sheets too.
pub fn candidates(signed: Map<Text, List<Piece>>) -> List<Candidate> {
  var found = List<Candidate>()
  for key, line in signed {
    if candidate_of(key, line) is some(candidate) { found.push(candidate) }
  }

  found.sort_with((a, b) => a.is_before(b))
  found
}

fn candidate_of(key: Str, line: [Piece]) -> Candidate? {
  source = try Source.from_key(key)
  (name, strokes) = match source {
    :sheet(_) => return none
    :made_up(order) => (order.name, Int(order.strokes))
    :hand_set(order) => (order.name, Int((try order.layout()).line.size))
  }

  is_hand_set = source is :hand_set(_)
  Candidate {
    source,
    label: "{name}, {strokes} strokes{if is_hand_set { ", set by hand" } else { "" }}",
    place: Place { name: by_name(name), is_hand_set, strokes },
    line,
  }
}

// Puzzles that have the same place go by seed if they're made up, and then by key.
fn Candidate.is_before(self, other: Candidate) -> Bool {
  if @place != other.place { return @place < other.place }
  if @source is :made_up(mine) and other.source is :made_up(theirs) and mine.seed != theirs.seed {
    return mine.seed < theirs.seed
  }

  @source.key() < other.source.key()
}

type NamePlace = (List<Char>, List<Char>, Text)

// Capitals and accents only break ties, so that Émile and eve come before Zoë. So do ’ and ı, which
// otherwise sort as ' and i.
fn by_name(name: Str) -> NamePlace {
  parts = unicode.nfd(unicode.lower(name)).chars.list()
  letters = parts.filter(part => unicode.mark_category(part) is none)
  (letters.map(sorts_as), letters, name)
}

fn sorts_as(letter: Char) -> Char {
  match letter {
    '’' => '\''
    'ı' => 'i'
    else => letter
  }
}

// This composes the puzzle, which can take most of a second.
pub fn Candidate.picture(self) -> Picture? {
  claim (result is not none)
    == (@source.puzzle() is some(made) and made.signed_with(@line) is not none)

  made = try @source.puzzle()
  picture_of(made, try made.signed_with(@line))
}

fn picture_of(made: Puzzle, flourish: Flourish) -> Picture {
  Picture {
    name: outline.of_runs(made.name.runs + [made.name.tail]),
    flourish: outline.of_run(flourish.dabs),
    seal: made.seal,
  }
}

// What may be listed. It's left out if it turns out to have no picture.
pub type Entry = signature(Candidate) | design(name: Text, Layout)

// The free pages that have a stroke laid, in order of name.
pub fn designs(layouts: Map<Text, Layout>) -> List<Entry> {
  layouts
    .filter((name, layout) => name == commission.tidy(name) and not layout.line.is_empty())
    .keys()
    .sorted_by(name => by_name(name))
    .map(name => Entry.design(name, layouts[name]))
}

pub fn Entry.link(self) -> Href {
  match self {
    :signature(candidate) => candidate.source.link()
    :design(name, _) => design.link(name)
  }
}

pub fn Entry.label(self) -> Text {
  match self {
    :signature(candidate) => candidate.label
    :design(name, _) => name
  }
}

pub fn Entry.picture(self) -> Picture? {
  match self {
    :signature(candidate) => candidate.picture()
    :design(name, layout) => {
      made = (try design.blank(name)).resumed(layout).puzzle()
      Picture { ..picture_of(made, puzzle.draw(made.name, made.answer)), spots: made.spots }
    }
  }
}
