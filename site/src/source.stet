// The three kinds of puzzle, and the key that each one's lines are saved under.
import ./commission { Commission }
import ./puzzle { Puzzle }
import ./setting { Setting }
import ./sheets { Sheet }

// What sets a puzzle: a sheet of the Copybook, an order for an own name, or someone's design.
pub type Source = sheet(Sheet) | made_up(Commission) | hand_set(Setting)

// Gives none for an address that has no puzzle. Making one up can take most of a second.
pub fn Source.puzzle(self) -> Puzzle? {
  match self {
    :sheet(sheet) => sheet.puzzle()
    :made_up(order) => order.puzzle()
    :hand_set(order) => order.puzzle()
  }
}

pub fn Source.link(self) -> Href {
  match self {
    :sheet(sheet) => sheet.link()
    :made_up(order) => order.link()
    :hand_set(order) => order.link()
  }
}

// Keys are stored, so they can't change. Two kinds can't have the same key, since they have
// different numbers of slashes: none for a sheet, one for a hand-set puzzle, and two or three for a
// made-up one. A name or a code that has a slash of its own sets no puzzle.
pub fn Source.key(self) -> Text {
  match self {
    :sheet(sheet) => sheet.name
    :hand_set(order) => "{order.name}/{order.code}"
    :made_up(order) => match order.hand {
      :first => "{order.name}/{order.strokes}/{order.seed}"
      :second => "{order.name}/{order.strokes}/{order.seed}/2"
    }
  }
}

// Gives none for a key that no address has, since no link could lead to what's saved under it.
pub fn Source.from_key(key: Str) -> Source? {
  claim if result is some(found) { found.key() == key }

  source: Source = match key.split('/').list() {
    [name] => :sheet(try Sheet.from_name(name))
    [name, code] => :hand_set(setting.from_link(name, code))
    [name, strokes, seed] => :made_up(commission.from_link(name, strokes, seed))
    [name, strokes, seed, hand] => :made_up(commission.from_link(name, strokes, seed, hand: hand))
    else => return none
  }

  if source.key() == key { source } else { none }
}
