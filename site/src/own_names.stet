// The signatures that were made for the player's own names, as the Copybook lists them.
import unicode
import ./commission { Commission }
import ./outline
import ./plane { Point }
import ./stroke { Piece }

// A line that was stored as a signature. The judge hasn't seen it yet.
pub data Candidate { order: Commission, line: List<Piece> }

// `name` and `flourish` are SVG paths.
pub data Picture { name: Text, flourish: Text, seal: Point }

// `signed` goes by the puzzle's key, and has the sheets too. They go by name, strokes and seed.
pub fn candidates(signed: Map<Text, List<Piece>>) -> List<Candidate> {
  var found = List<Candidate>()
  for key, line in signed {
    if commission.from_key(key) is some(order) { found.push(Candidate { order, line }) }
  }

  found.sorted_by(candidate => {
    order = candidate.order
    (alphabetical(order.name), Text(order.name), order.strokes, order.seed, Int(order.hand))
  })
}

// Leaves out capitals and accents, so that Émile and eve come before Zoë.
fn alphabetical(name: Str) -> List<Char> {
  unicode.nfd(unicode.lower(name)).chars.list().filter(part => unicode.mark_category(part) is none)
}

// This composes the puzzle, which can take most of a second.
pub fn Candidate.picture(self) -> Picture? {
  claim (result is not none)
    == (@order.puzzle() is some(made) and made.signed_with(@line) is not none)

  made = try @order.puzzle()
  flourish = try made.signed_with(@line)
  Picture {
    name: outline.of_runs(made.name.runs + [made.name.lead]),
    flourish: outline.of_run(flourish.dabs),
    seal: made.seal,
  }
}
