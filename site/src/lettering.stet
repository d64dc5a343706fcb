// Writes a name in ink. It uses no font, so the letters that are drawn are the ones that are
// judged.
import unicode
import ./accents { Spacing }
import ./alphabet
import ./chain { Pen }
import ./curve { Knot, Vector }
import ./dab { Dab, grains_in_unit, to_grains }
import ./ink { Ink }
import ./nib_size { NibSize }
import ./plane { Point }
import ./shape

const largest_size = 2.2
const widest_name = 500.0
const slant = 0.36
const hairline = 1.6
const tail_length = 54
const most_accents = 2

// The first hand lets accents run into each other and into their letters. It's kept just as it is,
// since old addresses are written in it. The second keeps them clear, and is the one that new
// puzzles and designs go by.
pub type Hand = first | second

// Each of `runs` is one movement of the pen. `tail` goes from the last letter to `start`, where the
// first stroke is joined. It belongs to the flourish, so it isn't in `ink`.
pub type Lettering {
  pub readonly text: Text,
  pub readonly runs: List<List<Dab>>,
  pub readonly ink: Ink,
  pub readonly tail: List<Dab>,
  pub readonly start: Pen,
}
  // The page draws `runs`, and the judge reads `ink`. They're the same dabs, down to the dot of an
  // i.
  claim @ink.dabs == @runs.flat_map(run => run)
  // The tail ends at just the place and the width at which the line starts.
  claim @start.parts == 1 and @tail.last() is some(end) and shape.is_left_by(end, @start)

pub fn Lettering.moved(self, by: Point) -> Lettering {
  claim result.text == @text
  claim result.ink.dabs == @ink.dabs.map(dab => dab.moved(by))
  claim result.tail == @tail.map(dab => dab.moved(by))
  claim result.start.width == @start.width

  runs = @runs.map(run => run.map(dab => dab.moved(by)))
  proof moved_run_by_run(@runs, runs, by)
  Lettering {
    text: @text,
    runs,
    ink: ink_of(runs),
    tail: @tail.map(dab => dab.moved(by)),
    start: Pen { ..@start, at: @start.at.plus(by.times(@start.parts)) },
  }
}

// The same letters, with a tail that swells to this nib along the same path.
pub fn Lettering.with_nib(self, nib: NibSize) -> Lettering {
  claim result.text == @text and result.runs == @runs and result.ink == @ink
  claim result.start == Pen { ..@start, width: nib.width }
  claim result.tail.size == @tail.size
  claim every i, was in @tail { result.tail[i].x == was.x and result.tail[i].y == was.y }

  start = Pen { ..@start, width: nib.width }
  Lettering { ..copy self, tail: swelling_tail(@tail, start), start }
}

// Swells evenly along `path`, from a hairline to the pen's width. The last dab comes from the pen's
// whole numbers, so that the join doesn't depend on rounding.
fn swelling_tail(path: [Dab], pen: Pen) -> List<Dab> {
  gain = (F64(pen.width) - hairline) / F64(path.size - 1)
  swelling = List.filled_by(path.size - 1, i => {
    Dab { ..path[i], radius: to_grains((hairline + gain * F64(i)) / 2.0) }
  })

  end = pen.at.times(grains_in_unit)
  swelling + [Dab { x: end.x, y: end.y, radius: pen.width * grains_in_unit / 2 }]
}

proof fn moved_run_by_run(before: [List<Dab>], after: [List<Dab>], by: Point) {
  require after.size == before.size
  require every i, run in before { after[i] == run.map(dab => dab.moved(by)) }
  claim after.flat_map(run => run) == before.flat_map(run => run).map(dab => dab.moved(by))

  if before.is_empty() { return }
  last = before.size - 1
  moved_run_by_run(before[..last], after[..last], by)
}

pub data UnknownLetter { letter: Text }

// An accent above a letter is a row's runs `from..to`. Those from `letter_from` up to it are the
// letter, with the join that leads to it and any earlier accent, and it ends at `letter_to`.
type Accent { letter_from: Size, from: Size, to: Size, letter_to: Size = 0, may_stay: Bool }

// Letters that have been set in a row, in the alphabet's own units.
type Row {
  runs: List<List<Knot>> = [],
  accents: List<Accent> = [],
  width: F64 = 0.0,
  exit: Knot? = none,
}

fn shifted(knots: Str, by: Vector) -> List<Knot> {
  curve.parse_knots(knots).map(knot => Knot { ..knot, at: knot.at + by })
}

fn Row.add_runs(edit self, runs: [Text], at: Vector) {
  for run in runs { @runs.push(shifted(run, at)) }
}

fn Row.add(edit self, glyph: alphabet.Glyph) {
  here = Vector { x: @width, y: 0.0 }
  if @exit is some(exit) {
    // With nothing to join, the pen lifts off in a short flick.
    flick = Knot { at: exit.at + Vector { x: 7.0, y: 5.0 }, degrees: 55.0 }
    @runs.push([exit] + if glyph.entry is some(entry) { shifted(entry, here) } else { [flick] })
  }

  @add_runs(glyph.runs, here)
  @exit = if glyph.leads_on { @runs.last()?.last() } else { none }
  @width += F64(glyph.width)
}

// Adds one letter, with any accents that follow it.
fn Row.add_accented(edit self, letter: Str, hand: Hand) {
  parts = unicode.nfd(letter).chars.list()
  (base, marks) = (parts[0], parts[1..])
  is_careful = hand == :second
  if is_careful and marks.size > most_accents { fail UnknownLetter { letter } }
  glyph = alphabet.glyph(base) else fail UnknownLetter { letter }
  is_dotless = not marks.is_empty() and (base == 'i' or (base == 'j' and is_careful))
  (left, letter_from) = (@width, @runs.size)
  @add(if is_dotless { glyph.undotted() } else { glyph })

  middle = left + F64(glyph.width) / 2.0 - 5.0
  top = if unicode.is_upper(base) { 50.0 } else { 20.0 }
  summit = if is_careful { alphabet.summit(base) } else { none }
  var above = List<Accent>(), is_first_above = true
  for mark in marks {
    runs = alphabet.accent(mark) else fail UnknownLetter { letter }
    if mark == alphabet.cedilla {
      @add_runs(runs, Vector { x: middle, y: 0.0 })
      continue
    }

    if is_careful
        and is_first_above
        and mark == alphabet.caron
        and alphabet.tick(base) is some(tick) {
      @add_runs([tick.run], Vector { x: left, y: 0.0 })
      @width += F64(tick.room)
    } else {
      from = @runs.size
      @add_runs(runs, Vector { x: summit.map(x => left + F64(x)) else middle, y: top })
      above.push(Accent {
        letter_from,
        from,
        to: @runs.size,
        may_stay: is_first_above and summit is none,
      })
    }

    is_first_above = false
  }

  for accent in above { @accents.push(Accent { ..accent, letter_to: @runs.size }) }
}

// Where the alphabet's units fall on the page.
type Frame { origin: Vector, size: F64 }

fn Frame.dab(self, point: Vector, width: F64) -> Dab {
  at = @origin + Vector { x: point.x + point.y * slant, y: -point.y } * @size
  Dab { x: to_grains(at.x), y: to_grains(at.y), radius: to_grains(width / 2.0) }
}

fn Frame.follow(self, knots: [Knot]) -> List<Vector> { curve.follow(knots, hairline / 2.5 / @size) }

// A pointed pen spreads when it's pulled down, and leaves a hairline on the way up.
fn Frame.shade(self, knots: [Knot]) -> List<Dab> {
  points = @follow(knots)
  List.filled_by(points.size, i => {
    step = points[min(i + 1, points.size - 1)] - points[max(i - 1, 0)]
    pressure = max(0.0, -step.y / step.length())
    @dab(points[i], hairline + 1.9 * @size * pressure * pressure * pressure)
  })
}

fn ink_of(runs: [List<Dab>]) -> Ink { Ink(runs.flat_map(run => run)) }

fn Frame.settle(self, accent: Accent, edit runs: List<List<Dab>>) {
  settled = accents.settled(
    runs[accent.from..accent.to],
    accent.may_stay,
    ink_of(runs[accent.letter_from..accent.from]),
    ink_of(runs[..accent.letter_from] + runs[accent.letter_to..]),
    Spacing { gap: to_grains(1.0 + 2.0 * @size), slant },
  )
  for i, run in settled { runs[accent.from + i] = run }
}

// Writes `text` with the middle of its baseline near `middle`. A long name is written smaller.
pub fn write(text: Str, middle: Point, hand: Hand) -> Lettering {
  claim if succeeds { result.text == text and result.start.width == 3 }

  var row = Row {}
  for letter in unicode.graphemes(text) { row.add_accented(letter, hand) }
  size = min(largest_size, widest_name / max(row.width, 1.0))

  // The tail's end is fixed first, since the joins need it to be at whole numbers.
  end = Knot { at: Vector { x: row.width + F64(tail_length) / size, y: 6.0 }, degrees: 0.0 }
  start =
    middle.plus(Point { x: (row.width * size / 2.0).to_int_clamped(0, 999) + tail_length, y: -12 })
  offset = Vector { x: end.at.x + end.at.y * slant, y: -end.at.y } * size
  frame = Frame { origin: Vector { x: F64(start.x), y: F64(start.y) } - offset, size }

  var runs = row.runs.map(run => frame.shade(run))
  if hand == :second {
    for accent in row.accents { frame.settle(accent, edit runs) }
  }

  exit = row.exit else Knot { at: Vector { x: row.width, y: 0.0 }, degrees: 20.0 }
  path = frame.follow([exit, end]).map(point => frame.dab(point, hairline))
  pen = Pen { at: start, heading: :east, width: NibSize.medium.width }
  Lettering { text, runs, ink: ink_of(runs), tail: swelling_tail(path, pen), start: pen }
}
