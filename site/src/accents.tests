import unicode
import ./ink { Bounds }
import ./lettering
import ./plane { Point }

// The runs of a name, as they're written for a new puzzle.
fn written(name: Str) -> List<List<Dab>> {
  made = lettering.write(name, Point { x: 600, y: 400 }, hand: :second) catch _ {
    panic("it can't be written")
  }

  made.runs
}

fn dabs(runs: [List<Dab>]) -> List<Dab> { runs.flat_map(run => run) }

fn touch(these: [List<Dab>], those: [List<Dab>]) -> Bool {
  others = Ink(dabs(those))
  dabs(these).any(dab => others.touches(dab))
}

// The last accent of each of these is the name's last one or two runs.
test "the last accent stands clear of the rest of the name" {
  (name, count) =
    each(("Nguyễ", 1), ("Trầ", 1), ("Šť", 1), ("Veľ", 1), ("ĺ", 1), ("ĥ", 2), ("ĵ", 2))
  runs = written(name)
  expect not touch(runs[runs.size - count..], runs[..runs.size - count])
}

const bases = "abcdefghijklmnopqrstuvwxyzıABCDEFGHIJKLMNOPQRSTUVWXYZ-.'"

// The accents that go above a letter.
const marks = "\u{300}\u{301}\u{302}\u{303}\u{308}\u{30a}\u{30c}"

// A hairline doesn't shrink with the name, so a long name is the hardest. These make a name that's
// of the largest size, a middling one, and as small as the longest name, or a little smaller.
const beginnings = ["", "Wilhelmina Montgomery", "M".repeat(23)]

fn is_tick(base: Char, mark: Char) -> Bool { mark == '\u{30c}' and base is 't' | 'd' | 'l' | 'L' }

fn run_count(mark: Char) -> Int {
  if mark is '\u{302}' | '\u{308}' | '\u{30c}' { 2 } else { 1 }
}

fn bounds(runs: [List<Dab>]) -> Bounds { ink.bounds_of(dabs(runs)) }

fn is_above(upper: [List<Dab>], lower: [List<Dab>]) -> Bool {
  bounds(upper).bottom < bounds(lower).top
}

test "any accent is over its letter without touching it, and wholly above a tall one" {
  set_time_limit(120s)

  before = each(beginnings)
  from = written(before).size
  base = each(bases.chars.list())
  for mark in marks.chars {
    if is_tick(base, mark) { continue }
    runs = written("{before}{base}{mark}")[from..]
    (letter, accent) = (runs[..runs.size - run_count(mark)], runs[runs.size - run_count(mark)..])
    expect not touch(accent, letter)
    if unicode.is_letter(base) { expect bounds(accent).top < bounds(letter).top }
    if base is 'b' | 'd' | 'f' | 'h' | 'k' | 'l' | 't' { expect is_above(accent, letter) }
  }
}

test "a second accent is above the first, and touches nothing" {
  set_time_limit(120s)

  before = each(beginnings) + each("l", "T")
  from = written(before).size
  base = each("eijstlO".chars.list())
  first = each(marks.chars.list())
  for second in marks.chars {
    runs = written("{before}{base}{first}{second}")
    upper = runs.size - run_count(second)
    expect not touch(runs[upper..], runs[..upper]) and is_above(runs[upper..], runs[from..upper])

    lower = upper - if is_tick(base, first) { 1 } else { run_count(first) }
    expect not touch(runs[lower..upper], runs[from..lower])
  }
}

test "a tick is small, at the upper right, and touches nothing, whichever letters are beside it" {
  set_time_limit(120s)

  before = each(beginnings)
  base = each("tdlL".chars.list())
  accented = marks.chars.list().flat_map(mark => ["i{mark}", "j{mark}", "t{mark}", "'{mark}"])
  for beside in bases.chars.list().map(letter => "{letter}") + accented + ["ľ", "i\u{308}\u{303}"] {
    (from, at) = (written(before + beside).size, written("{before}{beside}{base}").size)
    runs = written("{before}{beside}{base}\u{30c}{beside}")
    expect not touch(runs[at..at + 1], runs[..at] + runs[at + 1..])

    (tick, letter) = (bounds(runs[at..at + 1]), bounds(runs[from..at]))
    expect tick.height() < letter.height() / 2 and tick.width() < tick.height()
    expect tick.bottom < letter.top + letter.height() / 2 and tick.bottom > letter.top
    expect tick.right > letter.right
  }
}

test "an i or a j loses its dot to any accent" {
  base = each("i", "j")
  mark = each("{marks}\u{327}".chars.list())
  (plain, accented) = (written(base), written("{base}{mark}"))
  expect accented.size == 1 + run_count(mark) and accented[0] == plain[1]
}

fn is_written_as_before(name: Str) -> Bool {
  before = lettering.write(name, Point { x: 600, y: 400 }, hand: :first) catch _ {
    panic("it can't be written")
  }

  before.runs == written(name)
}

test "a letter whose accent was clear of it is written as it was" {
  before = each("", "Wilhelmina Montgomery")
  for base in bases.chars {
    expect is_written_as_before("{before}{base}")
    if base != 'j' { expect is_written_as_before("{before}{base}\u{327}") }
    if base is 'b' | 'd' | 'f' | 'h' | 'j' | 'k' | 'l' | 't' { continue }
    for mark in marks.chars {
      expect is_written_as_before("{before}{base}{mark}") != is_tick(base, mark)
    }
  }
}

test "a letter with more than two accents, or one that the first hand refuses, is refused" {
  refused =
    each("e\u{302}\u{303}\u{301}", "c\u{327}\u{301}\u{308}", "ȷ", "ȷ\u{302}", "t\u{315}", "ệ")
  expect lettering.write(
    "A{refused}",
    Point { x: 0, y: 0 },
    hand: :second,
  ) fails lettering.UnknownLetter { letter: refused }
}

// A space has no ink for an accent to go above, but the form takes one that has accents.
test "a space can have any two accents" {
  (first, second) = (each("{marks}\u{327}".chars.list()), each(marks.chars.list()))
  runs = written("N {first}{second}")
  upper = runs.size - run_count(second)
  expect not touch(runs[upper..], runs[written("N").size..upper])
}
