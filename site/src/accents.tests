import ./dab { Dab }
import ./ink { Ink }
import ./lettering
import ./plane { Point }

// The runs of a name, as they're written for a new puzzle.
fn written(name: Str) -> List<List<Dab>> {
  made = lettering.write(name, Point { x: 600, y: 400 }) catch _ { panic("it can't be written") }
  made.runs
}

fn dabs(runs: [List<Dab>]) -> List<Dab> { runs.flat_map(run => run) }

fn touch(these: [List<Dab>], those: [List<Dab>]) -> Bool {
  others = Ink(dabs(those))
  dabs(these).any(dab => others.touches(dab))
}

// The last accent of each of these is the name's last one or two runs.
test "the last accent stands clear of the rest of the name" {
  (name, count) =
    each(("Nguyễ", 1), ("Trầ", 1), ("Šť", 1), ("Veľ", 1), ("ĺ", 1), ("ĥ", 2), ("ĵ", 2))
  runs = written(name)
  expect not touch(runs[runs.size - count..], runs[..runs.size - count])
}
