// Finds room for an accent above its letter. It works on the ink, since a hairline doesn't shrink
// with the name, and so an accent that's clear in a short name may not be in a long one.
import ./dab { Dab }
import ./ink { Ink }

// `gap` is the paper that's left under an accent that's moved, in grains.
pub data Spacing { gap: Int, slant: F64 } where gap > 0

fn Spacing.lean(self, rise: Int) -> Int { dab.to_grains(dab.to_units(rise) * @slant) }

spec fn is_clear(accent: [List<Dab>], other: Ink) -> Bool {
  every run in accent {
    every dab in run {
      every near in other.dabs { not near.touches(dab) }
    }
  }
}

// `letter` has any earlier accent in it, and `rest` is the rest of the name. An accent stays where
// it is if it may, and if it's clear of its letter.
pub fn settled(
  accent: [List<Dab>],
  may_stay: Bool,
  letter: Ink,
  rest: Ink,
  spacing: Spacing,
) -> List<List<Dab>> {
  claim is_clear(result, letter)
  claim if may_stay and is_clear(accent, letter) {
    result == accent
  } else {
    is_clear(result, rest)
  }

  if may_stay and not comes_within(accent, letter, 0) { return accent }

  // It goes above the letter, and then a little to one side or further up if a neighbor is there.
  bottom = ink.bounds_of(accent.flat_map(run => run)).bottom
  var rise = bottom - ink.bounds_of(letter.dabs).top + spacing.gap
  loop {
    for side in [0, 1, -1, 2, -2] {
      moved = shifted(accent, spacing.lean(rise) + side * spacing.gap, -rise)
      if not comes_within(moved, letter, 0) and not comes_within(moved, rest, spacing.gap / 2) {
        return moved
      }
    }

    rise += spacing.gap
  }
}

fn shifted(runs: [List<Dab>], across: Int, down: Int) -> List<List<Dab>> {
  runs.map(run => run.map(dab => Dab { ..dab, x: dab.x + across, y: dab.y + down }))
}

fn comes_within(runs: [List<Dab>], other: Ink, margin: Int) -> Bool {
  runs.any(run => run.any(dab => other.touches(Dab { ..dab, radius: dab.radius + margin })))
}
