// The two things that spoil a flourish: leaving the page, and crossing the name.
import ./dab { Dab }
import ./ink { Ink }
import ./page_size { page }

pub type Offense = leaves_page | crosses_name

// `at` is the position of the offending dab in the line.
pub data Fault { offense: Offense, at: Size }

// The whole of the dab has to be on the page, and not just its center.
pub spec fn is_on_page(dab: Dab) -> Bool {
  dab.radius <= dab.x <= 120_000 - dab.radius and dab.radius <= dab.y <= 80_000 - dab.radius
}

spec fn is_on_name(dab: Dab, name: Ink) -> Bool {
  any written in name.dabs { written.touches(dab) }
}

pub spec fn is_clean(dab: Dab, name: Ink) -> Bool { is_on_page(dab) and not is_on_name(dab, name) }

pub fn first_fault(line: [Dab], name: Ink) -> Fault? {
  claim (result is none) == every dab in line { is_clean(dab, name) }
  claim if result is some(fault) {
    fault.at < line.size and every i in 0..fault.at { is_clean(line[i], name) }
  }

  claim if result is some(fault) {
    match fault.offense {
      :leaves_page => not is_on_page(line[fault.at])
      :crosses_name => is_on_name(line[fault.at], name)
    }
  }

  for at, dab in line {
    if not page.holds(dab) { return Fault { offense: :leaves_page, at } }
    if name.touches(dab) { return Fault { offense: :crosses_name, at } }
  }

  none
}
