// The five things that a design needs, to be set as a puzzle.
import ./arrangement { Arrangement, is_drawn_from }
import ./design { Design }
import ./fault { is_clean, is_on_page }
import ./page_size { page }
import ./puzzle { Puzzle, disc, seal_radius }
import ./spot

// `thing` says which of the five is missing.
pub table Lack    | thing: Int | reason: Str {
  too_few_strokes | 1          | "A puzzle needs two strokes or more."
  faulty          | 2          | "A puzzle needs a line with no fault."
  no_spot         | 3          | "A puzzle needs a spot. Place one inside a ring."
  uncircled       | 3          | "A spot isn't circled, and a puzzle needs them all to be."
  seal_off_page   | 4          | "The seal isn't wholly on the page."
  seal_on_name    | 4          | "The seal touches the name."
  seal_on_tail    | 4          | "The seal touches the name's tail."
  crowded         | 5          | "A spot is too close to another, or to the seal, the name or its tail."
}

spec fn has_thing(made: Puzzle, thing: Int) -> Bool {
  line = puzzle.draw(made.name, made.answer).dabs
  seal = disc(made.seal, 28)
  match thing {
    1 => made.answer.size >= 2
    2 => every dab in line { is_clean(dab, made.name.ink) }
    3 => made.spots.size >= 1
      and every center in made.spots { spot.is_circled(made.name.tail + line, disc(center, 8)) }
    4 => is_on_page(seal)
      and (every dab in made.name.ink.dabs { not dab.touches(seal) })
      and (every dab in made.name.tail { not dab.touches(seal) })
    else => made.has_clear_spots()
  }
}

pub spec fn is_fit(made: Puzzle) -> Bool {
  has_thing(made, 1)
    and has_thing(made, 2)
    and has_thing(made, 3)
    and has_thing(made, 4)
    and has_thing(made, 5)
}

pub fn first_lack(of: Design) -> Lack? {
  claim (result is none) == is_fit(of.puzzle())
  claim if result is some(lack) {
    not has_thing(of.puzzle(), lack.thing)
      and every earlier in 1..lack.thing { has_thing(of.puzzle(), earlier) }
  }

  made = of.puzzle()
  if made.answer.size < 2 { return :too_few_strokes }

  verdict = puzzle.judge(made, of.arrangement)
  if verdict.fault is not none { return :faulty }
  if made.spots.is_empty() { return :no_spot }
  if not verdict.spots.all(state => state is :circled(_)) { return :uncircled }

  seal = disc(made.seal, seal_radius)
  if not page.holds(seal) { return :seal_off_page }
  if made.name.ink.touches(seal) { return :seal_on_name }
  if made.name.tail.any(dab => dab.touches(seal)) { return :seal_on_tail }
  if made.has_clear_spots() { none } else { :crowded }
}

// Hints lay all of such an answer, and the judge then finds it signed.
pub spec fn is_won_by_hints(made: Puzzle) -> Bool {
  is_drawn_from(made.answer, made.deal().dealt) and every laid: Arrangement {
    if laid.dealt == made.deal().dealt and laid.line == made.answer {
      if puzzle.judge(made, laid) returns verdict { verdict.is_signed }
    }
  }
}

// Nobody is set a puzzle that can't be won: the five things are enough for the judge.
pub proof fn a_fit_design_is_won_by_hints(of: Design) {
  require is_fit(of.puzzle())
  claim is_won_by_hints(of.puzzle())

  made = of.puzzle()
  arrangement.has_no_stroke_twice(of.arrangement)
  prove is_drawn_from(made.answer, made.deal().dealt)
  prove every laid: Arrangement {
    if laid.dealt == made.deal().dealt and laid.line == made.answer {
      if puzzle.judge(made, laid) returns verdict { verdict.is_signed }
    }
  } by {
    if laid.dealt == made.deal().dealt and laid.line == made.answer { the_answer_signs(made, laid) }
  }
}

proof fn the_answer_signs(made: Puzzle, laid: Arrangement) {
  require is_fit(made) and puzzle.draw(made.name, made.answer).end() == made.seal
  require laid.dealt == made.deal().dealt and laid.line == made.answer
  claim if puzzle.judge(made, laid) returns verdict { verdict.is_signed }

  arrangement.has_empty_tray(laid)
  if puzzle.judge(made, laid) returns verdict {
    prove verdict.flourish == puzzle.draw(made.name, made.answer)
    prove verdict.is_at_seal
  }
}
