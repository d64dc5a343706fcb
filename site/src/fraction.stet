// Exact fractions, for scales and widths.

pub type Positive = Int where it > 0

// A fraction isn't kept in lowest terms, so compare two with `equals`.
pub data Fraction { top: Positive, bottom: Positive }

pub spec fn equals(a: Fraction, b: Fraction) -> Bool { a.top * b.bottom == b.top * a.bottom }

pub fn Fraction.to_float(self) -> F64 { F64(@top) / F64(@bottom) }

pub fn Fraction.in_lowest_terms(self) -> Fraction {
  claim equals(result, self)

  divisor = greatest_common_divisor(@top, @bottom)
  Fraction { top: @top / divisor, bottom: @bottom / divisor }
}

// Gives "3/2", or "3" for a whole number.
pub fn Fraction.label(self) -> Text {
  lowest = @in_lowest_terms()
  if lowest.bottom == 1 { "{lowest.top}" } else { "{lowest.top}/{lowest.bottom}" }
}

fn greatest_common_divisor(a: Positive, b: Positive) -> Positive {
  claim a % result == 0 and b % result == 0

  rest = a % b
  if rest == 0 { b } else { greatest_common_divisor(b, rest) }
}
