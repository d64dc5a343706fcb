expect Fraction { top: 36, bottom: 24 }.label() == "3/2"
expect Fraction { top: 36, bottom: 12 }.label() == "3"
expect Fraction { top: 7, bottom: 9 }.label() == "7/9"

test "nothing divides both halves of a fraction in lowest terms" (top: u8, bottom: u8) {
  lowest = Fraction { top: Int(top) + 1, bottom: Int(bottom) + 1 }.in_lowest_terms()
  for divisor in 2..=256 {
    expect lowest.top % divisor != 0 or lowest.bottom % divisor != 0
  }
}
