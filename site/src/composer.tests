import ./samples { is_well_set, letters }

test "names of every length get a puzzle of every size" {
  set_time_limit(120s)

  count = StrokeCount(each(3..=7))
  made = compose(each("I", "Ada", "Wilhelmina Montgomery"), count, 1, hand: :first)
    else panic("none was made")
  expect made.deal().tray.size == count and made.spots.size >= count / 2
  expect made.name.ink.dabs.all(dab => 0 < dab.x < 120_000 and 0 < dab.y < 80_000)
}

test "a seed repeats its puzzle, and another gives a different one" {
  expect compose("Ada", 4, 7, hand: :first) == compose("Ada", 4, 7, hand: :first)
  expect compose("Ada", 4, 7, hand: :first)?.answer != compose("Ada", 4, 8, hand: :first)?.answer
}

expect compose("R2", 3, 1, hand: :first) fails lettering.UnknownLetter { letter: "2" }

// Random text is nearly always refused, so this spells names from the letters that the pen knows.
type Spelling = List<u8> where it.size <= 23

test "any name gets a puzzle that lies on the page, and whose answer is laid as it stands" (
  spelling: Spelling,
  count: StrokeCount,
  seed: Int,
  hand: Hand,
) {
  set_time_limit(120s)

  known = "{letters} ễẪťľĥĵ".chars.list()
  text = "J" + spelling.map(pick => "{known[Int(pick) % known.size]}").join("")
  made = compose(text, count, seed, hand: hand) else panic("none was made")
  expect made.name.text == text and made.answer.size == count
  expect made.arranged(made.answer).line == made.answer
  expect is_well_set(made)
}
