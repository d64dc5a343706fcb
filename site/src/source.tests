import ./composer { StrokeCount }
import ./lettering { Hand }

test "a key leads back to its own puzzle" (strokes: StrokeCount, seed: Int, hand: Hand) {
  order = Commission { name: each("Jo", "Nguyễn J.-P. d’Été"), strokes, seed, hand }
  expect Source.from_key(Source.made_up(order).key()) == Source.made_up(order)
}

test "a sheet's key and a hand-set puzzle's lead back to theirs too" {
  by_hand = Source.hand_set(setting.from_link("otto", "407782fcbaaf60a8db146"))
  for source in Sheet.all.map(sheet => Source.sheet(sheet)) + [by_hand] {
    expect Source.from_key(source.key()) == source
  }
}

test "a slash in a name or a code sets no puzzle, so it can't borrow another kind's key" {
  expect setting.from_link("Otto", "407782fcbaaf60a8db146").puzzle() is not none
  expect setting.from_link("Otto", "407782fcbaaf60a8db146/1").puzzle() is none
  expect setting.from_link("Ot/to", "407782fcbaaf60a8db146").puzzle() is none
  expect commission.from_link("Jo/3", "3", "2").puzzle() is none
}
