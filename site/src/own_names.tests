// The order of the Copybook's entries. copybook.tests has what its shelves show.
import unicode
import ./samples { hand_set_key, jo_answer, oval, ten_strokes, twirl, whip }

fn keys_in_order(keys: [Str]) -> List<Text> {
  candidates(Map.of(keys, key => (Text(key), jo_answer))).map(candidate => candidate.source.key())
}

test "they go by name, then strokes, then seed" {
  keys: List<Str> = [
    "Ada/7/1",
    "Emile/3/1",
    "Émile/3/0",
    "eve/3/1",
    "Jo/3/-7",
    "Jo/3/2",
    "Jo/3/10",
    "Jo/4/1",
    "Jo Ann/3/1",
    "Joe/3/1",
    "Zoë/3/1",
  ]
  expect keys_in_order(keys.reversed()) == keys.map(key => Text(key))
}

expect keys_in_order(["otto", "", "Jo/3", "Jo/9/1", "Jo/3/01", " Jo/3/1", "Jo/3/1/1"]) == []

test "those that were set by hand follow that name's made-up ones, by strokes and then address" {
  (short, other) = (hand_set_key([twirl, whip], [(50, 50)]), hand_set_key([whip, oval], [(60, 50)]))
  keys: List<Text> = [
    "Ada/7/1",
    "Otto/3/9",
    "Otto/7/1",
    "Otto/7/1/2",
    min(short, other),
    max(short, other),
    hand_set_key(jo_answer, []),
    hand_set_key(ten_strokes(), []),
    "otto/3/1",
  ]
  expect keys_in_order(keys.reversed().map(key => key[..])) == keys
}

// Whether both parts of the Copybook put these names back in this order.
fn are_in_order(names: List<Text>) -> Bool {
  keys = names.map(name => "{name}/3/1")
  layout = Layout { middle: Point { x: 600, y: 400 }, line: jo_answer }
  entries = designs(Map.of(names.reversed(), name => (Text(name), layout)))
  keys_in_order(keys.reversed().map(key => key[..])) == keys
    and entries.map(entry => entry.label()) == names
}

test "every character that a name can have sorts as one on a plain keyboard" {
  set_time_limit(120s)

  plains = "abcdefghijklmnopqrstuvwxyz-.'".chars.list()
  var tried = 0
  for code in 0x80..0x3000 {
    letter = Char.of(code) else continue
    name = "A{letter}b"
    if unicode.mark_category(letter) is not none or commission.tidy(name) != name { continue }
    if commission.objection(name, hand: :second) is not none { continue }
    expect plains.any(plain => are_in_order(["A{plain}a", name, "A{plain}c"]))
    tried += 1
  }

  expect tried > 200
}

test "of names that then tie, the one with ' or i comes first, whatever the capitals" {
  (plain, other) = each(("'", "’"), ("i", "ı"))
  expect are_in_order(["A{plain}b", "a{plain}b", "A{other}b", "a{other}b"])
}
