data Shelves is Json { jars: Map<Text, Int> = Map(), tins: Map<Text, Int> = Map() }

fn kept(text: Str) -> Text? { readable<Shelves>(text).map(shelves => json.encode(shelves)) }

expect kept(each("", "[", "5", "null", `[{"jars": {"a": 1}}]`, `{"jars": {"a": 1}`)) is none

test "a sound item is kept, whatever its name and whatever is beside it" {
  beside = each(
    `"tins": []`,
    `"tins": {"b": "x", "b": "y"}`,
    `"tins": {"\ud800": null}`,
    `"tins": 1, "tins": 2`,
    `"other": [1], "tins": {"b": 1.5}`,
  )
  expect kept("\{{beside}, " + `"jars": {"x": [], "O’\"B\\": 1, "y": {}}}`)
    == `{"jars":{"O’\"B\\":1},"tins":{}}`
}
