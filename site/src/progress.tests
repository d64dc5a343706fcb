// What the page makes of what's stored. Some of that is written out by hand, to pin its form.
import json
import random
import test_tabs { BrowserTab, css, open_blank_tab, open_tab }
import ./helpers { ada_answer, lay, line, listed, marked_nibs, open_ada, open_with, tray }
import ./samples { hook, twirl }

with test_tabs

test "two tabs don't lose each other's signatures" {
  first = open_tab("/?sheet=otto")
  lay(open_ada(), ada_answer)
  first.click("Add the Hook")
  first.click("Add the Twirl")
  expect first.texts(css(".tally")) == ["2/12"]
}

test "a saved line that breaks the rules is put right" {
  tab = open_tab("/")
  pieces = `[{"stroke": "curl"}, {"stroke": "oval"}, {"stroke": "curl"}]`
  tab.store(:local, "growing-flourish", `{"drafts": {"ada": ` + pieces + "}}")
  tab.visit("/?sheet=ada")
  expect line(tab) == ["Curl"] and tray(tab) == ["Sweep"]
}

test "a stored signature that doesn't sign its sheet isn't counted" {
  pieces: List<Piece> = each([twirl], [], [twirl, hook], [hook, twirl.mirrored()], [hook, hook])
  tab = open_with("otto", "signed", pieces)
  expect tab.texts(css(".tally")) == ["0/12"] and not tab.is_visible("Show my signature")
  tab.click("Copybook")
  expect tab.is_visible("Otto") and not tab.is_visible("Otto, signed")
  expect tab.count(css(".copybook .wax")) == 0 and tab.count(css(".copybook .flourish")) == 0
  tab.visit("/")
  expect tab.is_visible("1. Otto")

  tab.click("Add the Hook")
  tab.click("Add the Twirl")
  expect tab.texts(css(".tally")) == ["1/12"]
}

test "a full copybook counts twelve, and loses one if another tab spoils it" {
  var signed = Map.of(Sheet.all, sheet => (Text(sheet.name), sheet.puzzle().answer))
  tab = open_tab("/")
  tab.store(:local, "growing-flourish", `{"signed": ` + json.encode(signed) + "}")
  expect tab.texts(css(".tally")) == ["12/12"]
  tab.reload()
  expect tab.is_visible("1. Otto")

  signed["felix"].reverse()
  tab.store(:local, "growing-flourish", `{"signed": ` + json.encode(signed) + "}")
  expect tab.texts(css(".tally")) == ["11/12"]
  tab.reload()
  expect tab.is_visible("6. Felix")
}

test "progress that can't be read is a fresh start" {
  tab = open_tab("/")
  tab.store(:local, "growing-flourish", each("[", `{"signed": {"otto": [{"stroke": "blot"}]}}`))
  tab.reload()
  expect tab.texts(css(".tally")) == ["0/12"]
  tab.click("Add the Hook")
  tab.click("Add the Twirl")
  expect tab.texts(css(".tally")) == ["1/12"]
}

test "designs that can't be read are a fresh start, and cost no signature" {
  tab = open_tab("/?sheet=otto")
  lay(tab, ["Hook", "Twirl"])
  tab.store(:local, "growing-flourish-designs", "[")
  tab.visit("/?design=Otto")
  lay(tab, ["Curl"])
  tab.reload()
  expect line(tab) == ["Curl"] and tab.texts(css(".tally")) == ["1/12"]
}

test "a design that can't be read doesn't take another with it" {
  middle = `"middle": {"x": 600, "y": 400}`
  damage = each(`"line": [{"stroke": "oval"}], "nib": "huge"`, `"line": [{"stroke": "nope"}]`)
  (ada, otto) = (middle + `, "line": [{"stroke": "hook"}], "nib": "medium"`, "{middle}, {damage}")
  tab = open_blank_tab()
  layouts = `{"layouts": {"Ada": {` + ada + `}, "Otto": {` + otto + "}}}"
  tab.store(:local, "growing-flourish-designs", layouts)
  tab.visit("/?design=Ada")
  expect line(tab) == ["Hook"]
  tab.visit("/?design=Otto")
  expect line(tab) == [] and marked_nibs(tab) == ["Medium"]
  expect listed(tab, ".designs") == ["Ada"]

  tab.click("Add the Curl")
  tab.reload()
  expect line(tab) == ["Curl"]
  tab.visit("/?design=Ada")
  expect line(tab) == ["Hook"] and listed(tab, ".designs") == ["Ada", "Otto"]
}

test "a line that can't be read doesn't take a signature with it" {
  tab = open_blank_tab()
  stored = `{"signed": {"otto": [{"stroke": "hook"}, {"stroke": "twirl"}]}, `
    + `"drafts": {"ada": [{"stroke": "nope"}], "otto": [{"stroke": "nope"}]}}`
  tab.store(:local, "growing-flourish", stored)
  tab.visit("/?sheet=ada")
  expect tab.texts(css(".tally")) == ["1/12"] and line(tab) == []

  tab.visit("/?sheet=ivy")
  tab.click("Hint")
  tab.reload()
  expect tab.texts(css(".tally")) == ["1/12"]
  tab.visit("/?sheet=otto")
  expect line(tab) == []
  tab.click("Show my signature")
  expect line(tab) == ["Hook", "Twirl"]
}

// Sound work of every kind, by the member that it's stored in and its key there.
const sound_work: List<(Str, Str, Str)> = [
  ("drafts", "otto", `[{"stroke": "twirl"}]`),
  ("drafts", "hugo", `[{"stroke": "whip", "is_reversed": true}]`),
  ("trays", "otto", `[{"stroke": "hook", "is_mirrored": true}]`),
  ("trays", "hugo", `[{"stroke": "twirl"}, {"stroke": "noose"}]`),
  ("signed", "otto", `[{"stroke": "hook"}, {"stroke": "twirl"}]`),
  ("signed", "Jo/3/1", `[{"stroke": "twirl"}, {"stroke": "whip"}, {"stroke": "oval"}]`),
  ("layouts", "Ada", `{"middle": {"x": 500, "y": 300}, "line": [{"stroke": "hook"}]}`),
  (
    "layouts",
    "Bo",
    `{"middle": {"x": 600, "y": 400}, "line": [{"stroke": "oval"}], "nib": "fine"}`,
  ),
]

// JSON that's neither a line nor a design.
fn unreadables() -> List<Text> {
  [
    "null",
    "5",
    `"\ud800"`,
    `[{"stroke": "hook"}, {"stroke": "nope"}]`,
    `[{"stroke": "hook", "is_reversed": 1}]`,
    `[{"stroke": "hook", "stroke": "twirl"}]`,
    `{"middle": {"x": 1e400, "y": 400}, "line": [{"stroke": "hook"}]}`,
    `{"middle": {"x": 600, "y": 400}, "spots": [[1, 2]], "line": [{"stroke": "hook"}]}`,
    "[".repeat(20_000) + "]".repeat(20_000),
  ]
}

// Stores the sound work. Each part in `spoiled`, such as "signed" or "signed otto", is replaced by
// `damage`, or left out if there's none.
fn open_spoiled(browser: Str, spoiled: [Text], damage: Text?) -> BrowserTab {
  tab = open_blank_tab(browser: browser)
  for (slot, members) in [
    ("growing-flourish", ["drafts", "trays", "signed"][..]),
    ("growing-flourish-designs", ["layouts"][..]),
  ] {
    stored = members.filter_map(member => {
      items = sound_work.filter(item => item.0 == member).filter_map(((_, key, sound)) => {
        "\"{key}\": {if spoiled.has("{member} {key}") { try damage } else { sound }}"
      })

      "\"{member}\": {if spoiled.has(member) { try damage } else { "\{{items.join(", ")}}" }}"
    })

    tab.store(:local, slot, "\{{stored.join(", ")}}")
  }

  tab
}

// All that shows of that work, before a move is saved in each slot and afterward.
fn shown_around_moves(tab: BrowserTab) -> List<Text> {
  var shown = List<Text>()
  for _ in 0..2 {
    for query in ["sheet=otto", "sheet=hugo", "design=Ada", "design=Bo"] {
      tab.visit("/?{query}")
      shown.push(tab.screen())
    }

    shown.extend(listed(tab, ".copybook"))
    for query in ["sheet=ivy", "design=Eve"] {
      tab.visit("/?{query}")
      tab.press_in("Mirror the Curl", "enter")
    }
  }

  shown
}

test "whatever can't be read, the page is just as if that had never been saved" {
  set_time_limit(120s)

  turn = each(0..unreadables().size)
  var rng = random.new(turn)
  items = sound_work.map(((member, key, _)) => "{member} {key}")
  member = ["drafts", "trays", "signed", "layouts"][turn % 4]
  spoiled = items.filter(_ => rng.chance(0.4)) + if turn < 4 { [Text(member)] } else { [] }
  expect shown_around_moves(open_spoiled("damaged", spoiled, unreadables()[turn]))
    == shown_around_moves(open_spoiled("sound", spoiled, none))
}
