import random
import test_tabs { BrowserTab, css, open_blank_tab, open_tab, wait }
import ./helpers {
  Piles, lay, line, listed, open_copybook, other_answer, piles, status, tray, two_answers,
}

with test_tabs

test "a signature is laid again after a reload, as one move that Undo takes back" {
  tab = open_tab("/?sheet=otto")
  tab.click("Add the Hook")
  expect not tab.is_visible("Show my signature")
  tab.click("Add the Twirl")
  expect not tab.is_visible("Show my signature")
  tab.click("Start over")
  tab.click("Add the Twirl")
  tab.reload()

  expect tab.is_visible("Show my signature")
  tab.click("Show my signature")
  expect line(tab) == ["Hook", "Twirl"] and status(tab) == "Signed and sealed."
  expect tab.count(css(".quill")) == 1 and tab.count(css(".wax")) == 0
  wait(3s)
  tab.click("Save the signature")
  [file] = tab.downloads() else panic("there should be one download")
  expect file.text().contains("d=\"{helpers.path_of(tab, ".inked")}\"")

  tab.click("Undo")
  expect line(tab) == ["Twirl"] and tray(tab) == ["Hook"] and tab.is_disabled("Undo")
}

fn is_signed(tab: BrowserTab) -> Bool { status(tab) == "Signed and sealed." }

type Step = take_hints | sign_by_hand | take_back | mirror | undo | reload

fn take_step(tab: BrowserTab, step: Step) {
  match step {
    :take_hints => for _ in 0..4 { tab.press("h") }
    :sign_by_hand => {
      // A hint lays a stroke if there's none, so that Start over can be pressed.
      tab.press("h")
      tab.click("Start over")
      lay(tab, other_answer)
    }
    :take_back => tab.press("backspace")
    :mirror => tab.press("m")
    :undo => tab.press("ctrl+z")
    :reload => tab.reload()
  }
}

test "whatever was done, the last line that signed can be laid again, and that costs no work" {
  set_time_limit(120s)

  var steps = Step.all[..] + Step.all + [Step.take_back, Step.mirror]
  var rng = random.new(each(0..3))
  rng.shuffle(edit steps)

  tab = open_tab(two_answers)
  var signature: Piles? = none
  for step in steps {
    take_step(tab, step)
    before = piles(tab)
    if is_signed(tab) { signature = before }
    is_offered = tab.is_visible("Show my signature")
    expect is_offered == (signature is not none and not is_signed(tab))
    if not is_offered { continue }

    tab.click("Show my signature")
    expect piles(tab) == signature and is_signed(tab)
    tab.click("Undo")
    expect piles(tab) == before
  }
}

test "the Copybook leads back to any puzzle that's been signed, with its line as it was left" {
  set_time_limit(120s)

  address = each(
    "/?sheet=hugo",
    "/?name=Jo&strokes=3&seed=1",
    "/?name=Bo&strokes=3&seed=-7",
    "/?name=Bo&strokes=3&seed=9007199254740993",
    "/?name=J.-P. d’Été&strokes=4&seed=0",
    "/?name=otto&strokes=99",
  )
  tab = open_tab(address)
  for _ in 0..4 { tab.press("h") }
  (signed, name) = (piles(tab), helpers.path_of(tab, ".name"))
  tab.press("backspace")
  left = piles(tab)

  tab.visit("/?sheet=ivy")
  open_copybook(tab)
  expect tab.count(css("dialog a:has(.flourish)")) == 1
  tab.click(css("dialog a:has(.flourish)"))
  expect piles(tab) == left and helpers.path_of(tab, ".name") == name
  tab.click("Show my signature")
  expect piles(tab) == signed and is_signed(tab)
}

test "the signature that's laid is the last one, even if another tab made it" {
  set_time_limit(120s)

  (tab, other) = (open_tab(two_answers), open_tab(two_answers))
  take_step(tab, :take_hints)
  first = piles(tab)
  tab.click("Start over")
  take_step(other, :sign_by_hand)
  second = piles(other)
  other.click("Start over")
  tab.click("Show my signature")
  expect piles(tab) == second and piles(other) == second and second != first
}

test "the keys still work once the button has gone from under the focus" {
  tab = open_tab("/?sheet=otto")
  for key in ["h", "h", "backspace"] { tab.press(key) }
  tab.press_in("Show my signature", "enter")
  expect is_signed(tab)
  tab.press("ctrl+z")
  expect line(tab) == ["Hook"]
}

test "a design that can't be read doesn't take another with it" {
  middle = `"middle": {"x": 600, "y": 400}`
  damage = each(`"line": [{"stroke": "oval"}], "nib": "huge"`, `"line": [{"stroke": "nope"}]`)
  (ada, otto) = (middle + `, "line": [{"stroke": "hook"}], "nib": "medium"`, "{middle}, {damage}")
  tab = open_blank_tab()
  layouts = `{"layouts": {"Ada": {` + ada + `}, "Otto": {` + otto + "}}}"
  tab.store(:local, "growing-flourish-designs", layouts)
  tab.visit("/?design=Ada")
  expect line(tab) == ["Hook"]
  tab.visit("/?design=Otto")
  expect line(tab) == [] and helpers.marked_nibs(tab) == ["Medium"]
  expect listed(tab, ".designs") == ["Ada"]

  tab.click("Add the Curl")
  tab.reload()
  expect line(tab) == ["Curl"]
  tab.visit("/?design=Ada")
  expect line(tab) == ["Hook"] and listed(tab, ".designs") == ["Ada", "Otto"]
}

test "a line that can't be read doesn't take a signature with it" {
  tab = open_blank_tab()
  stored = `{"signed": {"otto": [{"stroke": "hook"}, {"stroke": "twirl"}]}, `
    + `"drafts": {"ada": [{"stroke": "nope"}], "otto": [{"stroke": "nope"}]}}`
  tab.store(:local, "growing-flourish", stored)
  tab.visit("/?sheet=ada")
  expect tab.texts(css(".tally")) == ["1/12"] and line(tab) == []

  tab.visit("/?sheet=ivy")
  tab.click("Hint")
  tab.reload()
  expect tab.texts(css(".tally")) == ["1/12"]
  tab.visit("/?sheet=otto")
  expect line(tab) == []
  tab.click("Show my signature")
  expect line(tab) == ["Hook", "Twirl"]
}

// Sound work of every kind, by the member that it's stored in and its key there.
const sound_work: List<(Str, Str, Str)> = [
  ("drafts", "otto", `[{"stroke": "twirl"}]`),
  ("drafts", "hugo", `[{"stroke": "whip", "is_reversed": true}]`),
  ("trays", "otto", `[{"stroke": "hook", "is_mirrored": true}]`),
  ("trays", "hugo", `[{"stroke": "twirl"}, {"stroke": "noose"}]`),
  ("signed", "otto", `[{"stroke": "hook"}, {"stroke": "twirl"}]`),
  ("signed", "Jo/3/1", `[{"stroke": "twirl"}, {"stroke": "whip"}, {"stroke": "oval"}]`),
  ("layouts", "Ada", `{"middle": {"x": 500, "y": 300}, "line": [{"stroke": "hook"}]}`),
  (
    "layouts",
    "Bo",
    `{"middle": {"x": 600, "y": 400}, "line": [{"stroke": "oval"}], "nib": "fine"}`,
  ),
]

// JSON that's neither a line nor a design.
fn unreadables() -> List<Text> {
  [
    "null",
    "5",
    `"\ud800"`,
    `[{"stroke": "hook"}, {"stroke": "nope"}]`,
    `[{"stroke": "hook", "is_reversed": 1}]`,
    `[{"stroke": "hook", "stroke": "twirl"}]`,
    `{"middle": {"x": 1e400, "y": 400}, "line": [{"stroke": "hook"}]}`,
    `{"middle": {"x": 600, "y": 400}, "spots": [[1, 2]], "line": [{"stroke": "hook"}]}`,
    "[".repeat(20_000) + "]".repeat(20_000),
  ]
}

// Stores the sound work. Each part in `spoiled`, such as "signed" or "signed otto", is replaced by
// `damage`, or left out if there's none.
fn open_spoiled(browser: Str, spoiled: [Text], damage: Text?) -> BrowserTab {
  tab = open_blank_tab(browser: browser)
  for (slot, members) in [
    ("growing-flourish", ["drafts", "trays", "signed"][..]),
    ("growing-flourish-designs", ["layouts"][..]),
  ] {
    stored = members.filter_map(member => {
      items = sound_work.filter(item => item.0 == member).filter_map(((_, key, sound)) => {
        "\"{key}\": {if spoiled.has("{member} {key}") { try damage } else { sound }}"
      })

      "\"{member}\": {if spoiled.has(member) { try damage } else { "\{{items.join(", ")}}" }}"
    })

    tab.store(:local, slot, "\{{stored.join(", ")}}")
  }

  tab
}

// All that shows of that work, before a move is saved in each slot and afterward.
fn shown_around_moves(tab: BrowserTab) -> List<Text> {
  var shown = List<Text>()
  for _ in 0..2 {
    for query in ["sheet=otto", "sheet=hugo", "design=Ada", "design=Bo"] {
      tab.visit("/?{query}")
      shown.push(tab.screen())
    }

    shown.extend(listed(tab, ".copybook"))
    for query in ["sheet=ivy", "design=Eve"] {
      tab.visit("/?{query}")
      tab.press_in("Mirror the Curl", "enter")
    }
  }

  shown
}

test "whatever can't be read, the page is just as if that had never been saved" {
  set_time_limit(120s)

  turn = each(0..unreadables().size)
  var rng = random.new(turn)
  items = sound_work.map(((member, key, _)) => "{member} {key}")
  member = ["drafts", "trays", "signed", "layouts"][turn % 4]
  spoiled = items.filter(_ => rng.chance(0.4)) + if turn < 4 { [Text(member)] } else { [] }
  expect shown_around_moves(open_spoiled("damaged", spoiled, unreadables()[turn]))
    == shown_around_moves(open_spoiled("sound", spoiled, none))
}
