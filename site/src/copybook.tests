import json
import test_tabs { BrowserTab, css, open_blank_tab, open_tab, wait }
import ./commission { Commission }
import ./design { Layout }
import ./helpers {
  ada_answer, click_at, drag_between, is_signed, lay, line, listed, open_ada, open_copybook,
  open_otto, open_with, path_of, piles, set_otto, start_of, status, tray,
}
import ./plane { Point }
import ./puzzle
import ./samples { hand_set_key, hook, jo_answer, otto_with, oval, ten_strokes, twirl, whip }
import ./source { Source }
import ./stroke { Piece }
import ./tracing { mismatch }

with test_tabs

test "the copybook keeps a signature, even if the line is changed later" {
  tab = open_ada()
  lay(tab, ada_answer)
  tab.click("Take back the Curl")
  tab.click("Copybook")
  expect tab.count(css(".copybook .flourish")) == 1 and tab.is_visible("Ada, signed")
  expect start_of(tab, ".copybook .flourish") == "M725 446.5"

  tab.click("Hugo")
  expect tab.count(css("dialog")) == 0 and tray(tab) == ["Whip", "Loop", "Twirl"]
}

test "a stored signature counts for its own sheet alone, and is drawn as it's judged" {
  expect open_with("ivy", "signed", [hook, twirl]).texts(css(".tally")) == ["0/12"]

  tab = open_with("otto", "signed", [hook, twirl])
  expect tab.texts(css(".tally")) == ["1/12"]
  tab.click("Copybook")
  expect tab.is_visible("Otto, signed") and tab.count(css(".copybook .wax")) == 1
  expect tab.attribute(css(".copybook .wax"), "transform") == "translate(274 379)"
  expect tab.count(css(".copybook svg[viewBox='0 0 1200 800']")) == 12
  flourish = puzzle.draw(Sheet.otto.puzzle().name, [hook, twirl])
  expect mismatch(path_of(tab, ".copybook .flourish"), flourish.dabs, 30) is none
}

test "the sheet that's open is marked, but not for an own name that's spelled like it" {
  tab = open_ada()
  tab.click("Copybook")
  expect tab.texts(css(".copybook [aria-current=page]")) == ["3. Ada"]
  for address in ["/?name=ada&strokes=3&seed=1", "/?design=ada"] {
    tab.visit(address)
    tab.click("Copybook")
    expect tab.count(css(".copybook a")) == 12 and tab.count(css("[aria-current]")) == 0
  }
}

test "the Copybook leads back to any puzzle that's been signed, with its line as it was left" {
  set_time_limit(120s)

  address = each(
    "/?sheet=hugo",
    "/?name=Jo&strokes=3&seed=1",
    "/?name=Bo&strokes=3&seed=-7",
    "/?name=Bo&strokes=3&seed=9007199254740993",
    "/?name=J.-P. d’Été&strokes=4&seed=0",
    "/?name=otto&strokes=99",
  )
  tab = open_tab(address)
  for _ in 0..4 { tab.press("h") }
  (signed, name) = (piles(tab), path_of(tab, ".name"))
  tab.press("backspace")
  left = piles(tab)

  tab.visit("/?sheet=ivy")
  open_copybook(tab)
  expect tab.count(css("dialog a:has(.flourish)")) == 1
  tab.click(css("dialog a:has(.flourish)"))
  expect piles(tab) == left and path_of(tab, ".name") == name
  tab.click("Show my signature")
  expect piles(tab) == signed and is_signed(tab)
}

fn link(tab: BrowserTab, entry: Int) -> Text? {
  tab.attribute(css(".own li:nth-child({entry}) a"), "href")
}

test "signatures are listed, and one is still whole after its line is changed" {
  set_time_limit(120s)

  tab = open_tab("/")
  open_copybook(tab)
  expect not tab.is_visible("Your own names")

  for (query, cards) in [
    ("Jo&strokes=3&seed=2", ["Loop mirrored", "Whip mirrored", "Scroll mirrored"][..]),
    ("Jo&strokes=3&seed=1", ["Twirl", "Whip", "Oval"][..]),
    (
      "Ada&strokes=4&seed=405885",
      ["Twirl mirrored", "Whip mirrored", "Oval", "Sweep reversed"][..],
    ),
  ] {
    tab.visit("/?name={query}")
    lay(tab, cards)
    expect status(tab) == "Signed and sealed."
  }

  open_copybook(tab)
  expect tab.is_visible("Your own names") and tab.texts(css(".tally")) == ["0/12"]
  expect tab.texts(css(".own a")) == ["Ada, 4 strokes", "Jo, 3 strokes", "Jo, 3 strokes"]
  expect link(tab, 1) == "?name=Ada&strokes=4&seed=405885"
  expect link(tab, 2) == "?name=Jo&strokes=3&seed=1" and link(tab, 3) == "?name=Jo&strokes=3&seed=2"

  tab.click(css(".own li:nth-child(2) a"))
  tab.click("Take back the Oval")
  tab.visit("/?sheet=otto")
  open_copybook(tab)
  made = Commission { name: "Jo", strokes: 3, seed: 1, hand: :first }.puzzle()
    else panic("none was made")
  flourish = puzzle.draw(made.name, jo_answer).dabs
  entry = ".own li:nth-child(2)"
  expect mismatch(path_of(tab, "{entry} .flourish"), flourish, 40) is none
  expect mismatch(path_of(tab, "{entry} .name"), made.name.ink.dabs + made.name.tail, 50) is none
  expect tab.attribute(css("{entry} .wax"), "transform") == "translate({made.seal.x} {made.seal.y})"

  tab.click(css("{entry} a"))
  expect tab.count(css("dialog")) == 0 and line(tab) == ["Twirl", "Whip"]
  tab.click("Show my signature")
  expect line(tab) == ["Twirl", "Whip", "Oval"]
}

fn store_signed(tab: BrowserTab, keys: [Text], pieces: List<Piece>) {
  signed = Map.of(keys, key => (Text(key), pieces))
  tab.store(:local, "growing-flourish", `{"signed": ` + json.encode(signed) + "}")
}

test "a stored line that doesn't sign its puzzle has no entry and no button" {
  pieces: List<Piece> = each([whip, twirl, oval], [twirl, whip], [])
  tab = open_blank_tab()
  store_signed(tab, ["Jo/3/1", "R2/3/1"], pieces)
  tab.visit("/?name=Jo&strokes=3&seed=1")
  expect not tab.is_visible("Show my signature")
  open_copybook(tab)
  expect not tab.is_visible("Your own names") and tab.count(css(".own")) == 0
}

test "an open Copybook follows what another tab stores" {
  tab = open_tab("/")
  open_copybook(tab)
  store_signed(tab, ["Jo/3/1"], jo_answer)
  wait(1s)
  expect tab.texts(css(".own a")) == ["Jo, 3 strokes"]
  store_signed(tab, ["Jo/3/1"], [whip, twirl, oval])
  wait(1s)
  expect not tab.is_visible("Your own names")
}

test "the sheets show before any name is judged, and the entries are kept for next time" {
  tab = open_blank_tab()
  store_signed(tab, ["Jo/3/1"], jo_answer)
  tab.visit("/")
  wait(1s)
  tab.click("Copybook")
  expect tab.count(css(".copybook svg")) == 12
  wait(1s)
  expect tab.count(css(".copybook svg")) == 13
  tab.click("Close")
  tab.click("Copybook")
  expect tab.count(css(".copybook svg")) == 13
}

test "choosing the puzzle that's open keeps its line and its Undo" {
  tab = open_blank_tab()
  store_signed(tab, ["Jo/3/1"], jo_answer)
  tab.visit("/?name=Jo&strokes=3&seed=1")
  tab.click("Add the Oval")
  tab.click("Show my signature")
  open_copybook(tab)
  tab.click("Jo, 3 strokes")
  tab.click("Undo")
  expect line(tab) == ["Oval"]
}

test "the sheets stay where they are as the entries come, and a long name fits a phone" {
  order = Commission { name: "W".repeat(24), strokes: 3, seed: 1, hand: :first }
  (width, height) = each((1280, 1000), (320, 568))
  tab = open_tab("/")
  tab.resize(width, height)
  store_signed(
    tab,
    [Source.made_up(order).key()],
    order.puzzle()?.answer else panic("none was made"),
  )
  tab.click("Copybook")
  otto = tab.bounding_box("Otto")
  expect tab.count(css(".own a")) == 0
  wait(1s)
  expect tab.count(css(".own a")) == 1 and tab.bounding_box("Otto") == otto
  expect not tab.overflows_horizontally(css("dialog"))
}

test "a hand-set puzzle is listed once it's signed, and its entry leads back to it" {
  designer = set_otto(["Sweep", "Hook", "Swash reversed"], [(880, 520)])
  address = designer.address()
  open_copybook(designer)
  expect not designer.is_visible("Your own names") and designer.texts(css(".designs a")) == ["Otto"]

  tab = open_tab(address, browser: "friend")
  for _ in 0..3 { tab.press("h") }
  tab.visit("/")
  open_copybook(tab)
  expect tab.is_visible("Your own names") and tab.texts(css(".tally")) == ["0/12"]
  expect tab.texts(css(".own a")) == ["Otto, 3 strokes, set by hand"]
  expect tab.attribute(css(".own .wax"), "transform") == "translate(973 174)"
  expect not tab.is_visible("Your designs")
  tab.click(css(".own a"))
  expect tab.address() == address and status(tab) == "Signed and sealed."
}

test "a stored signature has no entry if its hand-set puzzle doesn't open, or it doesn't sign" {
  pieces: List<Piece> = [hook, twirl]
  good = hand_set_key(pieces, [(665, 538)])
  tab = open_tab("/")
  others = [hand_set_key(pieces, []), hand_set_key(ten_strokes(), [(1000, 500)])]
  store_signed(tab, [good, " {good}", "{good}0", "Otto/"] + others, pieces)
  open_copybook(tab)
  expect tab.texts(css(".own a")) == ["Otto, 2 strokes, set by hand"]
}

test "a design is pictured as it's left, opens its free page, and goes with Start over" {
  tab = open_otto()
  click_at(tab, 665, 538)
  open_copybook(tab)
  expect not tab.is_visible("Your designs")
  tab.click("Close")

  lay(tab, ["Hook"])
  open_copybook(tab)
  tab.click("Close")
  lay(tab, ["Twirl"])
  tab.visit("/?sheet=ivy")
  open_copybook(tab)
  name = otto_with([], []).name()
  flourish = puzzle.draw(name, [hook, twirl]).dabs
  expect tab.is_visible("Your designs") and tab.texts(css(".tally")) == ["0/12"]
  expect mismatch(path_of(tab, ".designs .flourish"), flourish, 40) is none
  expect mismatch(path_of(tab, ".designs .name"), name.ink.dabs + name.tail, 50) is none
  expect tab.attribute(css(".designs .spot"), "transform") == "translate(665 538)"
  expect tab.attribute(css(".designs .seal"), "transform") == "translate(243 432)"

  tab.click(css(".designs a"))
  expect tab.address() == "/?design=Otto" and tab.count(css("dialog")) == 0
  drag_between(tab, (600, 380), (650, 380))
  open_copybook(tab)
  expect tab.attribute(css(".designs .seal"), "transform") == "translate(293 432)"
  tab.click("Close")
  tab.click("Start over")
  open_copybook(tab)
  expect not tab.is_visible("Your designs")
}

test "designs come last, in order of name, and without any that has no free page" {
  layout = Layout { middle: Point { x: 600, y: 400 }, line: [twirl, whip, oval] }
  names: List<Text> = ["Zoë", "eve", "Søren", " Ada", "", "Émile", "Bo"]
  layouts = Map.of(names, name => (Text(name), layout))
  tab = open_tab("/")
  store_signed(tab, ["Jo/3/1"], jo_answer)
  tab.store(:local, "growing-flourish-designs", `{"layouts": ` + json.encode(layouts) + "}")
  open_copybook(tab)
  expect tab.texts(css("dialog h3")) == ["Your own names", "Your designs"]
  expect tab.texts(css(".designs a")) == ["Bo", "Émile", "eve", "Zoë"]
}

test "a curly apostrophe sorts as a straight one, and ı as i" {
  set_time_limit(120s)

  tab = open_blank_tab()
  for name in ["Yusuf", "Yıldız", "Otto", "O’Brien", "O'Brien"] {
    tab.visit("/?name={name}&strokes=3&seed=1")
    for _ in 0..3 { tab.press("h") }
  }

  for name in ["Aydos", "Aydın", "Aydin", "Aydemir", "O'Neil", "O’Brien"] {
    tab.visit("/?design={name}")
    tab.press_in("Add the Hook", "enter")
  }

  expect listed(tab, ".own").map(label => label.replace(", 3 strokes", ""))
    == ["O'Brien", "O’Brien", "Otto", "Yıldız", "Yusuf"]
  expect listed(tab, ".designs") == ["Aydemir", "Aydin", "Aydın", "Aydos", "O’Brien", "O'Neil"]
}
