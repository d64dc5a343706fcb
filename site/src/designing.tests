// Setting a puzzle from the free page, and playing it.
import test_tabs { css, open_tab }
import ./helpers {
  click_at, drag_between, has_pen_at, has_spots, lay, line, open_otto, path_of, seal, set_otto,
  status, tray,
}
import ./lettering
import ./outline
import ./samples { otto_with, ten_strokes }

with test_tabs

test "a puzzle that's set works in another browser, where hints lead to the designer's line" {
  tab = open_otto()
  lay(tab, ["Sweep", "Hook", "Swash reversed"])
  click_at(tab, 880, 520)
  expect tab.count(css(".spot.circled")) == 1
  tab.click("Set as a puzzle")
  expect line(tab) == [] and not tab.is_visible("Show my signature")

  friend = open_tab(tab.address(), browser: "friend")
  expect has_pen_at(friend, 760, 388) and has_spots(friend, [(880, 520)])
  expect seal(friend) == "translate(973 174)" and line(friend) == []
  expect tray(friend) == ["Sweep", "Swash", "Hook"]
  expect friend.count(css("[aria-pressed=true]")) == 0 and not friend.is_visible("Design my own")

  for _ in 0..3 { friend.click("Hint") }
  expect line(friend) == ["Sweep", "Hook", "Swash"] and status(friend) == "Signed and sealed."
  expect friend.texts(css(".growth")) == ["swells ×4/3", "swells ×2", "shrinks ×3/5"]
  expect friend.texts(css(".tally")) == ["0/12"] and not friend.is_visible("Another flourish")

  friend.click("Start over")
  friend.reload()
  friend.click("Show my signature")
  friend.click("Design my own")
  friend.type("Name", "Otto")
  friend.click(css("form button", text: "Design my own"))
  expect friend.address() == "/?design=Otto" and line(friend) == []
}

fn expect_refusal(cards: [Str], spots: [(Int, Int)], reason: Str) {
  tab = set_otto(cards, spots)
  expect status(tab) == reason and tab.address() == "/?design=Otto"
  tab.click("Start over")
  expect status(tab) == "Lay any strokes from the tray."
  tab.close()
}

test "the page says the first thing that's missing" {
  set_time_limit(120s)

  expect_refusal(["Curl"], [(865, 435)], "A puzzle needs two strokes or more.")
  expect_refusal(["Twirl", "Hook"], [], "A puzzle needs a line with no fault.")
  expect_refusal(["Hook", "Twirl"], [], "A puzzle needs a spot. Place one inside a ring.")
  expect_refusal(
    ["Hook", "Twirl"],
    [(665, 538), (100, 100)],
    "A spot isn't circled, and a puzzle needs them all to be.",
  )
  expect_refusal(["Curl", "Hook reversed"], [(865, 435)], "The seal touches the name's tail.")
}

test "spots that are too close are refused, until one is moved" {
  tab = set_otto(["Oval", "Sweep"], [(839, 333), (859, 333)])
  expect status(tab) == "A spot is too close to another, or to the seal, the name or its tail."
  click_at(tab, 839, 333)
  click_at(tab, 824, 333)
  tab.click("Set as a puzzle")
  expect tab.is_visible("Hint") and seal(tab) == "translate(1150 498)"
}

test "a seal that's off the page is refused, until the name is dragged down" {
  tab = set_otto(["Curl", "Sweep"], [(865, 435)])
  expect status(tab) == "The seal isn't wholly on the page." and seal(tab) == "translate(985 9)"
  tab.click("Draw it")
  expect tab.count(css(".quill")) == 1

  drag_between(tab, (600, 380), (600, 480))
  expect has_spots(tab, [(865, 535)]) and seal(tab) == "translate(985 109)"
  tab.click("Set as a puzzle")
  expect tab.is_visible("Hint") and has_pen_at(tab, 760, 488)
  expect has_spots(tab, [(865, 535)]) and seal(tab) == "translate(985 109)"
}

test "the same design gives the same address, and neither changes the other" {
  tab = set_otto(["Hook", "Twirl"], [(665, 538), (425, 556)])
  address = tab.address()
  tab.click("Add the Twirl")
  tab.back()
  expect line(tab) == ["Hook", "Twirl"] and has_spots(tab, [(665, 538), (425, 556)])
  expect has_pen_at(tab, 760, 388) and tray(tab).size == 8

  for (x, y) in [(665, 538), (425, 556), (425, 556), (665, 538)] { click_at(tab, x, y) }
  tab.click("Set as a puzzle")
  expect tab.address() == address and line(tab) == ["Twirl"]

  tab.back()
  tab.click("Start over")
  tab.visit(address)
  expect has_spots(tab, [(665, 538), (425, 556)]) and seal(tab) == "translate(243 432)"
  for _ in 0..2 { tab.press("h") }
  expect status(tab) == "Signed and sealed."
  tab.visit("/?sheet=otto")
  expect line(tab) == []
}

test "an address that can't be read, or whose design is unfit, has no puzzle" {
  unfit = setting.of(otto_with(ten_strokes(), [(100, 100)])).code
  fit = setting.of(otto_with(ten_strokes(), [(1000, 500)])).code
  tab = open_tab("/?set=Otto&code={fit}")
  expect not tab.is_visible("This link has no puzzle")
  for query in [
    "set=Otto&code={unfit}",
    "set=Otto&code={fit[1..]}",
    "set=Søren&code={fit}",
    "set=Otto&code=%FF",
    "set=Otto",
    "code={fit}",
  ] {
    tab.visit("/?{query}")
    expect tab.is_visible("This link has no puzzle")
  }
}

test "ten strokes set a puzzle, and ten hints sign it" {
  set_time_limit(120s)

  cards: List<Str> = [
    "Twirl",
    "Eight reversed mirrored",
    "Curl reversed mirrored",
    "Scroll mirrored",
    "Sweep reversed",
    "Swash reversed mirrored",
    "Hook",
    "Oval mirrored",
    "Loop reversed",
    "Whip mirrored",
  ]
  tab = set_otto(cards, [(1000, 500)])
  expect tray(tab).size == 10 and seal(tab) == "translate(787 344)"
  for _ in 0..10 { tab.press("h") }
  expect status(tab) == "Signed and sealed."
}

test "accents stand clear on the free page, in the saved file and in a puzzle that's set" {
  tab = open_tab("/")
  tab.click("Your own name")
  tab.type("Name", "Nguyễn")
  tab.click("Design my own")
  clear =
    lettering.write("Nguyễn", Point { x: 0, y: 0 }, hand: :second).moved(Point { x: 600, y: 400 })
  expect path_of(tab, ".name") == outline.of_runs(clear.runs)

  lay(tab, ["Sweep", "Hook", "Swash reversed"])
  tab.click("Save the signature")
  [file] = tab.downloads() else panic("there should be one download")
  expect file.text().contains("d=\"{outline.of_runs(clear.runs)}\"")

  click_at(tab, clear.start.at.x + 120, 520)
  tab.click("Set as a puzzle")
  friend = open_tab(tab.address(), browser: "friend")
  expect friend.is_visible("Hint") and path_of(friend, ".name") == outline.of_runs(clear.runs)
}

test "a refused click, a drag that goes nowhere and a refused puzzle aren't moves" {
  tab = open_otto()
  lay(tab, ["Hook", "Twirl"])
  tab.click("Undo")
  click_at(tab, 3, 400)
  expect status(tab) == "All of a spot has to be on the page."

  tab.point_at(css(".paper"), 600.0, 380.0)
  tab.pointer_down()
  tab.point_at(css(".paper"), 500.0, 300.0)
  expect has_pen_at(tab, 660, 308)
  tab.point_at(css(".paper"), 600.0, 380.0)
  tab.pointer_up()
  expect status(tab) == "1 stroke, and no spots."

  tab.click("Set as a puzzle")
  expect status(tab) == "A puzzle needs two strokes or more."
  tab.click("Redo")
  expect line(tab) == ["Hook", "Twirl"]
}
