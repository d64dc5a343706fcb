// Choosing a nib on the free page.
import test_tabs { BrowserTab, css, open_blank_tab, open_tab, wait }
import ./helpers {
  click_at, drag_between, has_pen_at, has_spots, lay, line, marked_nibs, open_copybook, open_otto,
  path_of, seal, status,
}
import ./outline
import ./puzzle
import ./samples { hook, otto_with, twirl }
import ./stroke { Piece, Stroke }
import ./tracing { mismatch }
import ./dab

with test_tabs

fn scales(tab: BrowserTab) -> List<Text> { tab.texts(css(".scale")) }
fn widths(tab: BrowserTab) -> List<Text> { tab.texts(css(".widths")) }

test "Fine brings a line back onto the page, as one move" {
  tab = open_otto()
  expect tab.texts(css(".nibs button")) == ["Fine", "Medium", "Broad"]
  expect marked_nibs(tab) == ["Medium"] and tab.attribute("Fine", "aria-pressed") == "false"
  lay(tab, ["Twirl", "Hook"])
  expect status(tab) == "The Hook leaves the page."

  tab.click("Fine")
  expect marked_nibs(tab) == ["Fine"] and tab.count(css(".fault")) == 0
  expect scales(tab) == ["at scale 2/3", "at scale 10/9"] and seal(tab) == "translate(965 486)"
  expect widths(tab) == ["width 2 → 10/3", "width 10/3 → 20/3"]

  tab.click("Fine")
  tab.click("Undo")
  expect marked_nibs(tab) == ["Medium"] and status(tab) == "The Hook leaves the page."
  tab.click("Medium")
  tab.click("Redo")
  expect marked_nibs(tab) == ["Fine"] and seal(tab) == "translate(965 486)"
}

test "Broad takes a line clear of the name, and is what the pen draws and the file holds" {
  tab = open_otto()
  tab.set_frame_rate(10)
  lay(tab, ["Hook reversed mirrored", "Twirl", "Swash reversed"])
  expect status(tab) == "The Swash crosses the name."
  x = tab.attribute(css(".fault circle"), "cx")?.to_float() else panic("there's no mark")
  y = tab.attribute(css(".fault circle"), "cy")?.to_float() else panic("there's no mark")
  expect (x - 556.0).abs() < 1.5 and (y - 390.0).abs() < 1.5
  letters = path_of(tab, ".name")

  tab.click("Broad")
  expect tab.count(css(".fault")) == 0 and seal(tab) == "translate(345 360)"
  expect scales(tab) == List.filled(3, Text("at scale 5/6"))
  expect widths(tab) == ["width 5 → 5/2", "width 5/2 → 25/6", "width 25/6 → 5/2"]

  tab.click("Draw it")
  wait(3s)
  expect tab.attribute(css(".wax"), "transform") == "translate(345 360)"
  pieces = [hook.reversed().mirrored(), twirl, Piece { stroke: :swash, is_reversed: true }]
  name = otto_with([], [], nib: :broad).name()
  inked = path_of(tab, ".inked")
  expect name.tail.last() == dab.Dab { x: 76_000, y: 38_800, radius: 250 }
  expect mismatch(inked, name.tail + puzzle.draw(name, pieces).dabs, 20) is none

  tab.click("Save the signature")
  [file] = tab.downloads() else panic("there should be one download")
  expect file.text().contains("d=\"{inked}\"") and file.text().contains("d=\"{letters}\"")
}

test "the nib in use doesn't stop the pen, and another does, though the line then has a fault" {
  tab = open_otto()
  lay(tab, ["Twirl"])
  tab.click("Draw it")
  tab.click("Medium")
  expect tab.count(css(".quill")) == 1
  tab.click("Broad")
  expect tab.count(css(".quill")) == 0 and status(tab) == "The Twirl leaves the page."
}

test "the spots stay where they are, and are judged afresh" {
  tab = open_otto()
  lay(tab, ["Curl"])
  for (x, y) in [(865, 435), (935, 466)] { click_at(tab, x, y) }
  for (title, circled, smudged, end) in [
    ("Medium", some("865 435"), none, "821 343"),
    ("Fine", none, some("865 435"), "800 358"),
    ("Broad", some("935 466"), some("865 435"), "861 313"),
  ] {
    tab.click(title)
    expect has_spots(tab, [(865, 435), (935, 466)]) and seal(tab) == "translate({end})"
    for (state, place) in [("circled", circled), ("smudged", smudged)] {
      expect tab.count(css(".spot.{state}")) == Int(place is not none)
      if place is some(at) {
        expect tab.attribute(css(".spot.{state}"), "transform") == "translate({at})"
      }
    }
  }
}

test "the previews follow the nib" {
  tab = open_otto()
  tab.click("Fine")
  tab.hover(css(".tint-hook .face"))
  name = otto_with([], [], nib: :fine).name()
  expect path_of(tab, ".paper .ghost") == outline.of_run(puzzle.draw(name, [hook]).dabs)

  lay(tab, ["Twirl", "Hook"])
  tab.press_in("Move Hook", "space")
  tab.press("up")
  expect seal(tab) == "translate(415 417)"
}

test "the nib is saved, shared and pictured with its own design, and reaches no other page" {
  (tab, other) = (open_otto(), open_otto())
  tab.click("Fine")
  expect marked_nibs(other) == ["Fine"]
  lay(tab, ["Hook", "Twirl"])
  tab.reload()
  for shown in [tab, other] {
    expect marked_nibs(shown) == ["Fine"] and seal(shown) == "translate(415 417)"
    expect widths(shown) == ["width 2 → 4", "width 4 → 20/3"]
  }

  open_copybook(tab)
  name = otto_with([], [], nib: :fine).name()
  drawn = puzzle.draw(name, [hook, twirl])
  expect path_of(tab, ".designs .flourish") == outline.of_run(drawn.dabs)
  expect path_of(tab, ".designs .name") == outline.of_runs(name.runs + [name.tail])
  expect tab.attribute(css(".designs .seal"), "transform") == "translate(415 417)"

  tab.visit("/?design=Ada")
  expect marked_nibs(tab) == ["Medium"]
  tab.visit("/?sheet=otto")
  lay(tab, ["Hook", "Twirl"])
  expect not tab.is_visible("Fine") and status(tab) == "Signed and sealed."
  expect widths(tab) == ["width 3 → 6", "width 6 → 10"]
}

test "Start over goes back to Medium, and all ten strokes can be laid with any nib" {
  set_time_limit(120s)

  tab = open_otto()
  tab.click("Broad")
  tab.click("Start over")
  expect marked_nibs(tab) == ["Medium"] and tab.is_disabled("Start over")
  tab.click("Undo")
  expect marked_nibs(tab) == ["Broad"]

  lay(tab, Stroke.all.map(stroke => stroke.title))
  expect status(tab) == "The Swash leaves the page."
  expect tab.texts(css(".tint-scroll small"))
    == ["swells ×3", "at scale 500/3", "width 1000/3 → 1000"]

  tab.click("Fine")
  for stroke in Stroke.all { tab.click("Reverse the {stroke.title}") }
  expect tab.count(css(".fault")) == 0
  expect tab.texts(css(".tint-scroll small"))
    == ["shrinks ×1/3", "at scale 1/200", "width 3/100 → 1/100"]
}

test "a design that was saved without a nib opens on Medium" {
  tab = open_blank_tab()
  layout = `{"middle": {"x": 500, "y": 400}, "spots": [], `
    + `"line": [{"stroke": "twirl"}, {"stroke": "hook"}], "tray": []}`
  tab.store(:local, "growing-flourish-designs", `{"layouts": {"Otto": ` + layout + "}}")
  tab.visit("/?design=Otto")
  expect marked_nibs(tab) == ["Medium"] and line(tab) == ["Twirl", "Hook"]
  expect tab.count(css(".fault")) == 0 and seal(tab) == "translate(968 535)"
}

test "at the edge the name steps back for Broad, and one Undo gives the design back as it was" {
  tab = open_otto()
  lay(tab, ["Hook reversed"])
  drag_between(tab, (600, 380), (1220, 380))
  click_at(tab, 8, 100)
  stored = tab.stored(:local, "growing-flourish-designs")

  tab.click("Broad")
  for shown in [tab, open_otto()] {
    expect has_pen_at(shown, 1197, 388) and has_spots(shown, [(8, 100)])
  }

  tab.click("Undo")
  expect has_pen_at(tab, 1198, 388) and marked_nibs(tab) == ["Medium"]
  expect tab.stored(:local, "growing-flourish-designs") == stored
}

test "a puzzle that's set with Fine starts at that width for a friend, who can't change it" {
  tab = open_otto()
  tab.click("Fine")
  lay(tab, ["Hook", "Twirl"])
  click_at(tab, 697, 488)
  tab.click("Set as a puzzle")

  friend = open_tab(tab.address(), browser: "friend")
  for _ in 0..2 { friend.click("Hint") }
  expect status(friend) == "Signed and sealed." and not friend.is_visible("Fine")
  expect widths(friend) == ["width 2 → 4", "width 4 → 20/3"]
  open_copybook(friend)
  expect friend.attribute(css(".own .wax"), "transform") == "translate(415 417)"
}
