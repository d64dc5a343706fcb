import test_tabs { css, open_blank_tab, open_tab, wait }
import ./helpers {
  click_at, drag_between, has_pen_at, lay, line, open_otto, path_of, seal, status, tray,
}
import ./keepsake
import ./plane { Point }
import ./puzzle
import ./samples { hook, otto_with, twirl }
import ./tracing { mismatch }

with test_tabs

const titles: List<Str> = [
  "Sweep", "Swash", "Hook", "Whip", "Loop", "Curl", "Oval", "Eight", "Twirl", "Scroll",
]

test "Design my own opens a free page, which is apart from the sheet of that name" {
  tab = open_tab("/")
  tab.click("Your own name")
  tab.type("Name", " Otto ")
  tab.click("Design my own")
  expect tab.address() == "/?design=Otto" and tab.count(css("dialog")) == 0
  expect has_pen_at(tab, 760, 388) and tray(tab) == titles.map(title => Text(title))
  expect tab.count(css(".spot")) == 0 and tab.count(css(".seal")) == 0
  expect not tab.is_visible("Hint") and tab.is_disabled("Start over")
  tab.press("h")
  expect line(tab) == []

  lay(tab, ["Hook", "Twirl"])
  expect tab.texts(css(".widths")) == ["width 3 → 6", "width 6 → 10"]
  expect seal(tab) == "translate(243 432)" and status(tab) == "2 strokes, and no spots."

  tab.visit("/?sheet=otto")
  expect line(tab) == [] and tab.is_visible("Hint") and tab.texts(css(".tally")) == ["0/12"]
  tab.visit("/?design=otto")
  expect line(tab) == []
  tab.visit("/?design=Otto")
  expect line(tab) == ["Hook", "Twirl"]
}

test "a name that the pen can't write has no free page" {
  refusal = "The pen can't write “ø”. It knows A to Z, and the commoner accents."
  tab = open_tab("/")
  tab.click("Your own name")
  tab.type("Name", "Søren")
  expect tab.texts(css("form [role=alert]")) == [refusal]
  expect tab.is_disabled("Set me a flourish") and tab.is_disabled("Design my own")
  tab.press_in("Name", "enter")
  expect tab.address() == "/"

  tab.visit("/?design=Søren")
  expect tab.is_visible("This link has no puzzle") and tab.is_visible(refusal)
}

test "all ten strokes can be laid, at the largest scale and the smallest" {
  set_time_limit(120s)

  tab = open_otto()
  lay(tab, titles)
  expect status(tab) == "The Hook leaves the page." and tray(tab) == []
  expect tab.texts(css(".tint-scroll small")) == ["swells ×3", "at scale 100", "width 200 → 600"]

  for title in titles { tab.click("Reverse the {title}") }
  expect tab.count(css(".fault")) == 0
  expect tab.texts(css(".tint-scroll small"))
    == ["shrinks ×1/3", "at scale 3/400", "width 9/200 → 3/200"]
}

test "the keys, Undo and Start over work as in a puzzle" {
  tab = open_otto()
  lay(tab, ["Hook", "Twirl"])
  tab.focus("Undo")
  tab.hover(css("h2", text: "Otto"))
  tab.press("r")
  expect tab.texts(css(".line .growth")) == ["swells ×2", "shrinks ×3/5"]
  tab.press("backspace")
  expect line(tab) == ["Hook"]
  tab.click("Start over")
  expect line(tab) == [] and tab.texts(css("[aria-pressed=true]")) == ["Medium"]
  for _ in 0..3 { tab.press("ctrl+z") }
  expect seal(tab) == "translate(243 432)"
  tab.click("Redo")
  tab.reload()
  expect tab.texts(css(".line .growth")) == ["swells ×2", "shrinks ×3/5"]
  expect tab.is_disabled("Undo")
}

test "the seal follows a card that's only being tried" {
  tab = open_otto()
  lay(tab, ["Twirl", "Hook"])
  tab.press_in("Move Hook", "space")
  tab.press("up")
  expect seal(tab) == "translate(243 432)"
  tab.press("escape")
  expect seal(tab) == "translate(1068 535)"
}

test "a stored design that breaks the rules is put right" {
  tab = open_blank_tab()
  layout = `{"middle": {"x": 9000000000000000000, "y": 400}, `
    + `"spots": [{"x": 3, "y": 3}, {"x": 50, "y": 60}], `
    + `"line": [{"stroke": "hook"}, {"stroke": "oval"}, {"stroke": "oval"}], `
    + `"tray": [{"stroke": "hook"}]}`
  tab.store(:local, "growing-flourish-designs", `{"layouts": {"Otto": ` + layout + "}}")
  tab.visit("/?design=Otto")
  expect has_pen_at(tab, 1198, 388) and line(tab) == ["Hook", "Oval"] and tray(tab).size == 8
  expect tab.attribute(css(".spot"), "transform") == "translate(50 60)"

  var made = otto_with([], [])
  made.move_to(Point { x: 1038, y: 400 })
  expect mismatch(path_of(tab, ".name"), made.name().ink.dabs, 50) is none
  expect mismatch(path_of(tab, ".tail"), made.name().tail, 10) is none
}

test "Draw it draws the line, whatever the spots, and the saved file has the name and that line" {
  tab = open_otto()
  tab.set_frame_rate(10)
  lay(tab, ["Hook", "Twirl"])
  for (x, y) in [(665, 538), (100, 100), (783, 466)] { click_at(tab, x, y) }
  tab.click("Draw it")
  expect tab.count(css(".quill")) == 1 and tab.count(css(".spot.smudged")) == 0
  wait(3s)
  expect tab.attribute(css(".wax"), "transform") == "translate(243 432)"
  expect tab.count(css(".spot.circled")) == 1 and tab.count(css(".spot.smudged")) == 1

  name = otto_with([], []).name()
  drawn = puzzle.draw(name, [hook, twirl])
  expect mismatch(path_of(tab, ".inked"), name.tail + drawn.dabs, 40) is none
  tab.click("Save the signature")
  [file] = tab.downloads() else panic("there should be one download")
  expect file.text() == keepsake.svg(name, drawn.dabs)
  expect tab.texts(css(".tally")) == ["0/12"]

  tab.hover(css(".tint-sweep .face"))
  expect tab.count(css(".ghost.tint-sweep")) == 1 and tab.count(css(".wax")) == 1
  tab.click("Draw it")
  expect tab.count(css(".wax")) == 0
}

test "the status follows the spots and the nib, and the saved file has the design's name" {
  tab = open_otto()
  lay(tab, ["Curl"])
  click_at(tab, 100, 100)
  expect status(tab) == "1 stroke, and 0 of 1 spot circled."
  click_at(tab, 865, 435)
  expect status(tab) == "1 stroke, and 1 of 2 spots circled."
  tab.click("Fine")
  expect status(tab) == "The line runs over a spot. It has to go round."
  tab.click("Save the signature")
  expect tab.downloads().map(file => file.name) == ["Otto.svg"]
}

test "an empty line, or one with a fault, can't be drawn or saved" {
  tab = open_otto()
  expect tab.is_disabled("Draw it") and tab.is_disabled("Save the signature")
  lay(tab, ["Twirl"])
  expect tab.is_enabled("Draw it") and tab.is_enabled("Save the signature")
  lay(tab, ["Hook"])
  expect tab.is_disabled("Draw it") and tab.is_disabled("Save the signature")
  drag_between(tab, (600, 380), (500, 380))
  expect tab.is_enabled("Draw it") and tab.is_enabled("Save the signature")
}

test "any move stops the pen, so that it never draws a line with a fault" {
  tab = open_otto()
  lay(tab, ["Twirl"])
  tab.click("Draw it")
  expect tab.count(css(".quill")) == 1
  match each(0..3) {
    0 => lay(tab, ["Hook"])
    1 => lay(open_otto(), ["Hook"])
    else => {
      tab.point_at(css(".paper"), 600.0, 380.0)
      tab.pointer_down()
      tab.point_at(css(".paper"), 900.0, 380.0)
    }
  }

  expect tab.count(css(".quill")) == 0 and tab.count(css(".fault")) == 1
}
