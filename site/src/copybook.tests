import json
import test_tabs { css, open_tab, wait }
import ./helpers { ada_answer, lay, line, open_ada, open_with, path_of, status, tip, tray }
import ./puzzle
import ./samples { hook, twirl }
import ./stroke { Piece }
import ./tracing { mismatch }

with test_tabs

test "a new player starts at the first sheet, and stays on it until they move on" {
  tab = open_tab("/")
  tab.click("Add the Hook")
  expect not tab.is_visible("Next sheet")
  tab.click("Add the Twirl")
  wait(3s)
  expect tab.is_visible("1. Otto") and status(tab) == "Signed and sealed."
  expect tab.texts(css(".tally")) == ["1/12"]

  tab.click("Next sheet")
  expect tab.is_visible("2. Ivy") and tray(tab) == ["Curl", "Scroll"] and line(tab) == []
  tab.back()
  expect tab.is_visible("1. Otto") and line(tab) == ["Hook", "Twirl"]
  expect open_tab("/").is_visible("2. Ivy")
}

test "a line that's left half done is there after a reload" {
  tab = open_ada()
  tab.click("Add the Sweep")
  tab.click("Mirror the Sweep")
  tab.reload()
  expect line(tab) == ["Sweep"] and tip(tab) == "translate(892 366) rotate(270)"
  expect tab.texts(css(".tally")) == ["0/12"]
}

test "a card that was turned in the tray is still turned after a reload" {
  tab = open_ada()
  tab.click("Mirror the Sweep")
  tab.reload()
  expect tab.attribute("Mirror the Sweep", "aria-pressed") == "true"
}

test "the copybook keeps a signature, even if the line is changed later" {
  tab = open_ada()
  lay(tab, ada_answer)
  tab.click("Take back the Curl")
  tab.click("Copybook")
  expect tab.count(css(".copybook .flourish")) == 1 and tab.is_visible("Ada, signed")
  expect helpers.start_of(tab, ".copybook .flourish") == "M725 446.5"

  tab.click("Hugo")
  expect tab.count(css("dialog")) == 0 and tray(tab) == ["Whip", "Loop", "Twirl"]
}

test "two tabs don't lose each other's signatures" {
  first = open_tab("/?sheet=otto")
  lay(open_ada(), ada_answer)
  first.click("Add the Hook")
  first.click("Add the Twirl")
  expect first.texts(css(".tally")) == ["2/12"]
}

test "a tab that was left open doesn't wipe out the line that was made in another" {
  (forgotten, tab) = (open_tab("/?sheet=felix"), open_tab("/?sheet=felix"))
  tab.click("Add the Hook")
  tab.click("Add the Twirl")
  tab.close()
  forgotten.click("Mirror the Swash")
  forgotten.reload()
  expect line(forgotten) == ["Hook", "Twirl"]
}

test "a saved line that breaks the rules is put right" {
  tab = open_tab("/")
  pieces = `[{"stroke": "curl"}, {"stroke": "oval"}, {"stroke": "curl"}]`
  tab.store(:local, "growing-flourish", `{"drafts": {"ada": ` + pieces + "}}")
  tab.visit("/?sheet=ada")
  expect line(tab) == ["Curl"] and tray(tab) == ["Sweep"]
}

test "a stored signature that doesn't sign its sheet isn't counted" {
  pieces: List<Piece> = each([twirl], [], [twirl, hook], [hook, twirl.mirrored()], [hook, hook])
  tab = open_with("otto", "signed", pieces)
  expect tab.texts(css(".tally")) == ["0/12"] and not tab.is_visible("Show my signature")
  tab.click("Copybook")
  expect tab.is_visible("Otto") and not tab.is_visible("Otto, signed")
  expect tab.count(css(".copybook .wax")) == 0 and tab.count(css(".copybook .flourish")) == 0
  tab.visit("/")
  expect tab.is_visible("1. Otto")

  tab.click("Add the Hook")
  tab.click("Add the Twirl")
  expect tab.texts(css(".tally")) == ["1/12"]
}

test "a stored signature counts for its own sheet alone, and is drawn as it's judged" {
  expect open_with("ivy", "signed", [hook, twirl]).texts(css(".tally")) == ["0/12"]

  tab = open_with("otto", "signed", [hook, twirl])
  expect tab.texts(css(".tally")) == ["1/12"]
  tab.click("Copybook")
  expect tab.is_visible("Otto, signed") and tab.count(css(".copybook .wax")) == 1
  expect tab.attribute(css(".copybook .wax"), "transform") == "translate(274 379)"
  expect tab.count(css(".copybook svg[viewBox='0 0 1200 800']")) == 12
  flourish = puzzle.draw(Sheet.otto.puzzle().name, [hook, twirl])
  expect mismatch(path_of(tab, ".copybook .flourish"), flourish.dabs, 30) is none
}

test "a full copybook counts twelve, and loses one if another tab spoils it" {
  var signed = Map.of(Sheet.all, sheet => (Text(sheet.name), sheet.puzzle().answer))
  tab = open_tab("/")
  tab.store(:local, "growing-flourish", `{"signed": ` + json.encode(signed) + "}")
  expect tab.texts(css(".tally")) == ["12/12"]
  tab.reload()
  expect tab.is_visible("1. Otto")

  signed["felix"].reverse()
  tab.store(:local, "growing-flourish", `{"signed": ` + json.encode(signed) + "}")
  expect tab.texts(css(".tally")) == ["11/12"]
  tab.reload()
  expect tab.is_visible("6. Felix")
}

test "progress that can't be read is a fresh start" {
  tab = open_tab("/")
  tab.store(:local, "growing-flourish", each("[", `{"signed": {"otto": [{"stroke": "blot"}]}}`))
  tab.reload()
  expect tab.texts(css(".tally")) == ["0/12"]
  tab.click("Add the Hook")
  tab.click("Add the Twirl")
  expect tab.texts(css(".tally")) == ["1/12"]
}

test "an unknown sheet opens the first" { expect open_tab("/?sheet=nobody").is_visible("1. Otto") }

test "the sheet that's open is marked, but not for an own name that's spelled like it" {
  tab = open_ada()
  tab.click("Copybook")
  expect tab.texts(css(".copybook [aria-current=page]")) == ["3. Ada"]
  for address in ["/?name=ada&strokes=3&seed=1", "/?design=ada"] {
    tab.visit(address)
    tab.click("Copybook")
    expect tab.count(css(".copybook a")) == 12 and tab.count(css("[aria-current]")) == 0
  }
}

test "the last sheet leads on to the form for an own name" {
  tab = open_tab("/?sheet=scheherazade")
  for _ in 0..7 { tab.click("Hint") }
  expect status(tab) == "Signed and sealed." and not tab.is_visible("Next sheet")
  tab.click("Sign your own name")
  expect tab.texts(css("form [aria-pressed=true]")) == ["4"]
  expect tab.is_disabled("Set me a flourish") and tab.is_disabled("Design my own")
}
