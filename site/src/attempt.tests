// Having a signature back, by Show my signature.
import random
import test_tabs { BrowserTab, css, open_tab, wait }
import ./helpers {
  Piles, is_signed, lay, line, other_answer, path_of, piles, status, tray, two_answers,
}

with test_tabs

test "a signature is laid again after a reload, as one move that Undo takes back" {
  tab = open_tab("/?sheet=otto")
  tab.click("Add the Hook")
  expect not tab.is_visible("Show my signature")
  tab.click("Add the Twirl")
  expect not tab.is_visible("Show my signature")
  tab.click("Start over")
  tab.click("Add the Twirl")
  tab.reload()

  expect tab.is_visible("Show my signature")
  tab.click("Show my signature")
  expect line(tab) == ["Hook", "Twirl"] and status(tab) == "Signed and sealed."
  expect tab.count(css(".quill")) == 1 and tab.count(css(".wax")) == 0
  wait(3s)
  tab.click("Save the signature")
  [file] = tab.downloads() else panic("there should be one download")
  expect file.text().contains("d=\"{path_of(tab, ".inked")}\"")

  tab.click("Undo")
  expect line(tab) == ["Twirl"] and tray(tab) == ["Hook"] and tab.is_disabled("Undo")
}

type Step = take_hints | sign_by_hand | take_back | mirror | undo | reload

fn take_step(tab: BrowserTab, step: Step) {
  match step {
    :take_hints => for _ in 0..4 { tab.press("h") }
    :sign_by_hand => {
      // A hint lays a stroke if there's none, so that Start over can be pressed.
      tab.press("h")
      tab.click("Start over")
      lay(tab, other_answer)
    }
    :take_back => tab.press("backspace")
    :mirror => tab.press("m")
    :undo => tab.press("ctrl+z")
    :reload => tab.reload()
  }
}

test "whatever was done, the last line that signed can be laid again, and that costs no work" {
  set_time_limit(120s)

  var steps = Step.all[..] + Step.all + [Step.take_back, Step.mirror]
  var rng = random.new(each(0..3))
  rng.shuffle(edit steps)

  tab = open_tab(two_answers)
  var signature: Piles? = none
  for step in steps {
    take_step(tab, step)
    before = piles(tab)
    if is_signed(tab) { signature = before }
    is_offered = tab.is_visible("Show my signature")
    expect is_offered == (signature is not none and not is_signed(tab))
    if not is_offered { continue }

    tab.click("Show my signature")
    expect piles(tab) == signature and is_signed(tab)
    tab.click("Undo")
    expect piles(tab) == before
  }
}

test "the signature that's laid is the last one, even if another tab made it" {
  set_time_limit(120s)

  (tab, other) = (open_tab(two_answers), open_tab(two_answers))
  take_step(tab, :take_hints)
  first = piles(tab)
  tab.click("Start over")
  take_step(other, :sign_by_hand)
  second = piles(other)
  other.click("Start over")
  tab.click("Show my signature")
  expect piles(tab) == second and piles(other) == second and second != first
}

test "the keys still work once the button has gone from under the focus" {
  tab = open_tab("/?sheet=otto")
  for key in ["h", "h", "backspace"] { tab.press(key) }
  tab.press_in("Show my signature", "enter")
  expect is_signed(tab)
  tab.press("ctrl+z")
  expect line(tab) == ["Hook"]
}
