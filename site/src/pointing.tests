// Which card R and M turn: first as the rule has it, and then on the page.
import random
import test_tabs { BrowserTab, css, open_tab }
import ./helpers { lay, line, open_ada, piles }
import ./playing { game, open_hugo, play }

with test_tabs

const hook_card = CardId { stroke: :hook, pile: :tray }
const curl_card = CardId { stroke: :curl, pile: :line }

fn pointed_after(events: [Event]) -> CardId? {
  var pointing = Pointing()
  for event in events { pointing.note(event) }
  pointing.card()
}

expect pointed_after([]) is none

test "the keyboard takes over from the pointer, for as long as its card has the focus" {
  events: List<Event> = [:pointer_entered(hook_card), :got_focus(curl_card), :pointer_moved]
  expect pointed_after(events) == curl_card
  expect pointed_after(events + [:pointer_left(hook_card)]) == curl_card
  expect pointed_after(events + [:lost_focus(curl_card)]) == hook_card
}

test "a card that comes under the pointer takes over only once the pointer moves" {
  events: List<Event> = [:got_focus(curl_card), :pointer_entered(hook_card)]
  expect pointed_after(events) == curl_card
  expect pointed_after(events + [:pointer_moved]) == hook_card
  expect pointed_after(events + [:pointer_moved, :pointer_left(hook_card)]) is none
}

test "a focus that only followed a click gives way to the pointer" {
  events: List<Event> = [:sent_by_click(curl_card), :got_focus(curl_card)]
  expect pointed_after(events) == curl_card
  expect pointed_after(events + [:pointer_entered(hook_card)]) == hook_card
}

test "the card that has the focus is let go when the pointer leaves it" {
  events: List<Event> = [:pointer_entered(hook_card), :got_focus(hook_card)]
  expect pointed_after(events + [:pointer_left(hook_card)]) is none
}

test "R reverses the stroke that's pointed at" {
  tab = open_ada()
  tab.click("Add the Curl")
  tab.hover(css(".tint-sweep .face"))
  tab.press("r")
  expect tab.texts(css(".growth")) == ["shrinks ×3/4", "swells ×2"]
}

test "R reverses the last stroke once the card that had the focus has gone" {
  tab = open_tab("/?sheet=hugo")
  tab.press_in("Add the Whip", "enter")
  tab.press_in("Add the Twirl", "enter")
  tab.press("backspace")
  tab.press("r")
  expect tab.texts(css(".line .growth")) == ["shrinks ×2/3"]
}

test "R reverses the card whose handle has the focus" {
  tab = open_ada()
  tab.press("h")
  tab.press_in("Move Sweep", "r")
  expect tab.texts(css(".growth")) == ["shrinks ×3/4", "swells ×2"]
}

test "a card that has the focus stays chosen when the pointer leaves another" {
  tab = open_ada()
  tab.hover(css(".tint-curl .face"))
  tab.focus("Add the Sweep")
  tab.hover(css(".paper"))
  expect tab.count(css(".ghost.tint-sweep")) == 1
}

// The strokes that M turns, which it then turns back.
fn turned_by_key(tab: BrowserTab) -> List<Text> {
  before = piles(tab).mirrored
  tab.press("m")
  after = piles(tab).mirrored
  tab.press("m")
  playing.Card.all
    .map(card => Text(card.title))
    .filter(title => before.has(title) != after.has(title))
}

// The browser is asked where the pointer and the focus are, so this doesn't go by the page's
// events.
test "after any move, M turns a card that has the pointer or the focus, or else the last stroke" {
  set_time_limit(120s)

  tab = open_hugo()
  for move in game(each(6..9)) {
    play(tab, move)
    held = tab.texts(css(".slots li:hover strong, .slots li:focus-within strong"))
    chosen = turned_by_key(tab)
    expect chosen == line(tab)[max(line(tab).size - 1, 0)..]
      or (chosen.size == 1 and held.has(chosen[0]))
  }
}

test "every part of a card chooses it, for the pointer and for the focus" {
  tab = open_hugo()
  tab.press("h")
  tab.press("h")
  title = each("Whip", "Twirl")
  for part in [
    "Move",
    "Reverse the",
    "Mirror the",
    if title == "Whip" { "Take back the" } else { "Add the" },
  ] {
    tab.hover("{part} {title}")
    expect turned_by_key(tab) == [title]
    tab.hover(css(".paper"))
    expect turned_by_key(tab) == ["Loop"]
    tab.focus("{part} {title}")
    expect turned_by_key(tab) == [title]
    tab.focus("Hint")
    expect turned_by_key(tab) == ["Loop"]
  }
}

// The card that the browser says is in this state. Measuring the page has that be Chromium.
fn card_at(tab: BrowserTab, state: Str) -> Text? {
  _ = tab.bounding_box(css("aside"))
  tab.texts(css(".slots li{state} strong")).first()
}

test "R and M turn the card under the pointer, after a click has taken the focus from it" {
  tab = open_tab("/?sheet=felix")
  lay(tab, ["Swash", "Hook", "Eight"])
  tab.click("Mirror the Hook")
  tab.click(css(".tint-hook strong"))
  tab.press("r")
  expect piles(tab).reversed == ["Hook"] and piles(tab).mirrored == ["Hook"]
  tab.press("m")
  expect piles(tab).reversed == ["Hook"] and piles(tab).mirrored == []
  tab.hover(css(".paper"))
  tab.press("r")
  expect piles(tab).reversed == ["Hook", "Eight"] and piles(tab).mirrored == []
}

test "R turns the card that the keyboard has moved, though another has slid under the pointer" {
  tab = open_tab("/?sheet=felix")
  tab.hover(css(".tint-hook .face"))
  tab.press_in("Add the Swash", "enter")
  expect card_at(tab, ":hover") == "Eight"
  tab.press("r")
  expect piles(tab).reversed == ["Swash"] and piles(tab).mirrored == []
}

type Step = point(Text) | click(Text) | focus(Text) | press(Text)

fn steps(seed: Int) -> List<Step> {
  var all: List<Step> = [:point(css(".paper")), :focus("Hint"), :press("backspace"), :press("h")]
  for card in playing.Card.all {
    face = css(".tint-{card.name} strong")
    (mirror, move) = ("Mirror the {card.title}", css("#move-{card.name}"))
    all.extend([:point(face), :point(mirror), :click(face), :click(mirror), :click(move)])
    all.extend([:focus(mirror), :focus(move), :press("tab"), :press("shift+tab")])
  }

  var rng = random.new(seed)
  rng.shuffle(edit all)
  all
}

test "M turns the card under the pointer, unless the keyboard has since gone to another" {
  set_time_limit(120s)

  tab = open_hugo()
  var keyed: Text? = none
  for step in steps(each(0..4)) {
    (was_under, was_focused) = (card_at(tab, ":hover"), tab.bounding_boxes(css("body, :focus")))
    match step {
      :point(target) => tab.hover(target)
      :click(target) => tab.click(target)
      :focus(target) => tab.focus(target)
      :press(key) => tab.press(key)
    }

    (under, focused) = (card_at(tab, ":hover"), card_at(tab, ":focus-within"))
    has_focus_moved = tab.bounding_boxes(css("body, :focus")) != was_focused
    match step {
      :point(_) | :click(_) => if under != was_under { keyed = none }
      :focus(_) | :press("tab") | :press("shift+tab") => if has_focus_moved { keyed = focused }
      :press(_) => {}
    }

    if keyed != focused { keyed = none }
    if under is some(card) { expect turned_by_key(tab) == [keyed else card] }
  }
}
