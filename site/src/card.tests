import test_tabs { BrowserTab, css }
import ./helpers { line }
import ./playing { game, open_hugo, play }

with test_tabs

fn turned(tab: BrowserTab) -> List<Bool> {
  playing.Card.all.map(card => tab.attribute("Mirror the {card.title}", "aria-pressed") == "true")
}

// The strokes that M turns, which it then turns back.
fn turned_by_key(tab: BrowserTab) -> List<Text> {
  before = turned(tab)
  tab.press("m")
  after = turned(tab)
  tab.press("m")
  playing.Card.all
    .filter(card => before[Int(card)] != after[Int(card)])
    .map(card => Text(card.title))
}

// The browser is asked where the pointer and the focus are, so this doesn't go by the page's
// events.
test "after any move, M turns a card that has the pointer or the focus, or else the last stroke" {
  set_time_limit(120s)

  tab = open_hugo()
  for move in game(each(6..9)) {
    play(tab, move)
    held = tab.texts(css(".slots li:hover strong, .slots li:focus-within strong"))
    chosen = turned_by_key(tab)
    expect chosen == line(tab)[max(line(tab).size - 1, 0)..]
      or (chosen.size == 1 and held.has(chosen[0]))
  }
}

test "every part of a card chooses it, for the pointer and for the focus" {
  tab = open_hugo()
  tab.press("h")
  tab.press("h")
  title = each("Whip", "Twirl")
  for part in [
    "Move",
    "Reverse the",
    "Mirror the",
    if title == "Whip" { "Take back the" } else { "Add the" },
  ] {
    tab.hover("{part} {title}")
    expect turned_by_key(tab) == [title]
    tab.hover(css(".paper"))
    expect turned_by_key(tab) == ["Loop"]
    tab.focus("{part} {title}")
    expect turned_by_key(tab) == [title]
    tab.focus("Hint")
    expect turned_by_key(tab) == ["Loop"]
  }
}
