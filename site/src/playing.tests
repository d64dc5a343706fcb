// Generated play on the Hugo sheet, for tests of what has to hold after any moves.
import random
import test_tabs { BrowserTab, open_tab }
import ./helpers { line }

pub table Card | title: Str {
  whip         | "Whip"
  noose        | "Loop"
  twirl        | "Twirl"
}

pub table Key | name_of_key: Str {
  hint        | "h"
  take_back   | "backspace"
  undo        | "ctrl+z"
  redo        | "ctrl+shift+z"
}

pub type Move = change_pile(Card) | reverse(Card) | mirror(Card) | press(Key) | start_over

// Moves need Chromium, which is too slow for hundreds of short games, so a test plays a few long
// ones.
pub fn game(seed: Int) -> List<Move> {
  var moves: List<Move> = [:start_over]
  for key in Key.all { moves.extend([:press(key), :press(key)]) }
  for card in Card.all {
    moves.extend([
      :change_pile(card),
      :change_pile(card),
      :change_pile(card),
      :reverse(card),
      :mirror(card),
    ])
  }

  var rng = random.new(seed)
  rng.shuffle(edit moves)
  moves
}

pub fn open_hugo() -> BrowserTab { open_tab("/?sheet=hugo") }

pub fn play(tab: BrowserTab, move: Move) {
  match move {
    :change_pile(card) => {
      tab.click("{if line(tab).has(card.title) { "Take back" } else { "Add" }} the {card.title}")
    }
    :reverse(card) => tab.click("Reverse the {card.title}")
    :mirror(card) => tab.click("Mirror the {card.title}")
    :press(key) => tab.press(key.name_of_key)
    :start_over => if tab.is_enabled("Start over") { tab.click("Start over") }
  }
}
