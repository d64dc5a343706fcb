const hook_card = CardId { stroke: :hook, pile: :tray }
const curl_card = CardId { stroke: :curl, pile: :line }

fn pointed_after(events: [Event]) -> CardId? {
  var pointing = Pointing()
  for event in events { pointing.note(event) }
  pointing.card()
}

expect pointed_after([]) is none

test "the keyboard takes over from the pointer, for as long as its card has the focus" {
  events: List<Event> = [:pointer_entered(hook_card), :got_focus(curl_card), :pointer_moved]
  expect pointed_after(events) == curl_card
  expect pointed_after(events + [:pointer_left(hook_card)]) == curl_card
  expect pointed_after(events + [:lost_focus(curl_card)]) == hook_card
}

test "a card that comes under the pointer takes over only once the pointer moves" {
  events: List<Event> = [:got_focus(curl_card), :pointer_entered(hook_card)]
  expect pointed_after(events) == curl_card
  expect pointed_after(events + [:pointer_moved]) == hook_card
  expect pointed_after(events + [:pointer_moved, :pointer_left(hook_card)]) is none
}

test "a focus that only followed a click gives way to the pointer" {
  events: List<Event> = [:sent_by_click(curl_card), :got_focus(curl_card)]
  expect pointed_after(events) == curl_card
  expect pointed_after(events + [:pointer_entered(hook_card)]) == hook_card
}

test "the card that has the focus is let go when the pointer leaves it" {
  events: List<Event> = [:pointer_entered(hook_card), :got_focus(hook_card)]
  expect pointed_after(events + [:pointer_left(hook_card)]) is none
}
