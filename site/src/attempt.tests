import test_tabs
import ./playing { Moves, open_hugo, play, work }

with test_tabs

test "whatever was done, it's all there when the sheet is opened again" (moves: Moves) {
  set_time_limit(120s)

  tab = open_hugo()
  for move in moves { play(tab, move) }
  made = work(tab)
  tab.reload()
  expect work(tab) == made
}
