import test_tabs
import ./playing { game, open_hugo, play, work }

with test_tabs

test "whatever was done, it's all there when the sheet is opened again" {
  set_time_limit(120s)

  (tab, later) = (open_hugo(), open_hugo())
  for move in game(each(0..3)) {
    play(tab, move)
    later.reload()
    expect work(later) == work(tab)
  }
}
