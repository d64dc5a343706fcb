import ./samples { curl, hook, oval, sweep }

fn all_in_line() -> Arrangement {
  var arrangement = Arrangement([:curl, :sweep, :hook])
  for piece in [curl, sweep, hook] { arrangement.put_last(piece, :line) }
  arrangement
}

expect Arrangement([:curl, :sweep, :hook]).tray == [sweep, hook, curl]

test "a stroke moves within the line, and the others keep their order" {
  var arrangement = all_in_line()
  arrangement.put(curl, :line, 1)
  expect arrangement.line == [sweep, curl, hook]
  arrangement.put(hook, :line, 0)
  expect arrangement.line == [hook, sweep, curl]
  arrangement.put_last(sweep, :tray)
  expect (arrangement.line, arrangement.tray) == ([hook, curl], [sweep])
}

test "a stroke can't be added twice, and nor can one that wasn't dealt" {
  var arrangement = all_in_line()
  arrangement.put_last(hook, :line)
  arrangement.put_last(oval, :line)
  expect arrangement == all_in_line()
}

test "turning a stroke leaves it in its place" {
  var arrangement = all_in_line()
  arrangement.turn(sweep.reversed())
  expect arrangement.line == [curl, sweep.reversed(), hook]
  expect arrangement.piece(:sweep) == sweep.reversed()
}
