import ./samples { curl, hook, oval, sweep }

const back_sweep = sweep.reversed()

// The pen starts at (565, 388). The curl ends at (626, 343), heading north at a width of 6, so the
// sweep is at 3/2, and goes 123 ahead and 250.5 to the left.
fn sample() -> Puzzle {
  Puzzle {
    name: lettering.write("Ada", Point { x: 400, y: 400 }, hand: :first),
    spots: [Point { x: 670, y: 435 }],
    seal: Point { x: 375, y: 220 },
    answer: [curl, back_sweep],
  }
}

fn attempt(puzzle: Puzzle, pieces: [Piece]) -> Verdict { judge(puzzle, puzzle.arranged(pieces)) }

expect attempt(sample(), [curl, back_sweep]).is_signed
expect not attempt(sample(), []).is_signed

test "the middle of the pen has to end on the seal" {
  expect attempt(Puzzle { ..sample(), seal: Point { x: 403, y: 220 } }, [
    curl,
    back_sweep,
  ]).is_signed
  expect not attempt(Puzzle { ..sample(), seal: Point { x: 404, y: 220 } }, [
    curl,
    back_sweep,
  ]).is_signed
}

test "passing over the seal isn't finishing at it" {
  expect not attempt(Puzzle { ..sample(), seal: Point { x: 626, y: 343 } }, [
    curl,
    back_sweep,
  ]).is_at_seal
}

test "a line that does everything else still has to use the whole tray" {
  verdict = attempt(Puzzle { ..sample(), seal: Point { x: 626, y: 343 } }, [curl])
  expect verdict.is_at_seal and verdict.circled_count() == 1 and not verdict.is_signed
}

test "one spot that's missed is enough to fail" {
  spots = sample().spots + [Point { x: 900, y: 600 }]
  verdict = attempt(Puzzle { ..sample(), spots }, [curl, back_sweep])
  expect verdict.circled_count() == 1 and not verdict.is_signed
}

test "a fault is laid to the stroke that makes it" {
  puzzle = Puzzle { ..sample(), answer: [hook, back_sweep] }
  back = attempt(puzzle, [hook.mirrored(), back_sweep])
  fault = back.fault else panic("the sweep runs down through the name")
  expect fault.offense == :crosses_name and back.piece_at_fault() == back_sweep
}

test "a fault fails a line that meets every mark" {
  // This name is far enough to the right that the Curl goes over the edge, and nothing else does.
  shift = Point { x: 490, y: 0 }
  moved = Puzzle {
    ..sample(),
    name: lettering.write("Ada", Point { x: 400, y: 400 }.plus(shift), hand: :first),
    spots: sample().spots.map(center => center.plus(shift)),
    seal: sample().seal.plus(shift),
  }

  verdict = attempt(moved, [curl, back_sweep])
  expect verdict.is_at_seal and verdict.circled_count() == 1
  expect verdict.piece_at_fault() == curl and not verdict.is_signed
}

test "the largest and the smallest lines can be judged" {
  is_reversed = each(false, true)
  strokes: List<stroke.Stroke> = [:scroll, :hook, :curl, :swash, :twirl, :whip, :eight]
  answer = strokes.map(stroke => Piece { stroke, is_reversed })
  verdict = attempt(Puzzle { ..sample(), answer }, answer)
  expect verdict.flourish.links[6].exit.exact_width().label()
    == if is_reversed { "1/25" } else { "225" }
  expect not verdict.is_signed
}

test "a spot isn't clear if it's on a letter, the tail, the seal or another spot" {
  name = sample().name
  taken = each(
    name.ink.dabs[0].center(),
    name.ink.dabs[name.ink.dabs.size - 1].center(),
    name.start.at,
    Point { x: 375, y: 260 },
    Point { x: 690, y: 435 },
  )

  expect Puzzle { ..sample(), spots: sample().spots + [Point { x: 375, y: 270 }] }.has_clear_spots()
  expect not Puzzle { ..sample(), spots: sample().spots + [taken] }.has_clear_spots()
}

test "a saved tray is put back in its order, and can't take a stroke from the line" {
  turned = [curl.mirrored(), back_sweep]
  expect sample().resumed([], turned).tray == turned

  arrangement = sample().resumed([curl], turned[..] + [oval])
  expect arrangement.line == [curl] and arrangement.tray == [back_sweep]
}
