// The twelve sheets of the copybook, from the first lesson to the last.
import ./lettering
import ./plane { Point }
import ./puzzle { Puzzle }
import ./stroke { Piece, Stroke }

// `x` and `y` are the middle of the name's baseline.
pub table Sheet | title: Str     | x: Int | y: Int {
  otto          | "Otto"         | 631    | 347
  ivy           | "Ivy"          | 588    | 215
  ada           | "Ada"          | 560    | 460
  hugo          | "Hugo"         | 880    | 377
  maeve         | "Maeve"        | 711    | 307
  felix         | "Felix"        | 346    | 362
  jasper        | "Jasper"       | 706    | 186
  beatrix       | "Beatrix"      | 591    | 381
  rosalind      | "Rosalind"     | 405    | 458
  theodora      | "Theodora"     | 531    | 203
  zephyr        | "Zephyr"       | 719    | 267
  scheherazade  | "Scheherazade" | 593    | 481
}

pub table lesson(sheet: Sheet) -> Str {
  :otto         => "Add both strokes to the line. Each grows to match the one before, so order matters."
  :ivy          => "Mirror a stroke, and it bends to the other side."
  :ada          => "Reverse a stroke, and it runs from thick to thin."
  :hugo         => "Three strokes that all swell. The page is only just wide enough."
  :maeve        => "A stroke that shrinks first leaves room for one that swells."
  :felix        => "Two spots close together are the mark of an Eight or a Twirl."
  :jasper       => "Start with the spot nearest the pen, and see where that leaves you."
  :beatrix      => "Sometimes the way to the seal is right round the name."
  :rosalind     => "Small loops come early, and the grand gesture last."
  :theodora     => "The space between two spots tells you the scale of the stroke that takes them."
  :zephyr       => "A ring can be made of several strokes, so long as the line closes it."
  :scheherazade => "Seven strokes, and no more lessons."
}

// The seal, and then the spots.
table marks(sheet: Sheet) -> ((Int, Int), List<(Int, Int)>) {
  :otto         => ((274, 379), [(696, 485), (456, 503)])
  :ivy          => ((325, 626), [(840, 156), (592, 500)])
  :ada          => ((535, 280), [(830, 495)])
  :hugo         => ((68, 464), [(791, 517), (543, 345), (273, 325)])
  :maeve        => ((210, 600), [(918, 514), (685, 481), (415, 460)])
  :felix        => ((49, 459), [(832, 303), (692, 164), (226, 567), (586, 594)])
  :jasper       => ((67, 617), [(1040, 276), (578, 658), (767, 470), (325, 412)])
  :beatrix      => ((1110, 714), [(730, 519), (490, 537)])
  :rosalind     => ((942, 680), [(742, 410), (862, 401), (1029, 499), (905, 307), (576, 162)])
  :theodora     => ((1145, 571), [(705, 341), (465, 359), (129, 161), (378, 546), (855, 449)])
  :zephyr       => ((1112, 514), [(1007, 283), (923, 200), (513, 372), (1013, 575), (810, 590), (262, 524)])
  :scheherazade => ((861, 70), [(963, 440), (879, 523), (437, 569), (599, 557), (216, 681), (680, 251)])
}

fn plain(stroke: Stroke) -> Piece { Piece { stroke } }
fn reversed(stroke: Stroke) -> Piece { plain(stroke).reversed() }
fn mirrored(stroke: Stroke) -> Piece { plain(stroke).mirrored() }
fn both(stroke: Stroke) -> Piece { plain(stroke).reversed().mirrored() }

table answer(sheet: Sheet) -> List<Piece> {
  :otto         => [plain(:hook), plain(:twirl)]
  :ivy          => [mirrored(:curl), plain(:scroll)]
  :ada          => [plain(:curl), reversed(:sweep)]
  :hugo         => [plain(:whip), plain(:noose), mirrored(:twirl)]
  :maeve        => [both(:sweep), plain(:scroll), mirrored(:twirl)]
  :felix        => [mirrored(:swash), mirrored(:eight), plain(:hook), both(:twirl)]
  :jasper       => [plain(:scroll), both(:sweep), plain(:eight), mirrored(:noose)]
  :beatrix      => [plain(:hook), plain(:twirl), plain(:whip), both(:sweep)]
  :rosalind     => [plain(:twirl), both(:curl), mirrored(:scroll), mirrored(:noose), mirrored(:whip)]
  :theodora     => [plain(:hook), plain(:twirl), both(:curl), mirrored(:scroll), both(:noose)]
  :zephyr       => [mirrored(:eight), plain(:whip), mirrored(:swash), both(:hook), plain(:noose), reversed(:twirl)]
  :scheherazade => [plain(:eight), plain(:whip), reversed(:twirl), mirrored(:curl), plain(:sweep), reversed(:noose), reversed(:hook)]
}

pub fn Sheet.puzzle(self) -> Puzzle {
  (seal, spots) = marks(self)
  name = lettering.write(@title, Point { x: @x, y: @y }, hand: :first) catch _ {
    panic("a name can't be written")
  }

  Puzzle {
    name,
    spots: spots.map(((x, y)) => Point { x, y }),
    seal: Point { x: seal.0, y: seal.1 },
    answer: answer(self),
  }
}

pub fn Sheet.number(self) -> Int { Int(self) + 1 }
pub fn Sheet.next(self) -> Sheet? { Sheet.all.get(Int(self) + 1) }
pub fn Sheet.link(self) -> Href { "?sheet={@name}" }
