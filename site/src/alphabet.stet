// A joined-up alphabet, drawn upright with y pointing up. Small letters are 20 high, and
// capitals 50. Each run is one movement of the pen, written as knots for curve.stet.

// The next letter begins `width` further on. A join from the letter before arrives at the knot
// `entry`. If `leads_on` is true, a join to the next leaves from the end of the last run.
pub data Glyph { width: Int, entry: Text?, leads_on: Bool, runs: List<Text> }

// Most letters are entered in one of these ways.
const bowl = "1 14 65"
const ascender = "4 20 62"
const stem = "0 19 72"
const arch = "0 16 58"

fn small(width: Int, entry: Str, take runs: List<Text>) -> Glyph {
  Glyph { width, entry, leads_on: true, runs }
}

fn leading(width: Int, take runs: List<Text>) -> Glyph {
  Glyph { width, entry: none, leads_on: true, runs }
}

fn apart(width: Int, take runs: List<Text>) -> Glyph {
  Glyph { width, entry: none, leads_on: false, runs }
}

pub fn glyph(letter: Char) -> Glyph? {
  match letter {
    'a' => small(25, bowl, [
      "13 15 100, 8 20 180, 0 9 270, 5 0 0, 13 13 80",
      "14 20 270, 14 6 270, 18 0 0",
    ])
    'b' => small(22, ascender, [
      "4 20 62, 10 40 90, 6 47 180, 0 32 268, 0 8 270, 6 0 0, 13 13 90, 11 20 180, 9 17 280, 15 14 0",
    ])
    'c' => small(18, bowl, ["12 15 90, 8 20 180, 0 9 270, 7 0 0"])
    'd' => small(25, bowl, [
      "13 15 100, 8 20 180, 0 9 270, 5 0 0, 13 13 80",
      "14 42 270, 14 6 270, 18 0 0",
    ])
    'e' => small(17, "1 8 25", ["1 8 25, 11 17 90, 7 20 180, 0 9 270, 7 0 0"])
    'f' => small(16, ascender, [
      "4 20 62, 10 40 90, 6 47 180, 0 32 268, 0 -16 270, 4 -25 0, 8 -14 95, 0 2 150",
      "0 2 -10, 8 2 15",
    ])
    'g' => small(24, bowl, [
      "13 15 100, 8 20 180, 0 9 270, 5 0 0, 13 13 80",
      "14 20 270, 14 -12 268, 8 -26 180, 4 -19 80, 16 -2 42",
    ])
    'h' => small(25, ascender, [
      "4 20 62, 10 40 90, 6 47 180, 0 32 268, 0 0 270",
      "0 6 80, 9 20 0, 14 13 270, 14 6 270, 18 0 0",
    ])
    'i' => small(12, stem, ["0 30 270, 0 29 270", "0 20 270, 0 6 270, 4 0 0"])
    'ı' => small(12, stem, ["0 20 270, 0 6 270, 4 0 0"])
    'j' => small(11, stem, [
      "0 30 270, 0 29 270",
      "0 20 270, 0 -12 268, -6 -26 180, -10 -19 80, 2 -2 42",
    ])
    'k' => small(23, ascender, [
      "4 20 62, 10 40 90, 6 47 180, 0 32 268, 0 0 270",
      "0 7 80, 9 20 0, 13 16 270, 4 10 180",
      "4 10 0, 10 5 295, 16 0 0",
    ])
    'l' => small(14, ascender, ["4 20 62, 10 40 90, 6 47 180, 0 32 268, 0 8 270, 6 0 0"])
    'm' => small(43, arch, [
      "0 16 58, 4 20 0, 7 14 270, 7 0 270",
      "7 6 80, 15 20 0, 19 14 270, 19 0 270",
      "19 6 80, 27 20 0, 32 13 270, 32 6 270, 36 0 0",
    ])
    'n' => small(31, arch, [
      "0 16 58, 4 20 0, 7 14 270, 7 0 270",
      "7 6 80, 15 20 0, 20 13 270, 20 6 270, 24 0 0",
    ])
    'o' => small(23, bowl, ["8 20 180, 0 9 270, 6 0 0, 14 12 90, 10 20 175, 8 18 280, 16 14 0"])
    'p' => small(23, stem, [
      "0 24 270, 0 -24 270",
      "0 8 80, 9 20 0, 14 11 270, 7 0 180, 2 3 130",
      "6 0 0, 14 1 12",
    ])
    'q' => small(26, bowl, [
      "13 15 100, 8 20 180, 0 9 270, 5 0 0, 13 13 80",
      "14 20 270, 14 -18 270, 18 -26 0, 21 -16 95, 14 0 130",
      "14 0 0, 19 1 15",
    ])
    'r' => small(21, "1 22 75", ["1 23 280, 5 19 -10, 11 19 0", "11 19 245, 9 6 270, 13 0 0"])
    's' => small(21, "5 22 65", ["5 23 290, 12 7 275, 6 0 180, 0 4 120", "5 0 0, 12 1 12"])
    't' => small(15, "1 20 78", ["-5 25 0, 11 25 0", "1 36 270, 1 6 270, 6 0 0"])
    'u' => small(25, stem, ["0 20 270, 0 7 270, 5 0 0, 14 15 80", "14 20 270, 14 6 270, 18 0 0"])
    'v' => small(29, arch, [
      "0 16 58, 4 20 0, 7 13 270, 7 6 270, 12 0 0, 20 14 90, 18 20 180, 16 17 280, 22 14 0",
    ])
    'w' => small(35, stem, [
      "0 20 270, 0 7 270, 5 0 0, 13 15 80",
      "13 20 270, 13 7 270, 18 0 0, 26 14 90, 24 20 180, 22 17 280, 28 14 0",
    ])
    'x' => small(25, arch, ["3 0 55, 17 20 55", "0 16 58, 4 20 0, 10 10 290, 17 0 0"])
    'y' => small(24, stem, [
      "0 20 270, 0 7 270, 5 0 0, 14 15 80",
      "14 20 270, 14 -12 268, 8 -26 180, 4 -19 80, 16 -2 42",
    ])
    'z' => small(22, arch, [
      "0 16 58, 6 20 0, 11 14 270, 4 3 215",
      "4 3 10, 12 -8 270, 5 -26 190, 1 -19 80, 15 -2 40",
    ])
    'A' => leading(51, [
      "0 10 270, 9 0 0, 26 26 68, 38 50 62",
      "14 20 10, 42 21 0",
      "38 50 265, 37 8 270, 43 0 0",
    ])
    'B' => apart(49, [
      "20 47 262, 18 18 266, 8 0 180, 0 8 90",
      "6 30 170, 0 37 80, 22 51 0, 38 40 270, 24 28 185",
      "24 28 0, 42 14 270, 31 0 180, 24 6 100",
    ])
    'C' => leading(34, ["2 36 -25, 16 33 10, 31 45 90, 24 51 180, 4 20 268, 18 0 0"])
    'D' => apart(51, [
      "18 44 262, 16 16 262, 6 0 185, 0 3 90, 6 6 -10, 26 0 0, 45 27 90, 22 51 180, 0 36 270, 7 29 10",
    ])
    'E' => leading(33, [
      "26 40 40, 29 46 100, 20 51 180, 8 40 270, 20 29 0",
      "20 29 175, 1 13 270, 16 0 0",
    ])
    'F' => apart(40, [
      "6 34 170, 0 41 80, 12 50 0, 32 48 0, 46 52 35",
      "27 48 258, 24 18 266, 13 0 180, 4 8 90",
      "15 26 5, 37 27 5",
    ])
    'G' => leading(42, [
      "2 36 -25, 16 33 10, 31 45 90, 24 51 180, 4 26 268, 16 8 0, 31 25 75",
      "31 26 270, 30 -8 266, 20 -24 180, 15 -16 80, 33 -2 35",
    ])
    'H' => leading(52, [
      "0 42 70, 9 50 0, 17 50 20",
      "17 50 262, 15 18 266, 7 0 180, 0 7 90",
      "15 22 15, 38 29 25, 48 45 90, 44 51 180, 37 32 268, 37 8 270, 43 0 0",
    ])
    'I' => apart(32, ["10 32 170, 4 39 80, 26 51 15", "26 51 255, 22 18 266, 11 0 180, 0 9 90"])
    'J' => leading(33, [
      "8 28 165, 2 37 80, 22 51 10",
      "22 51 265, 21 -8 268, 11 -26 180, 6 -17 80, 24 -2 35",
    ])
    'K' => leading(50, [
      "0 42 70, 9 50 0, 17 50 20",
      "17 50 262, 15 18 266, 7 0 180, 0 7 90",
      "16 27 25, 36 47 48, 45 50 -20",
      "17 27 0, 30 14 290, 41 0 0",
    ])
    'L' => leading(40, [
      "4 34 -20, 18 31 15, 34 45 90, 28 51 180, 18 26 262, 5 0 185, 0 3 90, 6 6 -10, 30 -1 0",
    ])
    'M' => leading(65, [
      "0 9 270, 7 0 0, 18 26 76, 25 50 72",
      "25 50 272, 31 2 282",
      "31 2 68, 51 50 68",
      "51 50 266, 51 8 270, 57 0 0",
    ])
    'N' => apart(49, [
      "0 9 270, 7 0 0, 16 26 82, 19 50 82",
      "19 50 285, 38 0 295",
      "38 0 86, 43 38 80, 54 51 10",
    ])
    'O' => apart(44, [
      "24 51 175, 0 22 270, 16 0 0, 36 30 90, 25 46 180, 16 36 270, 26 27 0, 42 35 45",
    ])
    'P' => apart(38, [
      "20 47 262, 18 18 266, 8 0 180, 0 8 90",
      "6 30 170, 0 37 80, 22 51 0, 41 39 270, 25 26 175",
    ])
    'Q' => leading(48, [
      "20 51 180, 0 24 270, 17 0 0, 37 27 90, 20 51 180",
      "10 9 20, 22 7 -35, 38 -3 0",
    ])
    'R' => leading(53, [
      "20 47 262, 18 18 266, 8 0 180, 0 8 90",
      "6 30 170, 0 37 80, 22 51 0, 39 39 270, 23 27 185",
      "23 27 0, 34 13 290, 44 0 0",
    ])
    'S' => apart(38, [
      "30 38 50, 33 46 100, 24 51 180, 13 40 275, 22 26 312, 30 12 270, 14 0 180, 0 11 90, 7 17 0",
    ])
    'T' => apart(37, [
      "6 34 170, 0 41 80, 12 50 0, 32 48 0, 46 52 35",
      "27 48 258, 24 18 266, 13 0 180, 4 8 90",
    ])
    'U' => leading(51, [
      "0 40 75, 8 50 0, 13 42 270, 11 14 270, 20 0 0, 37 26 80",
      "38 50 268, 37 8 270, 43 0 0",
    ])
    'V' => apart(38, ["0 40 75, 8 50 0, 14 40 275, 19 0 278", "19 0 62, 37 40 72, 47 51 10"])
    'W' => apart(57, [
      "0 40 75, 8 50 0, 13 40 274, 16 0 275",
      "16 0 68, 33 48 72",
      "33 48 274, 38 0 277",
      "38 0 64, 54 40 74, 63 51 10",
    ])
    'X' => leading(46, [
      "0 7 280, 6 0 0, 22 26 60, 41 51 10",
      "2 42 70, 10 50 0, 22 25 285, 37 0 0",
    ])
    'Y' => leading(46, [
      "0 40 75, 8 50 0, 13 42 270, 12 28 270, 20 16 0, 35 36 78",
      "36 50 268, 34 -8 266, 24 -26 180, 19 -17 80, 37 -2 35",
    ])
    'Z' => leading(43, [
      "2 40 80, 11 50 0, 26 48 0, 37 50 25",
      "37 50 235, 2 0 235",
      "10 25 0, 30 26 0",
      "2 0 35, 10 3 0, 33 -1 0",
    ])
    ' ' => apart(14, [])
    '-' => apart(18, ["0 11 10, 11 12 10"])
    '.' => apart(10, ["1 1 270, 1 0 270"])
    '\'' | '’' => apart(8, ["3 48 270, 0 38 240"])
    else => none
  }
}

// The dot of an i or a j is its first run.
pub fn Glyph.undotted(self) -> Glyph { Glyph { ..self, runs: @runs[1..] } }

// How far along the top of a tall small letter is.
pub fn summit(letter: Char) -> Int? {
  match letter {
    'b' | 'f' | 'h' | 'k' | 'l' => 6
    'd' => 14
    't' => 1
    else => none
  }
}

// Czech and Slovak write a caron on these letters as a tick. The next letter stands `room` further
// on, which is enough for the smallest writing.
pub data Tick { run: Text, room: Int }

pub fn tick(letter: Char) -> Tick? {
  match letter {
    'd' => Tick { run: "24 46 270, 22 37 245", room: 9 }
    'l' => Tick { run: "19 51 270, 17.5 42 250", room: 11 }
    't' => Tick { run: "12 43 270, 10.5 34 250", room: 9 }
    'L' => Tick { run: "43 54 270, 41.5 45 250", room: 10 }
    else => none
  }
}

pub const caron: Char = '\u{30c}'
pub const cedilla: Char = '\u{327}'

// The runs of a combining accent, from the top of its letter, or for a cedilla from the bottom.
pub fn accent(mark: Char) -> List<Text>? {
  match mark {
    '\u{300}' => ["-3 15 305, 2 7 305"]
    '\u{301}' => ["4 15 235, -2 7 235"]
    '\u{302}' => ["-5 7 55, 0 14 55", "0 14 305, 5 7 305"]
    '\u{303}' => ["-7 8 60, -3 12 0, 3 9 0, 7 13 60"]
    '\u{308}' => ["-4 10 270, -4 9 270", "4 10 270, 4 9 270"]
    '\u{30a}' => ["0 14 180, 0 6 0, 0 14 180"]
    '\u{30c}' => ["-5 14 305, 0 7 305", "0 7 55, 5 14 55"]
    '\u{327}' => ["2 0 250, 5 -7 270, -1 -11 170"]
    else => none
  }
}
