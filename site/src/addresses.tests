// Addresses that people have shared, and lines that they have saved, rely on each address always
// setting the same puzzle. So if a test here fails, don't copy in the new answer: a change to the
// composer, the strokes or the alphabet needs an address of a new kind.
import crc
import test_tabs { css, open_tab }
import ./commission { from_link }
import ./dab { Dab }
import ./helpers { path_of, status, tip }
import ./lettering
import ./outline
import ./plane { Point }
import ./puzzle { Puzzle }
import ./samples { letters }
import ./setting
import ./sheets { Sheet }
import ./stroke { Piece, Stroke }

// The answer, and then where the pen starts, the spots and the seal. A stroke has < if it's
// reversed, and ~ if it's mirrored.
fn summary(made: Puzzle) -> Text {
  answer = made.answer.map(piece => {
    "{piece.stroke.name}{"<".repeat(Int(piece.is_reversed))}{"~".repeat(Int(piece.is_mirrored))}"
  })

  places = ([made.name.start.at] + made.spots + [made.seal]).map(at => "{at.x},{at.y}")
  "{answer.join(" ")} | {places.join(" ")}"
}

// Each row has a name, strokes, a seed and perhaps a hand. The longest seed is more than a
// JavaScript number holds.
const known = """
  Ada/4/1: noose~ whip eight<~ scroll~ | 703,190 790,226 670,393 544,268 382,503 288,703
  Ada/4/2: oval~ hook noose swash<~ | 787,316 866,371 753,517 60,580
  Ada/4/3: hook oval sweep curl< | 988,448 853,636 151,141 338,225
  Ada/4/4: curl whip sweep<~ oval~ | 721,269 826,316 423,581 223,707
  Ada/4/5: oval<~ scroll curl~ twirl< | 644,194 710,152 864,269 1017,606 240,364 564,339 81,461
  Ada/4/6: hook~ curl<~ scroll swash< | 843,379 774,257 719,488 218,381
  Ada//: noose~ whip oval<~ twirl~ | 869,297 956,333 659,513 426,360 224,345 70,449
  I/3/1: scroll~ curl noose<~ | 668,736 794,634 998,185 416,560 68,413
  Bo/3/-7: whip eight~ oval<~ | 820,290 572,344 698,469 449,520 316,427
  Bo/3/9007199254740993: whip noose<~ curl | 798,361 573,519 381,435 425,527
  Zoë Marsh/5/482913: hook swash<~ twirl< oval~ scroll | 907,349 619,495 433,487 248,430 188,302
  François O’Neil-Müller/6/999999: oval<~ hook swash~ noose~ eight<~ curl<~ | 917,205 983,163 536,311 390,598 180,390 110,472 169,603
  Nguyễn/3/1: hook swash~ noose~ | 999,274 324,417 69,620
  Wilhelmina Montgomery/7/1: hook noose<~ swash<~ oval scroll curl< twirl | 948,409 869,568 526,638 321,484 183,195 445,212 637,198 783,297
  Nguyễn/3/1/2: hook swash~ noose~ | 999,274 324,417 69,620
  Šťastný Veľký/5/482913/2: sweep swash<~ scroll twirl~ eight< | 903,147 1063,493 815,457 527,435 356,440 132,662 180,516
  Ľubomír Vĺčko-Lễ Ĵoĥaná/7/1/2: hook~ whip<~ sweep swash<~ curl~ eight twirl<~ | 754,350 952,580 713,594 346,581 576,598 233,512
  """

// The page runs as JavaScript, and the test natively, so this also compares the two.
test "each address sets the puzzle that it always has" with test_tabs {
  set_time_limit(120s)

  (address, expected) = each(known.lines()).cut_text(": ")
  parts = address.split('/').list()
  [name, strokes, seed, ..] = parts else panic("a row needs three parts")
  hand = parts.get(3)
  made = from_link(name, strokes, seed, hand: hand else "").puzzle() else panic("none was made")
  expect summary(made) == expected

  tab = open_tab(
    "/?name={name}&strokes={strokes}&seed={seed}" + (hand.map(it => "&hand={it}") else "")
  )
  expect path_of(tab, ".name") == outline.of_runs(made.name.runs)
  expect tip(tab) == "translate({made.name.start.at.x} {made.name.start.at.y}) rotate(0)"
  expect tab.attribute(css(".seal"), "transform") == "translate({made.seal.x} {made.seal.y})"
  expect tab.count(css(".spot")) == made.spots.size
  for at in made.spots {
    expect tab.count(css(".spot[transform='translate({at.x} {at.y})']")) == 1
  }

  expect helpers.tray(tab) == made.deal().tray.map(piece => Text(piece.stroke.title))
}

fn checksum(parts: [Text]) -> Text { Int(crc.crc32(0, parts.join("\n"))).hex(8) }

fn checksum_of_ink(dabs: [Dab]) -> Text {
  checksum(dabs.map(dab => "{dab.x} {dab.y} {dab.radius}"))
}

test "the strokes and the letters have the shapes that they always had" {
  name = lettering.write(letters, Point { x: 0, y: 0 }, hand: :first)
  expect checksum_of_ink(name.ink.dabs + name.tail) == "37551de4"

  strokes = Stroke.all.flat_map(stroke => puzzle.draw(name, [Piece { stroke }]).dabs)
  expect checksum_of_ink(strokes) == "620e5a8c"
}

test "the sheets have the addresses and the puzzles that they always had" {
  expect checksum(Sheet.all.map(sheet => "{sheet.name} {sheet.title} {summary(sheet.puzzle())}"))
    == "1ec20e67"
}

test "a line that was saved for an address is found there again" with test_tabs {
  pieces = `[{"stroke": "whip"}, {"stroke": "eight", "is_mirrored": true}, `
    + `{"stroke": "oval", "is_reversed": true, "is_mirrored": true}]`
  tab = open_tab("/")
  tab.store(:local, "growing-flourish", `{"drafts": {"Bo/3/-7": ` + pieces + "}}")
  tab.visit("/?name=Bo&strokes=3&seed=-7")
  expect status(tab) == "Signed and sealed."
  for other in ["Bo&strokes=3&seed=7", "Bo&strokes=7&seed=-7", "bo&strokes=3&seed=-7"] {
    tab.visit("/?name={other}")
    expect helpers.line(tab) == []
  }
}

const marks = "\u{300}\u{301}\u{302}\u{303}\u{308}\u{30a}\u{30c}\u{327}"

// Stands for the ink and the puzzles of names that have each accent on each kind of letter.
fn checksum_of_accented(hand: Str, first_names: List<Text>) -> Text {
  var names = first_names
  for mark in marks.chars {
    names.push("bdfhijkltLeE".chars.list().map(base => "{base}{mark}").join(""))
    names.push(marks.chars.list().map(second => "a{mark}{second}").join(""))
  }

  checksum(names.map(name => {
    made = from_link(name, "3", "1", hand: hand).puzzle() else panic("none was made")
    "{checksum_of_ink(made.name.ink.dabs + made.name.tail)} {summary(made)}"
  }))
}

test "at an address of the first kind, accents lie where they always did, however badly" {
  set_time_limit(120s)

  names: List<Text> = ["Šťastný Veľký", "Ae\u{302}\u{303}\u{301}", "{"M".repeat(21)}śřš"]
  expect checksum_of_accented("", names) == "201ab6d1"
}

test "at an address of the second kind, accents lie where they always did" {
  set_time_limit(120s)

  names: List<Text> = ["Šťastný Veľký", "Lễ lễ Tấn", "{"M".repeat(21)}śřš"]
  expect checksum_of_accented("2", names) == "c6186d1b"
}

test "a line that was saved for an address of the second kind is found there alone" with test_tabs {
  tab = open_tab("/")
  tab.store(:local, "growing-flourish", `{"drafts": {"Nguyễn/3/1/2": [{"stroke": "hook"}]}}`)
  tab.visit("/?name=Nguyễn&strokes=3&seed=1&hand=2")
  expect helpers.line(tab) == ["Hook"]
  tab.visit("/?name=Nguyễn&strokes=3&seed=1")
  expect helpers.line(tab) == []
}

// Each row has a name and a code. The last two were drawn with the Fine nib and the Broad.
const set_by_hand = """
  Otto/3f7952b3bfb6a5fd32953394: sweep hook swash< | 760,388 880,520 973,174
  Otto/3f7952b3b02ecb31cebbeb861ec43b74d244a5abd5ee1: twirl eight<~ curl<~ scroll~ sweep< swash<~ hook oval~ noose< whip~ | 760,388 1000,500 787,344
  Šťastný Veľký/3f82f23a0ccb0a79f0564fa97f0: hook twirl | 837,265 502,433 742,415 320,309
  Otto/407782fcbaaf60a8db146: hook twirl | 760,388 697,488 415,417
  Otto/4175b245b722a43876aa1: oval hook< | 760,388 892,296 1014,303
  """

test "each hand-set address sets the puzzle that it always has, and finds its line" with test_tabs {
  (key, expected) = each(set_by_hand.lines()).cut_text(": ")
  (name, some(code)) = key.cut('/') else panic("a row needs two parts")
  made = setting.from_link(name, code).puzzle() else panic("it was refused")
  expect summary(made) == expected

  tab = open_tab("/")
  tab.store(:local, "growing-flourish", `{"drafts": {"` + key + `": [{"stroke": "hook"}]}}`)
  tab.visit("/?set={name}&code={code}")
  expect helpers.line(tab) == ["Hook"] and path_of(tab, ".name") == outline.of_runs(made.name.runs)
  expect path_of(tab, ".tail") == outline.of_run(made.name.tail)
  expect helpers.seal(tab) == "translate({made.seal.x} {made.seal.y})"
  expect helpers.has_spots(tab, made.spots.map(at => (at.x, at.y)))
}

test "an old address ignores the words that the new kinds use" with test_tabs {
  extra = each("code=1", "set=Bo", "design=Bo")
  expect open_tab("/?sheet=ada&{extra}").is_visible("3. Ada")
  expect helpers.tray(open_tab("/?name=Jo&strokes=3&seed=1&{extra}")) == ["Whip", "Oval", "Twirl"]
}

test "spaces round a hand-set name make no difference, but capitals in its code do" with test_tabs {
  tab = open_tab("/?set=Otto&code=407782fcbaaf60a8db146")
  tab.click("Add the Hook")
  tab.visit("/?set=%20Otto%20&code=407782fcbaaf60a8db146")
  expect helpers.line(tab) == ["Hook"] and helpers.seal(tab) == "translate(415 417)"
  tab.visit("/?set=Otto&code=407782FCBAAF60A8DB146")
  expect tab.is_visible("This link has no puzzle")
}

test "an unknown hand is the first, and the second has a line of its own" with test_tabs {
  tab = open_tab("/?name=Jo&strokes=3&seed=1")
  tab.click("Add the Twirl")
  tab.visit("/?name=Jo&strokes=3&seed=1&hand=3")
  expect helpers.line(tab) == ["Twirl"] and helpers.seal(tab) == "translate(212 403)"
  tab.visit("/?name=Jo&strokes=3&seed=1&hand=2")
  expect helpers.line(tab) == [] and helpers.seal(tab) == "translate(212 403)"
}
