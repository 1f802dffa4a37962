import tasks
import ./helpers { move_in, move_of }

const sample = """
  # A comment.
  color G #3a9d4f webbed foot
  figure small frog
  .G
  GGG

  pair 3,2 1,2 toe and foot
  figure prince
  Y
  G
  color Y gold
  """

// Returns the mistake in a scene, as "line: message".
fn mistake_in(text: Str) -> Text {
  _ = parse(text) catch e { return "{e.line else 0}: {e.message}" }
  "none"
}

test "a scene has its colors and two figures" {
  scene = parse(sample)
  expect scene.palette.get('G') == Ink { color: colors.rgb(0x3a, 0x9d, 0x4f), label: "webbed foot" }
  expect scene.palette.get('Y') == Ink { color: colors.rgb(255, 215, 0), label: "" }
  expect scene.figures[0] == Figure { name: "small frog", letters: grid.of_rows([".G.", "GGG"]) }
  expect scene.figures[1] == Figure { name: "prince", letters: grid.of_rows(["Y", "G"]) }
}

expect parse(sample.replace("\n", " \r\n")) == parse(sample)

test "a mistake in a color is reported with its line" {
  expect mistake_in("color G") == "1: expected a letter and a color, as in: color G #3a9d4f"
  expect mistake_in("color G grean") == "1: grean isn't a color, such as #3a9d4f or gold"
  expect mistake_in("color G #00ff0080") == "1: #00ff0080 isn't opaque"
  expect mistake_in("color G red\ncolor G blue") == "2: G already has a color"

  name = each("GG", "7", "é")
  expect mistake_in("color {name} red")
    == "1: {name} isn't one letter from A to Z or a to z, or a dot for the background"
}

test "a mistake in a figure is reported with its line" {
  expect mistake_in("") == "0: a scene needs two figures, and this has 0"
  expect mistake_in("figure") == "1: a figure needs a name, as in: figure frog"
  expect mistake_in("..") == "1: a row needs a figure line above it"
  expect mistake_in("figure a\nfigure b\n.") == "1: a has no rows"
  expect mistake_in("figure a\n.\nfigure b\n.é") == "4: é has no color line"
  expect mistake_in("figure a\n.X\nfigure b\n.") == "2: X has no color line"
  expect mistake_in("figure a\nfigure b\nfigure c")
    == "3: a scene has only two figures, unless it has keys"
  expect mistake_in("figure a\n G") == "2: a row can't be indented: type a dot for each blank cell"
  expect mistake_in("figure a\nG G").starts_with("2: expected color, figure")
}

test "an empty line between two rows is refused, and not dropped" {
  expect mistake_in("color G green\nfigure a\nGGG\n\nGGG\nfigure b\nG")
    == "4: a row can't be empty: type a dot for a blank row"
}

table RawLine | text: Str {
  full        | "GGG"
  short       | ".G"
  dots        | "..."
  empty       | ""
  spaces      | "  "
  comment     | "# GG"
}

test "a figure that's read has each row where it was typed" (lines: List<RawLine>) {
  text = "color G green\nfigure a\n{lines.map(line => line.text).join("\n")}\nfigure b\nG"
  seen = lines.filter(line => line is not :comment).map(line => line.text.trim())
  top = seen.find_where(row => not row.is_empty()) else return
  bottom = seen.find_last_where(row => not row.is_empty()) else return
  rows = seen[top..bottom + 1]

  scene = parse(text) catch _ {
    expect rows.has("")
    return
  }

  expect scene.figures[0].letters == grid.of_rows(rows)
}

test "a pair's cells are counted from 1" {
  cells = Both { from: Cell { x: 2, y: 1 }, to: Cell { x: 0, y: 1 } }
  expect move_in(sample).landmarks == [Landmark { cells, label: "toe and foot" }]
}

test "a mistake in a pair is reported with its line" {
  expect mistake_in("pair 2,1\n{sample}")
    == "1: expected a cell of each figure, as in: pair 2,14 9,30"
  expect mistake_in("pair 1,1 1,1\n{sample}") == "1: 1,1 is blank in small frog"

  outside = each("0,1", "2,1", "1,3", "1,-9223372036854775808")
  expect mistake_in("pair 2,1 {outside}\n{sample}")
    == "1: {outside} is outside prince, which runs from 1,1 to 1,2"

  garbled = each("toe", "2", "2,", "2,1,1", "99999999999999999999,1")
  expect mistake_in("pair {garbled} 1,1\n{sample}")
    == "1: {garbled} isn't a column and a row, such as 2,14"
}

test "a pair may name its figures, in either order" {
  named = move_of("RG", "G B", each("pair a 2,1 b 1,2 big toe", "pair b 1,2 a 2,1 big toe"))
  expect named == move_of("RG", "G B", "pair 2,1 1,2 big toe")
}

test "a label can look like a figure and a cell" {
  expect move_of("RG", "G B", "pair 2,1 1,2 b 1,1").landmarks[0].label == "b 1,1"
}

test "a mistake in a pair that names its figures is reported with its line" {
  (pair, message) = each(
    ("a 1,1 b", "expected two figures and cells, as in: pair frog 2,14 prince 9,30"),
    ("x 1,1 b 1,1", "there's no figure named x"),
    ("a 1,1 x 1,1", "there's no figure named x"),
    ("a 1,1 a 2,1", "no move is between a and a, so this pair isn't used"),
    ("b 2,1 a 1,1", "2,1 is outside b, which runs from 1,1 to 1,1"),
    ("b 1,1 a toe", "toe isn't a column and a row, such as 2,14"),
  )

  expect mistake_in("pair {pair}\ncolor G green\nfigure a\nGG\nfigure b\nG") == "1: {message}"
}

// Seven lines, so that what follows starts on the eighth.
const three = "color G green\nfigure a\nG\nfigure b\nG\nfigure c\nG\n"

test "keys put figures on frames, wherever they're typed" {
  scene = parse("key 1 c\nkey 2 c ease-in\n{three}key 9 a ease-in-out\nkey 65535 c")
  expect scene.keys == some([
    Key { frame: 1, figure: 2 },
    Key { frame: 2, figure: 2, ease: :ease_in },
    Key { frame: 9, figure: 0, ease: :ease_in_out },
    Key { frame: 65_535, figure: 2 },
  ])
}

test "a mistake in a key is reported with its line" {
  no_move = "this ease starts no move: put it on the key that a move leaves"
  shape = "expected a frame, a figure and any ease, as in: key 6 frog ease-in"
  (keys, message) = each(
    ("key 1 a", "8: a shot needs at least two keys"),
    ("key 2 a\nkey 3 b", "8: the first key has to be on frame 1"),
    ("key 1 a\nkey 1 b", "9: frame 1 isn't after the key on frame 1"),
    ("key 1 a\nkey 5 b\nkey 4 c", "10: frame 4 isn't after the key on frame 5"),
    ("key 0 a\nkey 2 b", "8: 0 isn't a frame from 1 to 65,535"),
    ("key 1 a\nkey 65536 b", "9: 65536 isn't a frame from 1 to 65,535"),
    ("key 1 a\nkey b 2", "9: b isn't a frame from 1 to 65,535"),
    ("key 1 a\nkey 2 x", "9: there's no figure named x"),
    ("key 1 a steady\nkey 2 b", "8: steady isn't ease-in, ease-out or ease-in-out"),
    ("key 1 a ease-in\nkey 2 a\nkey 3 b", "8: {no_move}"),
    ("key 1 a\nkey 2 b ease-out", "9: {no_move}"),
    ("key 1\nkey 2 b", "8: {shape}"),
    ("key 1 a ease-in now\nkey 2 b", "8: {shape}"),
  )

  expect mistake_in("{three}{keys}") == message
}

test "only with keys does each figure need its own name, of one word" {
  (name, message) = each(
    ("a", "4: there's already a figure named a"),
    ("b c", "4: b c isn't one word, as a name has to be with keys"),
  )

  figures = "color G green\nfigure a\nG\nfigure {name}\nG\n"
  expect mistake_in(figures) == "none"
  expect mistake_in("{figures}key 1 a\nkey 2 a") == message
}

test "a pair needs a move between its figures, and names unless there are two" {
  expect mistake_in("{three}pair c 1,1 a 1,1\nkey 1 a\nkey 2 b\nkey 3 c")
    == "8: no move is between c and a, so this pair isn't used"
  expect mistake_in("{three}pair a 1,1 a 1,1\nkey 1 a\nkey 2 a")
    == "8: no move is between a and a, so this pair isn't used"
  expect mistake_in("pair 1,1 1,1\ncolor G green\nfigure a\nG\nfigure b\nG\nkey 1 a\nkey 2 a")
    == "1: no move is between a and b, so this pair isn't used"

  figures = each(three, "color G green\nfigure a\nG\n")
  expect mistake_in("pair 1,1 1,1\n{figures}key 1 a\nkey 2 a")
    == "1: a pair has to name its figures, unless the scene has just two"
}

test "a name may look like a cell, and a row like a key" {
  inks = "color k red\ncolor e red\ncolor y red\n"
  scene = parse("{inks}figure 1,1\nkey\nfigure b\nk\nkey 1 b\nkey 2 1,1\npair 1,1 3,1 b 1,1")
  expect scene.figures[0].letters == grid.of_rows(["key"])
  expect scene.pairs[0].landmark.cells.from == Cell { x: 2, y: 0 }
}

test "a damaged scene is read or refused, and never panics" (position: u16, new_byte: u8?) {
  var input = copy each(sample, "{three}key 1 a ease-in\nkey 5 c\npair c 1,1 a 1,1").bytes
  index = Int(position) % input.size
  if new_byte is some(byte) { input[index] = byte } else { input.truncate(index) }
  _ = tasks.isolated(
    limits: tasks.Limits { cpu: :total(1s), memory: 1 << 28 },
    () => mistake_in(input.utf8_lossy()),
  )
}
