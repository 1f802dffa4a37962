// Reads a scene, which is the file that the animator types. README.md describes its lines.
import colors
import ./grid { Cell, blank }
import ./scenes { Figure, FrameNumber, Ink, Key, Keys, Landmark, Pair, Scene }
import ./sides { Both }
import ./timing { Ease }

// Something that's wrong with the file. The line is none if no one line is to blame.
pub data Mistake { line: Int?, message: Text }

// A line of the file, trimmed, with its number.
data Line { number: Int, text: Str }

fn Line.mistake(self, message: Str) -> Mistake { Mistake { line: @number, message } }

// A figure as it was typed. Its letters are checked at the end, so that colors may come after it.
data Draft { heading: Line, name: Text, rows: List<Line> = [] }

pub fn parse(text: Str) -> Scene {
  var palette = Map<u8, Ink>(), drafts = List<Draft>(), pairs = List<Line>()
  var key_lines = List<Line>()
  var gap: Line? = none  // The latest empty line since the last row.
  for index, raw_line in text.lines() {
    line = Line { number: index + 1, text: raw_line.trim() }
    if line.text.is_empty() { gap = line }
    if line.text.is_empty() or line.text.starts_with("#") { continue }

    words = line.text.words().list()
    match words {
      ["color", ..] => add_ink(edit palette, line, words[1..])
      ["pair", ..] => pairs.push(line)
      ["key", _, ..] => key_lines.push(line)  // The word alone may be a row of three letters.
      ["figure"] => fail line.mistake("a figure needs a name, as in: figure frog")
      ["figure", ..] => drafts.push(Draft { heading: line, name: words[1..].join(" ") })
      [_] => {
        edit draft = drafts.last() else fail line.mistake("a row needs a figure line above it")
        if not raw_line.starts_with(line.text) {
          fail line.mistake("a row can't be indented: type a dot for each blank cell")
        }

        if gap is some(empty) and not draft.rows.is_empty() {
          fail empty.mistake("a row can't be empty: type a dot for a blank row")
        }

        draft.rows.push(line)
        gap = none
      }
      else => fail line.mistake("expected color, figure, pair, key, or a row of letters and dots")
    }
  }

  has_keys = not key_lines.is_empty()
  if has_keys { check_names(drafts) } else { check_two(drafts) }

  figures = drafts.map(draft => draft.to_figure(palette))
  var names = Names()
  for index, figure in figures { names[figure.name] = index }

  keys = if has_keys { some(parse_keys(key_lines, names)) } else { none }
  var scene = Scene { palette, figures, pairs: [], keys }
  move_ends = scene.move_ends()
  scene.pairs = pairs.map(line => parse_pair(line, scene, names, move_ends))
  scene
}

fn check_two(drafts: [Draft]) {
  if drafts.get(2) is some(third) {
    fail third.heading.mistake("a scene has only two figures, unless it has keys")
  }

  if drafts.size < 2 {
    fail Mistake { line: none, message: "a scene needs two figures, and this has {drafts.size}" }
  }
}

fn check_names(drafts: [Draft]) {
  var seen = Set<Text>()
  for draft in drafts {
    (line, name) = (draft.heading, draft.name)
    if name.has(' ') {
      fail line.mistake("{name} isn't one word, as a name has to be with keys")
    }

    if seen.has(name) { fail line.mistake("there's already a figure named {name}") }
    seen.add(name)
  }
}

// The index of each figure, by its name.
type Names = Map<Text, Size>

fn figure_named(line: Line, name: Str, names: Names) -> Size {
  names.get(name) else fail line.mistake("there's no figure named {name}")
}

fn parse_keys(lines: [Line], names: Names) -> Keys {
  keys = lines.map(line => parse_key(line, names))
  if keys[0].frame != 1 { fail lines[0].mistake("the first key has to be on frame 1") }
  if keys.size == 1 { fail lines[0].mistake("a shot needs at least two keys") }
  for at, key in keys {
    if at > 0 and key.frame <= keys[at - 1].frame {
      fail lines[at].mistake("frame {key.frame} isn't after the key on frame {keys[at - 1].frame}")
    }
  }

  for at, key in keys {
    starts_move = keys.get(at + 1) is some(next) and next.figure != key.figure
    if key.ease != :steady and not starts_move {
      fail lines[at].mistake("this ease starts no move: put it on the key that a move leaves")
    }
  }

  keys
}

fn parse_key(line: Line, names: Names) -> Key {
  words = line.text.words().list()
  if not (3 <= words.size <= 4) {
    fail line.mistake("expected a frame, a figure and any ease, as in: key 6 frog ease-in")
  }

  frame = FrameNumber.of(words[1].to_int() else 0)
    else fail line.mistake("{words[1]} isn't a frame from 1 to 65,535")

  ease: Ease = match words[3..] {
    [] => :steady
    ["ease-in"] => :ease_in
    ["ease-out"] => :ease_out
    ["ease-in-out"] => :ease_in_out
    else => fail line.mistake("{words[3]} isn't ease-in, ease-out or ease-in-out")
  }

  Key { frame, figure: figure_named(line, words[2], names), ease }
}

fn add_ink(edit palette: Map<u8, Ink>, line: Line, words: [Str]) {
  [name, color_text, ..] =
    words else fail line.mistake("expected a letter and a color, as in: color G #3a9d4f")

  if name.size != 1 or not (name[0].is_letter() or name[0] == blank) {
    fail line.mistake("{name} isn't one letter from A to Z or a to z, or a dot for the background")
  }

  color = colors.parse(color_text)
    else fail line.mistake("{color_text} isn't a color, such as #3a9d4f or gold")

  if color.alpha() != 255 { fail line.mistake("{color_text} isn't opaque") }
  if palette.has(name[0]) { fail line.mistake("{name} already has a color") }
  palette[name[0]] = Ink { color, label: words[2..].join(" ") }
}

fn Draft.to_figure(self, palette: Map<u8, Ink>) -> Figure {
  if @rows.is_empty() { fail @heading.mistake("{@name} has no rows") }
  for row in @rows {
    for letter in row.text.chars {
      is_known = u8.of(Int(letter)) is some(byte) and (byte == blank or palette.has(byte))
      if not is_known { fail row.mistake("{letter} has no color line") }
    }
  }

  Figure { name: @name, letters: grid.of_rows(@rows.map(row => row.text)) }
}

fn parse_pair(line: Line, scene: Scene, names: Names, move_ends: Set<Both<Size>>) -> Pair {
  words = line.text.words().list()[1..]
  (ends, cells, label) = if names_its_figures(words, names, has_keys: scene.keys is not none) {
    [from_name, from, to_name, to, ..] = words
      else fail line.mistake("expected two figures and cells, as in: pair frog 2,14 prince 9,30")

    named = Both {
      from: figure_named(line, from_name, names),
      to: figure_named(line, to_name, names),
    }

    (named, Both { from, to }, words[4..])
  } else {
    [from, to, ..] =
      words else fail line.mistake("expected a cell of each figure, as in: pair 2,14 9,30")

    if scene.figures.size != 2 {
      fail line.mistake("a pair has to name its figures, unless the scene has just two")
    }

    (Both<Size> { from: 0, to: 1 }, Both { from, to }, words[2..])
  }

  (one, other) = (scene.figures[ends.from], scene.figures[ends.to])
  if not move_ends.has(ends) and not move_ends.has(ends.swapped()) {
    fail line.mistake("no move is between {one.name} and {other.name}, so this pair isn't used")
  }

  landmark = Landmark {
    cells: Both { from: parse_cell(line, cells.from, one), to: parse_cell(line, cells.to, other) },
    label: label.join(" "),
  }

  Pair { figures: ends, landmark }
}

// Tells "frog 2,14 prince 9,30" from "2,14 9,30", even if a name or a cell is mistyped.
fn names_its_figures(words: [Str], names: Names, has_keys: Bool) -> Bool {
  first = words.first() else return false
  if numbers_in(first) is not none {
    // With keys, even this may be a figure's name.
    return has_keys and words.size >= 4 and names.has(first) and names.has(words[2])
  }

  names.has(first) or (words.get(3) is some(last) and numbers_in(last) is not none)
}

fn numbers_in(cell: Str) -> (Int, Int)? {
  [some(column), some(row)] = cell.split(',').map(part => part.to_int()) else return none
  (column, row)
}

// Reads "column,row". People count both from 1.
fn parse_cell(line: Line, text: Str, figure: Figure) -> Cell {
  (column, row) =
    numbers_in(text) else fail line.mistake("{text} isn't a column and a row, such as 2,14")

  width = figure.letters.width
  height = figure.letters.height()
  if not (1 <= column <= width and 1 <= row <= height) {
    fail line.mistake("{text} is outside {figure.name}, which runs from 1,1 to {width},{height}")
  }

  cell = Cell { x: column - 1, y: row - 1 }
  if figure.letters.at(cell) == blank { fail line.mistake("{text} is blank in {figure.name}") }
  cell
}
