// Reads the file that the animator types. README.md describes its lines.
import colors { Color }
import ./grid { Cell, Grid, blank }
import ./sheet { Pair, Sheet }
import ./sides { Both }
import ./stage { Room }

// What a letter stands for. The label names its regions in the report, and may be empty.
pub data Ink { color: Color, label: Text }

pub data Figure { name: Text, letters: Grid<u8> }

// A painted cell of each figure, paired by hand. The label may be empty.
pub data Landmark { cells: Both<Cell>, label: Text = "" }

// A palette has every letter of the figures. It has `blank` only if a background was chosen.
pub type Palette = Map<u8, Ink>

// Two figures on a stage, which is all that a melt depends on besides how far it has gone.
pub data Scene { palette: Palette, figures: Both<Figure>, landmarks: List<Landmark>, room: Room }
  where room.fits(figures.from.letters) and room.fits(figures.to.letters)

// Whether either figure has a cell of this letter.
pub spec fn Scene.has_letter(self, letter: u8) -> Bool {
  grid.shows_letter(@figures.from.letters, letter) or grid.shows_letter(@figures.to.letters, letter)
}

pub fn ink(palette: Palette, letter: u8) -> read Ink {
  palette.get(letter) else panic("a letter has no color")
}

pub fn Scene.ink(self, letter: u8) -> read Ink { ink(@palette, letter) }

// Something that's wrong with the file. The line is none if no one line is to blame.
pub data Mistake { line: Int?, message: Text }

// A line of the file, trimmed, with its number.
data Line { number: Int, text: Str }

fn Line.mistake(self, message: Str) -> Mistake { Mistake { line: @number, message } }

// A figure as it was typed. Its letters are checked at the end, so that colors may come after it.
data Drawing { heading: Line, name: Text, rows: List<Line> = [] }

pub fn parse(text: Str) -> Sheet {
  var palette = Map<u8, Ink>(), drawings = List<Drawing>(), pairs = List<Line>()
  var gap: Line? = none  // The latest empty line since the last row.
  for index, typed in text.lines() {
    line = Line { number: index + 1, text: typed.trim() }
    if line.text.is_empty() { gap = line }
    if line.text.is_empty() or line.text.starts_with("#") { continue }

    words = line.text.words().list()
    match words {
      ["color", ..] => add_ink(edit palette, line, words[1..])
      ["pair", ..] => pairs.push(line)
      ["figure"] => fail line.mistake("a figure needs a name, as in: figure frog")
      ["figure", ..] => {
        if drawings.size == 2 { fail line.mistake("a scene has only two figures") }
        drawings.push(Drawing { heading: line, name: words[1..].join(" ") })
      }
      [_] => {
        edit drawing = drawings.last() else fail line.mistake("a row needs a figure line above it")
        if not typed.starts_with(line.text) {
          fail line.mistake("a row can't be indented: type a dot for each blank cell")
        }

        if gap is some(empty) and not drawing.rows.is_empty() {
          fail empty.mistake("a row can't be empty: type a dot for a blank row")
        }

        drawing.rows.push(line)
        gap = none
      }
      else => fail line.mistake("expected color, figure, pair, or a row of letters and dots")
    }
  }

  if drawings.size != 2 {
    fail Mistake { line: none, message: "a scene needs two figures, and this has {drawings.size}" }
  }

  figures = drawings.map(drawing => drawing.to_figure(palette))
  var names = Names()
  for index, figure in figures { names[figure.name] = index }

  moves = Set.of([Both<Size> { from: 0, to: 1 }])
  Sheet { pairs: pairs.map(line => parse_pair(line, figures, names, moves)), palette, figures }
}

// The index of each figure, by its name.
type Names = Map<Text, Size>

fn figure_named(line: Line, name: Str, names: Names) -> Size {
  names.get(name) else fail line.mistake("there's no figure named {name}")
}

fn add_ink(edit palette: Map<u8, Ink>, line: Line, words: [Str]) {
  [name, color_text, ..] =
    words else fail line.mistake("expected a letter and a color, as in: color G #3a9d4f")

  if name.size != 1 or not (name[0].is_letter() or name[0] == blank) {
    fail line.mistake("{name} isn't one letter from A to Z or a to z, or a dot for the background")
  }

  color = colors.parse(color_text)
    else fail line.mistake("{color_text} isn't a color, such as #3a9d4f or gold")

  if color.alpha() != 255 { fail line.mistake("{color_text} isn't opaque") }
  if palette.has(name[0]) { fail line.mistake("{name} already has a color") }
  palette[name[0]] = Ink { color, label: words[2..].join(" ") }
}

fn Drawing.to_figure(self, palette: Map<u8, Ink>) -> Figure {
  if @rows.is_empty() { fail @heading.mistake("{@name} has no rows") }
  for row in @rows {
    for letter in row.text.chars {
      is_known = u8.of(Int(letter)) is some(byte) and (byte == blank or palette.has(byte))
      if not is_known { fail row.mistake("{letter} has no color line") }
    }
  }

  Figure { name: @name, letters: grid.of_rows(@rows.map(row => row.text)) }
}

fn parse_pair(line: Line, figures: [Figure], names: Names, moves: Set<Both<Size>>) -> Pair {
  words = line.text.words().list()[1..]
  (ends, cells, label) = if names_its_figures(words, names) {
    [from_name, from, to_name, to, ..] = words
      else fail line.mistake("expected two figures and cells, as in: pair frog 2,14 prince 9,30")

    named = Both {
      from: figure_named(line, from_name, names),
      to: figure_named(line, to_name, names),
    }

    (named, Both { from, to }, words[4..])
  } else {
    [from, to, ..] =
      words else fail line.mistake("expected a cell of each figure, as in: pair 2,14 9,30")

    (Both<Size> { from: 0, to: 1 }, Both { from, to }, words[2..])
  }

  (one, other) = (figures[ends.from], figures[ends.to])
  if not moves.has(ends) and not moves.has(ends.swapped()) {
    fail line.mistake("no move is between {one.name} and {other.name}, so this pair isn't used")
  }

  landmark = Landmark {
    cells: Both { from: parse_cell(line, cells.from, one), to: parse_cell(line, cells.to, other) },
    label: label.join(" "),
  }

  Pair { figures: ends, landmark }
}

// Tells "frog 2,14 prince 9,30" from "2,14 9,30", even if a name or a cell is mistyped.
fn names_its_figures(words: [Str], names: Names) -> Bool {
  first = words.first() else return false
  if numbers_in(first) is not none { return false }
  names.has(first) or (words.get(3) is some(last) and numbers_in(last) is not none)
}

fn numbers_in(cell: Str) -> (Int, Int)? {
  [some(column), some(row)] = cell.split(',').map(part => part.to_int()) else return none
  (column, row)
}

// Reads "column,row". People count both from 1.
fn parse_cell(line: Line, text: Str, figure: Figure) -> Cell {
  (column, row) =
    numbers_in(text) else fail line.mistake("{text} isn't a column and a row, such as 2,14")

  width = figure.letters.width
  height = figure.letters.height()
  if not (1 <= column <= width and 1 <= row <= height) {
    fail line.mistake("{text} is outside {figure.name}, which runs from 1,1 to {width},{height}")
  }

  cell = Cell { x: column - 1, y: row - 1 }
  if figure.letters.at(cell) == blank { fail line.mistake("{text} is blank in {figure.name}") }
  cell
}
