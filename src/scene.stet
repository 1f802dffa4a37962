// Reads the file that the animator types. README.md describes its lines.
import colors { Color }
import ./grid { Cell, Grid, blank }
import ./sheet { Sheet }
import ./sides { Both }
import ./stage { Room }

// What a letter stands for. The label names its regions in the report, and may be empty.
pub data Ink { color: Color, label: Text }

pub data Figure { name: Text, letters: Grid<u8> }

// A painted cell of each figure, paired by hand. The label may be empty.
pub data Landmark { cells: Both<Cell>, label: Text = "" }

// A palette has every letter of the figures. It has `blank` only if a background was chosen.
pub type Palette = Map<u8, Ink>

// Two figures on a stage, which is all that a melt depends on besides how far it has gone.
pub data Scene { palette: Palette, figures: Both<Figure>, landmarks: List<Landmark>, room: Room }
  where room.fits(figures.from.letters) and room.fits(figures.to.letters)

// Whether either figure has a cell of this letter.
pub spec fn Scene.has_letter(self, letter: u8) -> Bool {
  grid.shows_letter(@figures.from.letters, letter) or grid.shows_letter(@figures.to.letters, letter)
}

pub fn ink(palette: Palette, letter: u8) -> read Ink {
  palette.get(letter) else panic("a letter has no color")
}

pub fn Scene.ink(self, letter: u8) -> read Ink { ink(@palette, letter) }

// Something that's wrong with the file. The line is none if no one line is to blame.
pub data Mistake { line: Int?, message: Text }

// A line of the file, trimmed, with its number.
data Line { number: Int, text: Str }

fn Line.mistake(self, message: Str) -> Mistake { Mistake { line: @number, message } }

// A figure as it was typed. Its letters are checked at the end, so that colors may come after it.
data Drawing { heading: Line, name: Text, rows: List<Line> = [] }

pub fn parse(text: Str) -> Sheet {
  var palette = Map<u8, Ink>(), drawings = List<Drawing>(), pairs = List<Line>()
  var gap: Line? = none  // The latest empty line since the last row.
  for index, typed in text.lines() {
    line = Line { number: index + 1, text: typed.trim() }
    if line.text.is_empty() { gap = line }
    if line.text.is_empty() or line.text.starts_with("#") { continue }

    words = line.text.words().list()
    match words {
      ["color", ..] => add_ink(edit palette, line, words[1..])
      ["pair", ..] => pairs.push(line)
      ["figure"] => fail line.mistake("a figure needs a name, as in: figure frog")
      ["figure", ..] => {
        if drawings.size == 2 { fail line.mistake("a scene has only two figures") }
        drawings.push(Drawing { heading: line, name: words[1..].join(" ") })
      }
      [_] => {
        edit drawing = drawings.last() else fail line.mistake("a row needs a figure line above it")
        if not typed.starts_with(line.text) {
          fail line.mistake("a row can't be indented: type a dot for each blank cell")
        }

        if gap is some(empty) and not drawing.rows.is_empty() {
          fail empty.mistake("a row can't be empty: type a dot for a blank row")
        }

        drawing.rows.push(line)
        gap = none
      }
      else => fail line.mistake("expected color, figure, pair, or a row of letters and dots")
    }
  }

  [from, to] = drawings else fail Mistake {
    line: none,
    message: "a scene needs two figures, and this has {drawings.size}",
  }

  figures = Both { from: from.to_figure(palette), to: to.to_figure(palette) }
  landmarks = pairs.map(line => parse_landmark(line, figures))
  Sheet { palette, figures: [figures.from, figures.to], landmarks }
}

fn add_ink(edit palette: Map<u8, Ink>, line: Line, words: [Str]) {
  [name, color_text, ..] =
    words else fail line.mistake("expected a letter and a color, as in: color G #3a9d4f")

  if name.size != 1 or not (name[0].is_letter() or name[0] == blank) {
    fail line.mistake("{name} isn't one letter from A to Z or a to z, or a dot for the background")
  }

  color = colors.parse(color_text)
    else fail line.mistake("{color_text} isn't a color, such as #3a9d4f or gold")

  if color.alpha() != 255 { fail line.mistake("{color_text} isn't opaque") }
  if palette.has(name[0]) { fail line.mistake("{name} already has a color") }
  palette[name[0]] = Ink { color, label: words[2..].join(" ") }
}

fn Drawing.to_figure(self, palette: Map<u8, Ink>) -> Figure {
  if @rows.is_empty() { fail @heading.mistake("{@name} has no rows") }
  for row in @rows {
    for letter in row.text.chars {
      is_known = u8.of(Int(letter)) is some(byte) and (byte == blank or palette.has(byte))
      if not is_known { fail row.mistake("{letter} has no color line") }
    }
  }

  Figure { name: @name, letters: grid.of_rows(@rows.map(row => row.text)) }
}

fn parse_landmark(line: Line, figures: Both<Figure>) -> Landmark {
  words = line.text.words().list()
  [_, from, to, ..] =
    words else fail line.mistake("expected a cell of each figure, as in: pair 2,14 9,30")

  Landmark {
    cells: Both {
      from: parse_cell(line, from, figures.from),
      to: parse_cell(line, to, figures.to),
    },
    label: words[3..].join(" "),
  }
}

// Reads "column,row". People count both from 1.
fn parse_cell(line: Line, text: Str, figure: Figure) -> Cell {
  [some(column), some(row)] = text.split(',').map(part => part.to_int())
    else fail line.mistake("{text} isn't a column and a row, such as 2,14")

  width = figure.letters.width
  height = figure.letters.height()
  if not (1 <= column <= width and 1 <= row <= height) {
    fail line.mistake("{text} is outside {figure.name}, which runs from 1,1 to {width},{height}")
  }

  cell = Cell { x: column - 1, y: row - 1 }
  if figure.letters.at(cell) == blank { fail line.mistake("{text} is blank in {figure.name}") }
  cell
}
