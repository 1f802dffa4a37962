// Small figures for generated tests.
import ./grid { Grid }

// With only three colors, generated figures have many regions that touch and tie.
pub table Paint | letter: Str {
  none_at_all   | "."
  red           | "R"
  green         | "G"
  blue          | "B"
}

pub type Width = Int where 1 <= it <= 7
pub type Paints = List<Paint> where 1 <= it.size <= 49

pub data Sketch { width: Width, paints: Paints }

pub fn Sketch.rows(self) -> List<Text> {
  @paints.chunks(@width).map(row => row.map(paint => paint.letter).join(""))
}

pub fn Sketch.letters(self) -> Grid<u8> { grid.of_rows(@rows().map(row => row[..])) }
