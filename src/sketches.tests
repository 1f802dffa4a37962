// Small figures for generated tests.
import ./grid { Grid }
import ./scene { Scene }

// With only three colors, generated figures have many regions that touch and tie.
pub table Paint | letter: Str {
  none_at_all   | "."
  red           | "R"
  green         | "G"
  blue          | "B"
}

pub type Width = Int where 1 <= it <= 7
pub type Paints = List<Paint> where 1 <= it.size <= 49

pub data Sketch { width: Width, paints: Paints }

pub fn Sketch.rows(self) -> List<Text> {
  @paints.chunks(@width).map(row => row.map(paint => paint.letter).join(""))
}

pub fn Sketch.letters(self) -> Grid<u8> { grid.of_rows(@rows().map(row => row[..])) }

// Reads a scene whose figures' rows are separated by spaces, as in "RR. .GG".
pub fn scene_of(from: Str, to: Str, pairs: Str = "") -> Scene {
  colors = "color R red\ncolor G green\ncolor B blue\ncolor O orangered"
  figures = "figure a\n{from.replace(" ", "\n")}\nfigure b\n{to.replace(" ", "\n")}"
  scene.parse("{colors}\n{figures}\n{pairs}") catch e { panic("a bad scene: {e.message}") }
}

// Two figures, and pairs that each pick one painted cell of both.
pub data SceneSketch { from: Sketch, to: Sketch, picks: List<(u8, u8)> }

pub fn SceneSketch.scene(self) -> Scene {
  var pairs = ""
  for (from, to) in @picks.first_items(5) {
    if @from.pick(from) is some(a) and @to.pick(to) is some(b) { pairs.add("pair {a} {b}\n") }
  }

  scene_of(@from.rows().join(" "), @to.rows().join(" "), pairs)
}

fn Sketch.pick(self, number: u8) -> Text? {
  letters = @letters()
  painted = letters.cells().filter(cell => letters.at(cell) != grid.blank)
  if painted.is_empty() { return none }
  cell = painted[Int(number) % painted.size]
  "{cell.x + 1},{cell.y + 1}"
}
