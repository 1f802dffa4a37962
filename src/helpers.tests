// What the tests share: short ways to type a move, to melt it and to read its frames.
import ./cast
import ./grid { Cell, Grid, blank }
import ./morph { Frame }
import ./moves { Move }
import ./parser
import ./rig { Rig }
import ./scenes { Figure, Landmark, Pair, Scene }
import ./shots { Shot }
import ./sides { Both }
import ./stage
import ./timing { FrameCount }

pub const most_frames = 12

pub type FewFrames = Int where 2 <= it <= most_frames

pub const frog: [u8] = embed "../examples/frog.scene"

// Returns the rows on one line, with spaces between them.
pub fn spaced(letters: Grid<u8>) -> Text { grid.to_text(letters).lines().join(" ") }

// Puts such rows back on their own lines.
pub fn unspaced(rows: Str) -> Text { rows.replace(" ", "\n") }

// Returns a move between two figures that are typed as `spaced` shows them, as in "RR. .GG". The
// scene's other lines are its pairs, and any more colors.
pub fn move_of(from: Str, to: Str, lines: Str = "") -> Move {
  colors = "color R red\ncolor G green\ncolor B blue\ncolor O orangered"
  move_in("{colors}\nfigure a\n{unspaced(from)}\nfigure b\n{unspaced(to)}\n{lines}")
}

// Reads a scene of two figures, and returns the move from the first to the second.
pub fn move_in(text: Str) -> Move {
  scene = parser.parse(text) catch e { panic("a bad scene: {e.message}") }
  scene.move(Both { from: 0, to: 1 }, stage.room_for(scene.figures))
}

pub fn way_back(move: Move) -> Move {
  landmarks =
    move.landmarks.map(landmark => Landmark { ..landmark, cells: landmark.cells.swapped() })
  Move { ..move, figures: move.figures.swapped(), landmarks }
}

// Returns the shot that has just this one move.
pub fn shot_of(move: Move, count: FrameCount) -> Shot {
  figures: List<Figure> = [move.figures.from, move.figures.to]
  pairs = move.landmarks.map(landmark => Pair { figures: Both { from: 0, to: 1 }, landmark })
  shots.make(Scene { palette: move.palette, figures, pairs }, count)
}

pub fn rig_of(move: Move) -> Rig { rig.of(move, cast.of(move)) }

pub fn frames_of(move: Move, count: FrameCount) -> List<Frame> {
  morph.frames(move, rig_of(move), count)
}

pub fn letters_of(move: Move, count: FrameCount) -> List<Grid<u8>> {
  frames_of(move, count).map(frame => frame.letters)
}

// Returns the frames of such a move as `move_of` makes, each spaced like its figures.
pub fn melted(count: FrameCount, from: Str, to: Str, lines: Str = "") -> List<Text> {
  letters_of(move_of(from, to, lines), count).map(spaced)
}

// Makes each cell of a spaced figure a square of cells.
pub fn enlarged(figure: Str, times: Size) -> Text {
  figure.words()
    .map(row => "{row.char_list().map(letter => "{letter}".repeat(times)).join("")} ".repeat(times))
    .join("")
}

// Returns a figure of four letters, in which no two cells that touch have the same one.
pub fn specks(width: Size, height: Size, letters: Str = "GBRO") -> Grid<u8> {
  Grid.filled_by(width, height, cell => letters[cell.x % 2 + cell.y % 2 * 2])
}

pub fn painted(letters: Grid<u8>) -> List<Cell> {
  letters.cells().filter(cell => letters.at(cell) != blank)
}

// Expects a move from the first drawing to the last to give just these, which are spaced.
pub fn check_drawings(drawings: [Text]) {
  expect melted(drawings.size, drawings[0], drawings[drawings.size - 1]) == drawings
}
