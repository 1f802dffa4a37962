// Small figures for generated tests.
import random
import ./grid { Grid }
import ./helpers { enlarged, letters_of, move_of, painted, specks }
import ./moves { Move }
import ./timing { FrameCount }

// With only three colors, generated figures have many regions that touch and tie.
pub table Paint | letter: Str {
  none_at_all   | "."
  red           | "R"
  green         | "G"
  blue          | "B"
}

pub type Width = Int where 1 <= it <= 7
pub type Paints = List<Paint> where 1 <= it.size <= 49

pub data Sketch { width: Width, paints: Paints }

pub fn Sketch.rows(self) -> List<Text> {
  @paints.chunks(@width).map(row => row.map(paint => paint.letter).join(""))
}

pub fn Sketch.letters(self) -> Grid<u8> { grid.of_rows(@rows().map(row => row[..])) }

// Two figures, and pairs that each pick one painted cell of both.
pub data MoveSketch { from: Sketch, to: Sketch, picks: List<(u8, u8)> }

pub fn MoveSketch.move(self) -> Move {
  var pairs = ""
  for (from, to) in @picks.first_items(5) {
    if @from.pick(from) is some(a) and @to.pick(to) is some(b) { pairs.add("pair {a} {b}\n") }
  }

  move_of(@from.rows().join(" "), @to.rows().join(" "), pairs)
}

fn Sketch.pick(self, number: u8) -> Text? {
  cells = painted(@letters())
  if cells.is_empty() { return none }
  cell = cells[Int(number) % cells.size]
  "{cell.x + 1},{cell.y + 1}"
}

// Makes a move between figures of overlapping blocks, with up to `most_pairs` pairs. Its regions
// are larger than a sketch's, so they have room to turn, split and pass over each other.
pub fn move_of_blocks(seed: Int, most_pairs: Size = 4) -> Move {
  var rng = random.new(u64(seed))
  figures = [blocks(edit rng), blocks(edit rng)]
  var pairs = ""
  for _ in 0..rng.below(most_pairs + 1) {
    cells = figures.filter_map(letters => rng.choice(painted(letters)))
    [from, to] = cells else break
    pairs.add("pair {from.x + 1},{from.y + 1} {to.x + 1},{to.y + 1}\n")
  }

  move_of(grid.to_text(figures[0]), grid.to_text(figures[1]), pairs)
}

// Returns a scene file with three figures of blocks, keys that are 1, 2 or 4 frames apart, and a
// pair for some of the moves.
pub fn keyed_blocks(seed: Int) -> Text {
  var rng = random.new(u64(seed))
  figures = List.filled_by(3, _ => blocks(edit rng))
  var text = "color R red\ncolor G green\ncolor B blue\ncolor O orangered\n"
  for index, letters in figures { text.add("figure f{index}\n{grid.to_text(letters)}") }

  var frame = 1, here = rng.below(3)
  for _ in 0..1 + rng.below(5) {
    next = rng.below(3)
    ease = if next == here { "" } else { ["", "ease-in", "ease-out", "ease-in-out"][rng.below(4)] }
    text.add("key {frame} f{here} {ease}\n")
    cells = [here, next].filter_map(index => rng.choice(painted(figures[index])))
    if next != here and rng.below(2) == 0 and cells is [from, to] {
      text.add("pair f{here} {from.x + 1},{from.y + 1} f{next} {to.x + 1},{to.y + 1}\n")
    }

    frame += [1, 2, 4][rng.below(3)]
    here = next
  }

  "{text}key {frame} f{here}\n"
}

// Makes a move between two thick, bent strokes, with eight pairs that pull them every way.
pub fn move_of_strokes(seed: Int) -> Move {
  var rng = random.new(u64(seed))
  figures = [enlarged(stroke(edit rng), 4), enlarged(stroke(edit rng), 4)]
  cells = figures.map(figure => painted(grid.of_rows(figure.words().list())))
  var pairs = ""
  for _ in 0..8 {
    from = cells[0][rng.below(cells[0].size)]
    to = cells[1][rng.below(cells[1].size)]
    pairs.add("pair {from.x + 1},{from.y + 1} {to.x + 1},{to.y + 1}\n")
  }

  move_of(figures[0], figures[1], pairs)
}

// Makes a move between two green strokes. The first has a black tail, which may have a white tip,
// and neither of those has a partner.
pub fn move_with_tail(seed: Int) -> Move {
  var rng = random.new(u64(seed))
  strokes = List.filled_by(2, _ => {
    letters = grid.of_rows(enlarged(stroke(edit rng), 2).words().list())
    Grid.filled_by(22, 22, cell => letters.get(cell.moved(-4, -4)) else grid.blank)
  })

  var tailed = copy strokes[0]
  roots = strokes.map(letters => rng.choice(painted(letters)) else panic("a stroke is empty"))
  (right, down) = [(1, 0), (1, 1), (0, 1), (-1, 1), (-1, 0), (-1, -1), (0, -1), (1, -1)][seed % 8]
  ray = List.filled_by(22, step => roots[0].moved(step * right, step * down))
  last = ray.find_last_where(cell => tailed.get(cell) == 'G') else panic("a root isn't green")
  for at, letter in ["KKKK", "KKKW", "KKWW", "KWWW"][rng.below(4)].bytes {
    tailed.set(ray[last + 1 + at], letter)
  }

  pair = "pair {roots[0].x + 1},{roots[0].y + 1} {roots[1].x + 1},{roots[1].y + 1}"
  move_of(grid.to_text(tailed), grid.to_text(strokes[1]), "color K black\ncolor W white\n{pair}")
}

fn stroke(edit rng: random.Rng) -> Text {
  var letters = Grid.filled_by(7, 7, _ => grid.blank), pen = grid.Cell { x: 3, y: 3 }
  for _ in 0..4 {
    goal = grid.Cell { x: rng.below(7), y: rng.below(7) }
    letters.set(pen, 'G')
    while pen != goal {
      pen = pen.moved((goal.x - pen.x).sign(), (goal.y - pen.y).sign())
      letters.set(pen, 'G')
    }
  }

  grid.to_text(letters)
}

// Makes a move whose first figure has a black outline around blocks, blanks or specks. Nothing in
// the second is black.
pub fn move_with_outline(seed: Int) -> Move {
  var rng = random.new(u64(seed))
  inside = if seed % 4 == 0 {
    specks(2 + rng.below(11), 2 + rng.below(11), "RGBO")
  } else {
    blocks(edit rng)
  }

  rows = grid.to_text(inside).replace(".", ["G", "K", "."][seed % 3]).lines().map(row => "K{row}K")
  edge = "K".repeat(inside.width + 2)
  apart = grid.to_text(blocks(edit rng)).lines().map(row => "{row}{".".repeat(30)}{row}")
  to = if seed % 5 == 0 { "." } else { apart.join(" ") }
  move_of("{edge} {rows.join(" ")} {edge}", to, "color K black")
}

// Makes a move between blocks that share some black scenery: floors, posts and outlines. It may
// have a white sky, a margin around one figure, and pairs that pin or move any of its cells.
pub fn move_with_scenery(seed: Int) -> Move {
  var rng = random.new(u64(seed))
  scenery = List.filled_by(1 + rng.below(2), _ => {
    (x, y) = (rng.below(9), rng.below(12))
    grid.bounds([grid.Cell { x, y }, grid.Cell { x: rng.below(12), y: [y, rng.below(12)][x % 2] }])
  })

  figures = List.filled_by(2, _ => {
    things = blocks(edit rng)
    (right, down) = (rng.below(13 - things.width), rng.below(13 - things.height()))
    Grid.filled_by(12, 12, cell => {
      if scenery.any(box => box.has(cell) and not box.grown(-1).has(cell)) { return u8('K') }
      letter = things.get(cell.moved(-right, -down)) else grid.blank
      if letter == grid.blank and seed % 3 == 0 { 'W' } else { letter }
    })
  })

  margin = if seed % 3 == 1 { 1 } else { 0 }
  var pairs = ""
  for _ in 0..rng.below(3) {
    [from, to] = figures.filter_map(letters => rng.choice(painted(letters))) else break
    goal = if figures[0].at(from) == 'K' and rng.below(3) > 0 { from } else { to }
    pairs.add("pair {from.x + 1},{from.y + 1} {goal.x + 1 + margin},{goal.y + 1 + margin}\n")
  }

  dots = ".".repeat(margin)
  rows = grid.to_text(figures[1]).lines().map(row => "{dots}{row}{dots}")
  inks = "color K black\ncolor W white"
  move_of(grid.to_text(figures[0]), "{dots} {rows.join(" ")}".trim(), "{inks}\n{pairs}")
}

fn blocks(edit rng: random.Rng) -> Grid<u8> {
  var letters = Grid.filled_by(2 + rng.below(11), 2 + rng.below(11), _ => grid.blank)
  for _ in 0..2 + rng.below(6) {
    letter = "RGBO."[rng.below(5)]
    corner = grid.Cell { x: rng.below(letters.width), y: rng.below(letters.height()) }
    right = corner.x + rng.below(letters.width - corner.x)
    bottom = corner.y + rng.below(letters.height() - corner.y)
    for y in corner.y..=bottom {
      for x in corner.x..=right { letters.set(grid.Cell { x, y }, letter) }
    }
  }

  letters
}

// Returns a gold box of this size, with a black outline that's this thick.
pub fn outlined(width: Size, height: Size, thickness: Int = 1) -> Grid<u8> {
  Grid.filled_by(width, height, cell => {
    depth = min(min(cell.x, width - 1 - cell.x), min(cell.y, height - 1 - cell.y))
    if depth < thickness { u8('K') } else { 'Y' }
  })
}

// Returns the frames of a move between two such boxes.
pub fn outline_frames(from: Grid<u8>, to: Grid<u8>, count: FrameCount) -> List<Grid<u8>> {
  letters_of(move_of(grid.to_text(from), grid.to_text(to), "color K black\ncolor Y gold"), count)
}
