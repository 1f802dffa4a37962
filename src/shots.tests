import ./helpers { spaced }
import ./parser
import ./report
import ./sketches { keyed_blocks }

// Expects the frames, each with its rows separated by spaces, and the report.
fn check_shot(text: Str, frames: [Str], summary: Str) {
  shot = make(parser.parse(text), 12)
  expect shot.frames.map(spaced) == frames.map(frame => "{frame}")
  expect report.text(shot) == summary
}

test "a hold keeps its figure, and a move goes on from it" {
  text = """
    color A red ball
    figure left
    A....
    figure right
    ....A
    key 1 left
    key 3 left
    key 7 right
    key 9 left
    """
  frames = ["A....", "A....", "A....", ".A...", "..A..", "...A.", "....A", "..A..", "A...."]
  check_shot(text, frames, """
    left holds, frames 1 to 3

    left into right, frames 3 to 7

    Matched automatically
      ball (A at 1,1) -> ball (A at 5,1)

    right into left, frames 7 to 9

    Matched automatically
      ball (A at 5,1) -> ball (A at 1,1)

    """)
}

test "each ease spaces its own move" {
  text = """
    color A red ball
    figure left
    A................
    figure right
    ................A
    key 1 left ease-in
    key 5 right ease-out
    key 9 left ease-in-out
    key 13 right
    """
  frames = [
    "A................", ".A...............", "....A............", ".........A.......",
    "................A", ".........A.......", "....A............", ".A...............",
    "A................", "..A..............", "........A........", "..............A..",
    "................A",
  ]
  check_shot(text, frames, """
    left into right, frames 1 to 5

    Matched automatically
      ball (A at 1,1) -> ball (A at 17,1)

    right into left, frames 5 to 9

    Matched automatically
      ball (A at 17,1) -> ball (A at 1,1)

    left into right, frames 9 to 13

    Matched automatically
      ball (A at 1,1) -> ball (A at 17,1)

    """)
}

test "size and color follow the ease, and events are numbered through the shot" {
  text = """
    color A green
    color B blue
    color F gray fly
    figure frog
    A.F
    A..
    A..
    A..
    figure prince
    B..
    B..
    B..
    B..
    pair frog 1,1 prince 1,1
    key 1 frog ease-in
    key 5 prince
    key 9 frog
    """
  frames = [
    "A.F A.. A.. A..", "A.F A.. A.. A..", "B.F A.. A.. A..", "B.. B.. A.. A..", "B.. B.. B.. B..",
    "A.. B.. B.. B..", "A.. A.. B.. B..", "A.F A.. A.. B..", "A.F A.. A.. A..",
  ]
  check_shot(text, frames, """
    frog into prince, frames 1 to 5

    Paired by hand
      A at 1,1 -> B at 1,1

    No partner, so it shrinks away
      fly (F at 3,1)

    What happens where
      1. frame 4, cell 3,1: fly (F at 3,1) vanishes

    prince into frog, frames 5 to 9

    Paired by hand
      B at 1,1 -> A at 1,1

    No partner, so it grows in
      fly (F at 3,1)

    What happens where
      2. frame 8, cell 3,1: fly (F at 3,1) appears

    """)
}

test "a pair serves the moves between its figures both ways, and no other" {
  text = """
    color A red
    color B blue
    figure a
    A.B
    figure b
    A..B
    figure c
    A..B
    pair b 4,1 a 1,1
    pair a 3,1 b 1,1
    key 1 a
    key 2 b
    key 3 a
    key 4 c
    """
  frames = ["A.B.", "A..B", "A.B.", "A..B"]
  check_shot(text, frames, """
    a into b, frames 1 to 2

    Paired by hand
      A at 1,1 -> B at 4,1
      B at 3,1 -> A at 1,1

    b into a, frames 2 to 3

    Paired by hand
      B at 4,1 -> A at 1,1
      A at 1,1 -> B at 3,1

    a into c, frames 3 to 4

    Matched automatically
      A at 1,1 -> A at 1,1
      B at 3,1 -> B at 4,1

    """)
}

test "the stage fits the figures that have keys" {
  text = """
    color A green
    figure seed
    A
    figure sprout
    AA
    AA
    figure spare
    AAAAAAAAA
    AAAAAAAAA
    AAAAAAAAA
    AAAAAAAAA
    figure bush
    AAAAA
    key 1 seed
    key 2 sprout
    key 3 bush
    key 4 seed
    key 5 seed
    """
  frames = ["..... ..A..", ".AA.. .AA..", "..... AAAAA", "..... ..A..", "..... ..A.."]
  check_shot(text, frames, """
    seed into sprout, frames 1 to 2

    Matched automatically
      A at 1,1 -> A at 1,1

    sprout into bush, frames 2 to 3

    Matched automatically
      A at 1,1 -> A at 1,1

    bush into seed, frames 3 to 4

    Matched automatically
      A at 1,1 -> A at 1,1

    seed holds, frames 4 to 5

    """)
}

// Returns the figure at the bottom of the stage, in the middle, as it would be typed.
fn stood(figure: Grid<u8>, width: Size, height: Size) -> Text {
  margin = ".".repeat((width - figure.width) / 2)
  rows = grid.to_text(figure).lines().map(row => "{"{margin}{row}".pad_end(width, '.')}\n")
  "{".".repeat(width)}\n".repeat(height - rows.size) + rows.join("")
}

test "keys and holds are their figures, and a move has only its own two figures' letters" {
  scene = parser.parse(keyed_blocks(each(0..150)))
  keys = scene.keys else panic("there are no keys")
  figures = keys.map(key => scene.figures[key.figure].letters)
  width = figures.map(figure => figure.width).max() else 0
  height = figures.map(figure => figure.height()).max() else 0
  key_frames = figures.map(figure => stood(figure, width, height))

  frames = make(scene, 12, each(1, 2, 3)).frames.map(frame => grid.to_text(frame))
  expect frames.size == keys[keys.size - 1].frame
  for at in 1..keys.size {
    own = frames[keys[at - 1].frame - 1..keys[at].frame]
    expect own[0] == key_frames[at - 1] and own[own.size - 1] == key_frames[at]
    if keys[at - 1].figure == keys[at].figure { expect own.all(frame => frame == key_frames[at]) }
    expect own.join("").bytes
      .all(letter => key_frames[at - 1].has(letter) or key_frames[at].has(letter))
  }
}

// The eases' curves as README.md gives them, for a move of 2 or 4 steps. Floats are exact there.
fn progress(ease: timing.Ease, t: F64) -> F64 {
  match ease {
    :steady => t
    :ease_in => t * t
    :ease_out => 1.0 - (1.0 - t) * (1.0 - t)
    :ease_in_out => if t < 0.5 { 2.0 * t * t } else { 1.0 - 2.0 * (1.0 - t) * (1.0 - t) }
  }
}

test "a move's frames are those of a steady move by itself, that are as far along" {
  scene = parser.parse(keyed_blocks(each(0..60)))
  shot = make(scene, 12)
  for span in shot.spans {
    (from, to) = (span.keys.from, span.keys.to)
    if from.figure == to.figure { continue }

    alone = film.make(scene.move(Both { from: from.figure, to: to.figure }, shot.room), 17)
    for number in from.frame..=to.frame {
      t = F64(number - from.frame) / F64(to.frame - from.frame)
      step = (16.0 * progress(from.ease, t)).to_int() else panic("a time isn't a number")
      expect shot.frames[number - 1] == alone.frames[step].letters
    }
  }
}

test "each frame is what the latest key or Nth frame shows on ones" {
  scene = parser.parse(keyed_blocks(each(0..60)))
  keys = scene.keys else panic("there are no keys")
  on = each(1, 2, 3, 5, 12)
  (ones, shot) = (make(scene, 12), make(scene, 12, on))
  expect shot.frames.size == ones.frames.size

  var next_drawing = 1, up = copy ones.frames[0]
  for index, frame in ones.frames {
    if index + 1 == next_drawing or keys.any(key => key.frame == index + 1) { up = frame }
    if index + 1 == next_drawing { next_drawing += on }
    expect shot.frames[index] == up
  }
}

test "solid figures have no background on a stage that another figure makes larger" {
  text =
    "color R red\ncolor G green\nfigure a\nRRGG\nfigure b\nGGRR\nfigure c\nRRRRRR\nkey 1 a\nkey 3 b"
  expect not grid.to_text(make(parser.parse(text), 12).frames[1]).contains(".")
  expect grid.to_text(make(parser.parse("{text}\nkey 4 c"), 12).frames[1]) == "..GG..\n"
}
