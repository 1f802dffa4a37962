import ./morph
import ./sketches { scene_of }

// Whether every frame's painted cells all touch.
fn holds_together(from: Str, to: Str) -> Bool {
  typed = scene_of(from, to)
  morph.frames(typed, of(typed, cast.of(typed)), 9).all(frame => {
    letters = frame.letters
    painted = letters.cells().filter(cell => letters.at(cell) != grid.blank)
    grid.flood(painted[0], :corners, cell => painted.has(cell)).size == painted.size
  })
}

test "a hand stays on an arm that swings from its shoulder" {
  empty = "............"
  out =
    "{empty} {empty} {empty} {empty} {empty} {empty} {empty} BBBRRRRRRRRG BBB......... BBB........."
  up = "..G......... {"..R......... ".repeat(6)}BBB......... BBB......... BBB........."
  expect holds_together(out, up)
}

test "a box slides along a floor unchanged, even from over its end" {
  (width, height) = each((1, 1), (4, 1), (4, 4), (2, 6))
  (start, floor) = (each(0, 3), each("...GGGGGGGGGGGGGG", "GGGGGGGGGGGGGGGGG GGGGGGGGGGGGGGGGG"))
  drawings = List.filled_by(5, step => {
    row = "{".".repeat(start + 2 * step)}{"R".repeat(width)}".pad_end(17, '.')
    "{"{row} ".repeat(height)}{floor}"
  })

  typed = scene_of(drawings[0], drawings[4])
  frames = morph.frames(typed, of(typed, cast.of(typed)), 5)
  expect frames.map(frame => grid.to_text(frame.letters).lines().join(" ")) == drawings
}

test "a crown grows from a head that's moving, and sinks into one" {
  bare = ".............. GGG........... GGG..........."
  crowned = "...........RRR ...........GGG ...........GGG"
  expect holds_together(bare, crowned) and holds_together(crowned, bare)
}
