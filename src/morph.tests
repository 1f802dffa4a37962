import ./cast
import ./helpers {
  FewFrames, frames_of, frog, letters_of, melted, move_in, move_of, rig_of, spaced, specks,
}
import ./sketches { MoveSketch, Paint, Sketch, move_of_blocks, move_with_tail }

// Returns a track's cells as they're drawn, before it's moved back onto a neighbor or stacked.
pub fn drawn_alone(puppet: Rig, index: Size, time: Time) -> List<Cell> {
  shape(puppet.tracks[index], puppet.poses(time)[index], puppet.area, time)
}

// Returns what the blend gives for the first and last frames, which `frames` copies from the
// figures.
pub fn blended_ends(move: Move) -> Both<Grid<u8>> {
  puppet = rig_of(move)
  Both.by(side => draw(puppet, Time { step: if side is :from { 0 } else { 1 }, steps: 1 }).letters)
}

test "a region travels, and keeps its shape" {
  expect melted(3, "GG.... G..... GG....", "....GG ....G. ....GG")[1] == "..GG.. ..G... ..GG.."
}

test "a region with no partner shrinks away or grows in" {
  shrinking = melted(5, "GGGG GGGG GGGG GGGG", "....")
  expect shrinking.map(frame => frame.count("G")) == [16, 9, 4, 1, 0]
  expect shrinking[2] == ".... .GG. .GG. ...."
  expect melted(5, "....", "GGGG GGGG GGGG GGGG") == shrinking.reversed()
}

test "a new color runs down from the top" {
  expect melted(4, "R R R", "B B B") == ["R R R", "B R R", "B B R", "B B B"]
}

// Expects each lone piece to be just what `shape` drew, though it may have been shifted, and to
// show nowhere else. Returns how many times one was shifted.
fn check_lone_shapes(move: Move, count: FrameCount) -> Int {
  puppet = rig_of(move)
  var shifted = 0
  for step, frame in frames(move, puppet, count) {
    time = timing.of_frame(step, count)
    poses = puppet.poses(time)
    pieces = pieces_at(puppet, poses, time)
    for index, track in puppet.tracks {
      if track.is_paired() { continue }

      drawn = shape(track, poses[index], puppet.area, time)
      expect from_corner(pieces[index].cells) == from_corner(drawn)
      if pieces[index].cells != drawn { shifted += 1 }
    }

    for cell in frame.owners.cells() {
      index = frame.owners.at(cell) else continue
      expect puppet.tracks[index].is_paired() or pieces[index].cells.has(cell)
    }
  }

  shifted
}

// Measures cells from the top left of their bounds, which leaves just their shape.
fn from_corner(cells: [Cell]) -> List<Cell> {
  if cells.is_empty() { return [] }
  corner = grid.bounds(cells).low
  cells.map(cell => cell.moved(-corner.x, -corner.y))
}

test "on a full stage where nothing is alike, a lone region keeps to its own shape" {
  halves = "{"W".repeat(12)}{"K".repeat(12)} ".repeat(24)
  speckled = spaced(specks(24, 24))
  (from, to) = each((halves, speckled), (speckled, halves))
  move = move_of(from, to, "color W white\ncolor K black")
  expect cast.of(move).links == [Both { from: 0, to: 0 }]

  _ = check_lone_shapes(move, 12)
  for frame in frames_of(move, 12) {
    expect frame.owners.cells().all(cell => frame.owners.at(cell) is not none)
    expect grid.to_text(frame.letters).count("K") <= 288
  }
}

test "a tail keeps to its own shape as it's moved back onto its body" {
  expect List.filled_by(40, seed => check_lone_shapes(move_with_tail(seed), 12)).sum() > 0
}

test "frames run from one figure to the other, in their colors" (
  sketch: MoveSketch,
  count: FewFrames,
) {
  move = sketch.move()
  all = letters_of(move, count)
  expect all.size == count
  expect all[0] == stage.key_frame(move, :from) and all[count - 1] == stage.key_frame(move, :to)

  allowed = ".\n" + (sketch.from.rows() + sketch.to.rows()).join("")
  for frame in all {
    expect grid.to_text(frame).bytes.all(letter => allowed.has(letter))
  }
}

test "travel, size and color all follow the ease" {
  move = move_of_blocks(each(0..40))
  (ease, steps) = each(
    (Ease.ease_in, [0, 1, 4, 9, 16]),
    (Ease.ease_out, [0, 7, 12, 15, 16]),
    (Ease.ease_in_out, [0, 2, 8, 14, 16]),
  )

  steady = letters_of(move, 17)
  eased = frames(move, rig_of(move), 5, ease)
  expect eased.map(frame => frame.letters) == steps.map(step => steady[step])
}

test "a drawing stays up until the next, and the last figure is always drawn" {
  move = move_of_blocks(each(0..40))
  (puppet, ease) = (rig_of(move), each(Ease.all))
  ones = frames(move, puppet, 7, ease)
  threes = frames(move, puppet, 7, ease, Exposure { on: 3, earlier_frames: 1 })
  expect threes.map(frame => (frame.letters, frame.owners))
    == [0, 0, 2, 2, 2, 5, 6].map(step => (ones[step].letters, ones[step].owners))
}

// The end frames are copied. If the blend didn't agree with them, the animation would jump.
test "the blend itself starts and ends at the figures" (sketch: MoveSketch, seed: u32) {
  move = if each(true, false) { sketch.move() } else { move_of_blocks(seed) }
  expect blended_ends(move) == Both.by(side => stage.key_frame(move, side))
}

test "full figures of one size only ever show their own letters" (
  paints: [(Paint, Paint); 20],
  count: FewFrames,
) {
  rows = Both.by(side => {
    letters = paints.map(((from, to)) => Both { from, to }.on(side).letter.replace(".", "O"))
    letters.chunks(5).map(row => row.join("")).join(" ")
  })

  all = melted(count, rows.from, rows.to)
  expect all.join("").bytes.all(letter => rows.from.has(letter) or rows.to.has(letter))
}

test "a figure that becomes itself never changes" (sketch: Sketch, count: FewFrames) {
  move = MoveSketch { from: sketch, to: sketch, picks: [] }.move()
  expect letters_of(move, count).all(frame => frame == sketch.letters())
}

test "a paired piece is always in one part, and never smaller than both its ends" (
  sketch: MoveSketch,
) {
  move = sketch.move()
  puppet = rig_of(move)
  time = Time { step: u32(each(1..=6)), steps: 7 }
  for index, place in puppet.poses(time) {
    (:still(ends, _) | :moving(ends, _)) = puppet.tracks[index] else continue
    cells = shape(puppet.tracks[index], place, puppet.area, time)
    expect cells.size >= min(ends.from.cells.size, ends.to.cells.size)
    expect grid.flood(cells[0], :corners, cell => cells.has(cell)).size == cells.size
  }
}

test "with nothing to become, each piece only shrinks, down to nothing" (sketch: Sketch) {
  move =
    MoveSketch { from: sketch, to: Sketch { width: 1, paints: [:none_at_all] }, picks: [] }.move()
  puppet = rig_of(move)
  for index in 0..puppet.tracks.size {
    sizes = List.filled_by(5, step => {
      time = Time { step: u32(4 - step), steps: 4 }
      drawn_alone(puppet, index, time).size
    })

    expect sizes[0] == 0 and sizes.is_sorted()
  }
}

test "every part of the frog that has a partner can be seen in every frame" {
  move = move_in(frog.utf8_lossy())
  roles = cast.of(move)
  for frame in frames_of(move, 12) {
    for index in 0..roles.links.size { expect frame.owners.rows.any(row => row.has(index)) }
  }
}
