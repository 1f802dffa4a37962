import random
import ./cast
import ./helpers {
  FewFrames, frames_of, frog, letters_of, melted, move_in, move_of, rig_of, spaced, specks,
  way_back,
}
import ./sketches {
  MoveSketch, Paint, Sketch, move_of_blocks, move_with_outline, move_with_scenery, move_with_tail,
}

// Returns a track's cells as they're drawn, before it's moved back onto a neighbor or stacked.
pub fn drawn_alone(puppet: Rig, index: Size, time: Time) -> List<Cell> {
  shape(puppet.tracks[index], puppet.poses(time)[index], puppet.area, time)
}

test "a region travels, and keeps its shape" {
  expect melted(3, "GG.... G..... GG....", "....GG ....G. ....GG")[1] == "..GG.. ..G... ..GG.."
}

test "a region with no partner shrinks away or grows in" {
  shrinking = melted(5, "GGGG GGGG GGGG GGGG", "....")
  expect shrinking.map(frame => frame.count("G")) == [16, 9, 4, 1, 0]
  expect shrinking[2] == ".... .GG. .GG. ...."
  expect melted(5, "....", "GGGG GGGG GGGG GGGG") == shrinking.reversed()
}

test "a face with no partner shrinks without holes opening around its eyes" {
  face = "GGGGGGGGGGG GRRRGGGRRRG GRBRGGGRBRG GRRRGGGRRRG GGGGGGGGGGG GGOOOOOOOGG GGGGGGGGGGG"
  for frame in melted(12, face, ".") {
    expect frame.words().all(row => not row.trim_chars(".").contains("."))
  }
}

test "an outline with no partner doesn't swell as what's inside it leaves" {
  outlined = "BBBBBBBBBBBB {"BRRRRRGGGGGB ".repeat(10)}BBBBBBBBBBBB"
  apart = "{"RRRRR{".".repeat(50)}GGGGG ".repeat(10)}."
  sizes = melted(12, outlined, apart).map(frame => frame.count("B"))
  expect sizes.max() == sizes[0]
}

// Returns a gold box of this size, with a black outline that's this thick.
fn outlined(width: Size, height: Size, thickness: Int = 1) -> Grid<u8> {
  Grid.filled_by(width, height, cell => {
    depth = min(min(cell.x, width - 1 - cell.x), min(cell.y, height - 1 - cell.y))
    if depth < thickness { u8('K') } else { 'Y' }
  })
}

fn outline_frames(from: Grid<u8>, to: Grid<u8>, count: FrameCount) -> List<Grid<u8>> {
  letters_of(move_of(grid.to_text(from), grid.to_text(to), "color K black\ncolor Y gold"), count)
}

test "a one-cell gap in an outline leaves the box as it is, wherever it opens or closes" {
  shut = outlined(12, 12)
  var open = copy shut
  open.set(shut.cells().filter(cell => shut.at(cell) == 'K')[each(0..44)], blank)
  (from, to) = each((shut, open), (open, shut))
  for frame in outline_frames(from, to, 12) {
    expect shut.cells().all(cell => (frame.at(cell) == 'Y') == (shut.at(cell) == 'Y'))
    expect shut.cells().count(cell => frame.at(cell) != from.at(cell)) <= 4
  }
}

test "an outline's gaps never flood its fill or bare it, at any size, still or sliding" {
  set_time_limit(120s)
  var rng = random.new(u64(each(0..150)))
  thickness = 1 + rng.below(2)
  shut = outlined(10 + rng.below(9), 10 + rng.below(9), thickness)
  var open = copy shut
  for _ in 0..1 + rng.below(3) {
    // A gap runs through the outline, from one of the four sides.
    (x, y) = (2 + rng.below(shut.width - 4), 2 + rng.below(shut.height() - 4))
    side = rng.below(4)
    for depth in 0..thickness {
      (far_x, far_y) = (shut.width - 1 - depth, shut.height() - 1 - depth)
      (column, row) = [(depth, y), (far_x, y), (x, depth), (x, far_y)][side]
      open.set(Cell { x: column, y: row }, blank)
    }
  }

  (from, to) = each((shut, open), (open, shut))
  speed = rng.below(3)
  for step, frame in outline_frames(shifted(from, 0), shifted(to, 6 * speed), 7) {
    box = shifted(shut, step * speed)
    for letter in "YK".bytes {
      own = box.cells().filter(cell => box.at(cell) == letter)
      expect 4 * own.count(cell => frame.at(cell) == letter) >= 3 * own.size
    }
  }
}

// Puts a figure this far from the left of a wider one.
fn shifted(figure: Grid<u8>, left: Int) -> Grid<u8> {
  Grid.filled_by(32, figure.height(), cell => figure.get(cell.moved(-left, 0)) else blank)
}

test "outlines and fills that gain gaps still start and end at their figures" (
  edits: [(u8, Paint); 5],
) {
  rings = Grid.filled_by(9, 9, cell => "RGBR."[max((cell.x - 4).abs(), (cell.y - 4).abs())])
  var torn = copy rings
  for (at, paint) in edits { torn.set(rings.cells()[Int(at) % 81], paint.letter[0]) }
  (from, to) = each((rings, torn), (torn, rings))
  move = move_of(grid.to_text(from), grid.to_text(to))
  puppet = rig_of(move)
  expect draw(puppet, Time { step: 0, steps: 1 }).letters == from
  expect draw(puppet, Time { step: 1, steps: 1 }).letters == to
}

test "a new color runs down from the top" {
  expect melted(4, "R R R", "B B B") == ["R R R", "B R R", "B B R", "B B B"]
}

test "on a full stage where nothing is alike, a lone region keeps to its own shape" {
  halves = "{"W".repeat(12)}{"K".repeat(12)} ".repeat(24)
  speckled = spaced(specks(24, 24))
  (from, to) = each((halves, speckled), (speckled, halves))
  move = move_of(from, to, "color W white\ncolor K black")
  expect cast.of(move).links == [Both { from: 0, to: 0 }]

  puppet = rig_of(move)
  for step, frame in frames(move, puppet, 12) {
    time = timing.of_frame(step, 12)
    (pieces, _) = pieces_at(puppet, puppet.poses(time), time)
    for cell in frame.owners.cells() {
      index = frame.owners.at(cell) else panic("a full stage has a blank")
      expect puppet.tracks[index] is :paired(_, _) or pieces[index].has(cell)
    }

    expect grid.to_text(frame.letters).count("K") <= 288
  }
}

test "an eye moves across a face without leaving a hole" {
  expect melted(3, "GGGGG GRGGG GGGGG", "GGGGG GGGRG GGGGG")[1] == "GGGGG GGRGG GGGGG"
}

test "frames run from one figure to the other, in their colors" (
  sketch: MoveSketch,
  count: FewFrames,
) {
  move = sketch.move()
  all = letters_of(move, count)
  expect all.size == count
  expect all[0] == stage.key_frame(move, :from) and all[count - 1] == stage.key_frame(move, :to)

  allowed = ".\n" + (sketch.from.rows() + sketch.to.rows()).join("")
  for frame in all {
    expect grid.to_text(frame).bytes.all(letter => allowed.has(letter))
  }
}

test "travel, size and color all follow the ease" {
  move = move_of_blocks(each(0..40))
  (ease, steps) = each(
    (Ease.ease_in, [0, 1, 4, 9, 16]),
    (Ease.ease_out, [0, 7, 12, 15, 16]),
    (Ease.ease_in_out, [0, 2, 8, 14, 16]),
  )

  steady = letters_of(move, 17)
  eased = frames(move, rig_of(move), 5, ease)
  expect eased.map(frame => frame.letters) == steps.map(step => steady[step])
}

test "a drawing stays up until the next, and the last figure is always drawn" {
  move = move_of_blocks(each(0..40))
  (puppet, ease) = (rig_of(move), each(Ease.all))
  ones = frames(move, puppet, 7, ease)
  threes = frames(move, puppet, 7, ease, Exposure { on: 3, earlier_frames: 1 })
  expect threes.map(frame => (frame.letters, frame.owners))
    == [0, 0, 2, 2, 2, 5, 6].map(step => (ones[step].letters, ones[step].owners))
}

// The end frames are copied. If the blend didn't agree with them, the animation would jump.
test "the blend itself starts and ends at the figures" (sketch: MoveSketch, seed: u32) {
  move = if each(true, false) { sketch.move() } else { move_of_blocks(seed) }
  puppet = rig_of(move)
  expect draw(puppet, Time { step: 0, steps: 1 }).letters == stage.key_frame(move, :from)
  expect draw(puppet, Time { step: 1, steps: 1 }).letters == stage.key_frame(move, :to)
}

test "full figures of one size only ever show their own letters" (
  paints: [(Paint, Paint); 20],
  count: FewFrames,
) {
  rows = Both.by(side => {
    letters = paints.map(((from, to)) => Both { from, to }.on(side).letter.replace(".", "O"))
    letters.chunks(5).map(row => row.join("")).join(" ")
  })

  all = melted(count, rows.from, rows.to)
  expect all.join("").bytes.all(letter => rows.from.has(letter) or rows.to.has(letter))
}

test "a figure that becomes itself never changes" (sketch: Sketch, count: FewFrames) {
  move = MoveSketch { from: sketch, to: sketch, picks: [] }.move()
  expect letters_of(move, count).all(frame => frame == sketch.letters())
}

test "a paired piece is always in one part, and never smaller than both its ends" (
  sketch: MoveSketch,
) {
  move = sketch.move()
  puppet = rig_of(move)
  time = Time { step: u32(each(1..=6)), steps: 7 }
  for index, place in puppet.poses(time) {
    :paired(ends, _) = puppet.tracks[index] else continue
    cells = shape(puppet.tracks[index], place, puppet.area, time)
    expect cells.size >= min(ends.from.cells.size, ends.to.cells.size)
    expect grid.flood(cells[0], :corners, cell => cells.has(cell)).size == cells.size
  }
}

test "with nothing to become, each piece only shrinks, down to nothing" (sketch: Sketch) {
  move =
    MoveSketch { from: sketch, to: Sketch { width: 1, paints: [:none_at_all] }, picks: [] }.move()
  puppet = rig_of(move)
  for index in 0..puppet.tracks.size {
    sizes = List.filled_by(5, step => {
      time = Time { step: u32(4 - step), steps: 4 }
      drawn_alone(puppet, index, time).size
    })

    expect sizes[0] == 0 and sizes.is_sorted()
  }
}

test "a region with no partner never shows more cells than were typed" {
  outlined = move_with_outline(each(0..120))
  move = each(outlined, way_back(outlined))
  (roles, puppet) = (cast.of(move), rig_of(move))
  for frame in frames(move, puppet, 12) {
    for index, track in puppet.tracks {
      :lone(side, piece) = track else continue
      shown = frame.owners.rows.sum(row => row.count(owner => owner == index))
      expect shown <= roles.regions.on(side).all[piece.region].cells.size
    }
  }
}

// Expects the rule for still regions in NOTES.md to hold, and returns how many there are.
fn check_still_regions(move: Move) -> Int {
  (roles, puppet) = (cast.of(move), rig_of(move))
  all = frames(move, puppet, 7)
  landmarks = move.landmarks.map(
    landmark => Both.by(side => stage.place(move, side, landmark.cells.on(side)))
  )
  var count = 0
  for index, link in roles.links {
    ends = Both.by(side => roles.regions.on(side).all[link.on(side)])
    cells = Both.by(side => Set.of(ends.on(side).cells.map(cell => stage.place(move, side, cell))))
    if ends.from.letter != ends.to.letter or cells.from != cells.to { continue }
    if roles.links.count(other => other.from == link.from or other.to == link.to) > 1 { continue }
    if landmarks.any(landmark => cells.from.has(landmark.from) and landmark.to != landmark.from) {
      continue
    }

    count += 1
    for frame in all {
      for cell in frame.owners.cells() {
        top = frame.owners.at(cell)
        if not cells.from.has(cell) {
          expect top != index or puppet.backdrop == index
        } else if top != index {
          // Only something that's no larger passes in front.
          track = puppet.tracks[top else panic("a still region has a hole")]
          expect Side.all.any(side => {
            track.piece(side) is some(piece) and piece.body_size <= cells.from.size
          })
        }
      }
    }
  }

  count
}

test "scenery keeps its place and shape, whatever moves around it" {
  batch = each(0..10)
  counts = List.filled_by(30, at => check_still_regions(move_with_scenery(30 * batch + at)))
  expect counts.sum() >= 15
}

test "what's the same in two sketches stays so" (sketch: Sketch, edits: [(u8, Paint); 4]) {
  var paints = copy sketch.paints
  for (at, paint) in edits { paints[Int(at) % paints.size] = paint }
  edited = Sketch { ..sketch, paints }
  _ = check_still_regions(MoveSketch { from: sketch, to: edited, picks: [] }.move())
}

test "every part of the frog that has a partner can be seen in every frame" {
  move = move_in(frog.utf8_lossy())
  roles = cast.of(move)
  for frame in frames_of(move, 12) {
    for index in 0..roles.links.size { expect frame.owners.rows.any(row => row.has(index)) }
  }
}

// Whether a letter touches one of some others, if it shows at all.
fn stays_on(letters: Grid<u8>, lone: u8, hosts: Str) -> Bool {
  cells = letters.cells().filter(cell => letters.at(cell) == lone)
  around = cells.flat_map(cell => cell.neighbors().filter_map(next => letters.get(next)))
  cells.is_empty() or around.any(letter => hosts.has(letter))
}

test "the frog's tongue touches its head for as long as it shows, and so does the crown" {
  for letters in letters_of(move_in(frog.utf8_lossy()), each(12, 24, 301)) {
    expect stays_on(letters, 'P', "GSH") and stays_on(letters, 'Y', "GSH")
  }
}

test "a tail stays on the body that it shrinks into or grows from, and its tip on the tail" {
  move = move_with_tail(each(0..80))
  for letters in letters_of(each(move, way_back(move)), 16) {
    expect stays_on(letters, 'K', "G") and stays_on(letters, 'W', "KG")
  }
}

test "a fill with no partner shrinks into one side of a still outline" {
  full = outlined(each(4..12), each(5, 8))
  empty = grid.of_rows(grid.to_text(full).replace("Y", ".").lines())
  all = outline_frames(full, empty, 16)
  expect all.all(letters => stays_on(letters, 'Y', "K"))

  // It doesn't hop from side to side, so each frame's fill is on or next to the one before.
  fills = all.map(letters => letters.cells().filter(cell => letters.at(cell) == 'Y'))
  for step in 1..16 {
    near = fills[step - 1] + fills[step - 1].flat_map(cell => cell.neighbors())
    expect fills[step].all(cell => near.has(cell))
  }
}
