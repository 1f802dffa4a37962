import random
import ./cast
import ./grid { Point }
import ./helpers {
  FewFrames, enlarged, frames_of, frog, letters_of, melted, move_in, move_of, rig_of, spaced,
  specks, way_back,
}
import ./regions
import ./sketches {
  MoveSketch, Paint, Sketch, move_of_blocks, move_of_strokes, move_with_outline, move_with_scenery,
  move_with_tail,
}

test "a region travels, and keeps its shape" {
  expect melted(3, "GG.... G..... GG....", "....GG ....G. ....GG")[1] == "..GG.. ..G... ..GG.."
}

// Returns a figure whose limb is in this column, on a body that's this many rows thick.
fn limbed(column: Size, thickness: Size) -> Text {
  limb = "{".".repeat(column - 1)}G{".".repeat(9 - column)} ".repeat(4)
  limb + List.filled(thickness, "GGGGGGGGG").join(" ")
}

test "a limb slides along its body, and isn't shrunk in one place and grown in another" {
  rows = melted(3, limbed(3, 4), limbed(7, 4))[1].words().list()
  expect rows[..3] == ["....G...."; 3] and rows[4..] == ["GGGGGGGGG"; 4]

  // With no landmark, the limb's root is matched with the body's edge, and may lag by a cell.
  expect rows[3].count("G") == 1 and rows[3][3..6].contains("G")
}

test "a landmark says which limb is which, where the body's ends look like limbs too" {
  expect melted(3, limbed(3, 2), limbed(7, 2), "pair 3,1 7,1")[1] == limbed(5, 2)
}

test "a paired tip is halfway there in the middle frame, wherever its limb starts and ends" {
  from = each(2..=8)
  to = each(2..=8)
  if (from + to) % 2 != 0 { return }

  rows = melted(3, limbed(from, 4), limbed(to, 4), "pair {from},1 {to},1")[1].words().list()
  expect rows[0] == limbed((from + to) / 2, 4)[..9]
}

test "a paired shape crosses the stage whole, though its twin is right where it starts" (
  sketch: Sketch,
) {
  region = regions.find(sketch.letters()).all.max_by(region => region.cells.size) else return
  height = sketch.letters().height()
  first = region.cells[0]
  pair = "pair {first.x + 1},{first.y + 1} {first.x + 17},{first.y + 1}"
  move = move_of(copies(region.cells, [0], height), copies(region.cells, [0, 16], height), pair)
  for step, frame in frames_of(move, 5) {
    // The twin has no partner and grows in, so it may be in front.
    moved = region.cells.map(cell => cell.moved(4 * step, 0))
    expect moved.all(cell => frame.letters.at(cell) == 'G')
    expect frame.owners.cells().all(cell => frame.owners.at(cell) != 0 or moved.has(cell))
  }
}

// Returns a figure that has the shape at each of these distances from its left edge.
fn copies(shape: [Cell], lefts: [Int], height: Size) -> Text {
  grid.to_text(Grid.filled_by(23, height, cell => {
    if lefts.any(left => shape.has(cell.moved(-left, 0))) { u8('G') } else { blank }
  }))
}

// Returns where the pin that goes from one cell to the other is, in each pose.
fn path_between(ends: Both<Cell>, poses: [Pose]) -> List<Point> {
  points = poses.map(place => place.points())
  paths = List.filled_by(points[0].size, pin => points.map(now => now[pin]))
  paths.last_where(path => {
    (path[0] - ends.from.point()).length() < 1e-6
      and (path[path.size - 1] - ends.to.point()).length() < 1e-6
  }) else panic("nothing goes from a landmark to its partner")
}

// Expects each landmark's piece to be drawn on it or next to it, in each of twelve frames.
fn check_landmarks_are_drawn(move: Move) {
  puppet = rig_of(move)
  times = List.filled_by(12, step => timing.of_frame(step, 12))
  for index, track in puppet.tracks {
    :paired(_, landmarks) = track else continue
    poses = times.map(time => puppet.poses(time)[index])
    paths = landmarks.map(landmark => path_between(landmark, poses))
    for step, time in times {
      cells = shape(track, poses[step], puppet.area, time)
      for path in paths {
        spot = puppet.area.nearest(path[step])
        expect cells.any(cell => (cell.x - spot.x).abs() <= 1 and (cell.y - spot.y).abs() <= 1)
      }
    }
  }
}

test "a paired tip of a large piece doesn't drop out on its way" {
  from = enlarged(".GG... ..GGG. ...GG. ..G... GG....", 6)
  to = enlarged("....... ....... .....G. .....G. ....G.. ....G.. ....G..", 6)
  check_landmarks_are_drawn(move_of(from, to, "pair 12,3 30,25\npair 2,25 33,14\npair 5,29 28,32"))
}

test "a piece that has cells to spare is drawn at each of its landmarks" {
  check_landmarks_are_drawn(move_of_strokes(each(0..30)))
}

test "a landmark goes from its cell to its partner without a jump, and takes its piece along" {
  move = move_of_blocks(each(0..300))
  puppet = rig_of(move)
  times = List.filled_by(49, step => timing.of_frame(step, 49))
  poses = times.map(time => puppet.poses(time))
  for landmark in move.landmarks {
    ends = Both.by(side => stage.place(move, side, landmark.cells.on(side)))
    index = puppet.tracks.find_where(
      track => track is :paired(_, landmarks) and landmarks.has(ends)
    ) else panic("a landmark has no track")

    path = path_between(ends, poses.map(all => all[index]))
    for step in 1..=48 { expect (path[step] - path[step - 1]).length() < 1.0 }

    // A piece of a few cells can't always reach every landmark, but here it's never far off.
    for step in 0..=48 by 8 {
      cells = shape(puppet.tracks[index], poses[step][index], puppet.area, times[step])
      expect cells.any(cell => (cell.point() - path[step]).length() < 2.0)

      // What's drawn there comes from the two paired cells, unless another landmark passes by.
      if puppet.tracks[index] is :paired(_, [_]) {
        sources = poses[step][index].sources(path[step])
        expect Side.all.all(side => (sources.on(side) - ends.on(side).point()).length() < 1.0)
      }
    }
  }
}

test "a limb that would swing out of the frame stays inside it" {
  move = move_of_blocks(each(0..100))
  puppet = rig_of(move)
  for point in puppet.poses(timing.of_frame(1, 3)).flat_map(place => place.points()) {
    expect 0.0 <= point.x <= F64(stage.width(move) - 1)
      and 0.0 <= point.y <= F64(stage.height(move) - 1)
  }
}

test "a bar swings, and a landmark says which way" {
  flat = "..... ..... GGGGG ..... ....."
  upright = "..G.. ..G.. ..G.. ..G.. ..G.."
  (pair, slope) = each(("pair 1,3 3,1", "G. .G"), ("pair 1,3 3,5", ".G G."))
  rows = melted(3, flat, upright, pair)[1].words().list()

  // Halfway, the bar lies along one diagonal, so look at the cells that are diagonal to its middle.
  expect [rows[1], rows[3]].map(row => "{row[1..2]}{row[3..4]}").join(" ") == slope
}

test "a region with no partner shrinks away or grows in" {
  shrinking = melted(5, "GGGG GGGG GGGG GGGG", "....")
  expect shrinking.map(frame => frame.count("G")) == [16, 9, 4, 1, 0]
  expect shrinking[2] == ".... .GG. .GG. ...."
  expect melted(5, "....", "GGGG GGGG GGGG GGGG") == shrinking.reversed()
}

test "a face with no partner shrinks without holes opening around its eyes" {
  face = "GGGGGGGGGGG GRRRGGGRRRG GRBRGGGRBRG GRRRGGGRRRG GGGGGGGGGGG GGOOOOOOOGG GGGGGGGGGGG"
  for frame in melted(12, face, ".") {
    expect frame.words().all(row => not row.trim_chars(".").contains("."))
  }
}

test "an outline with no partner doesn't swell as what's inside it leaves" {
  outlined = "BBBBBBBBBBBB {"BRRRRRGGGGGB ".repeat(10)}BBBBBBBBBBBB"
  apart = "{"RRRRR{".".repeat(50)}GGGGG ".repeat(10)}."
  sizes = melted(12, outlined, apart).map(frame => frame.count("B"))
  expect sizes.max() == sizes[0]
}

// Returns a gold box of this size, with a black outline that's this thick.
fn outlined(width: Size, height: Size, thickness: Int = 1) -> Grid<u8> {
  Grid.filled_by(width, height, cell => {
    depth = min(min(cell.x, width - 1 - cell.x), min(cell.y, height - 1 - cell.y))
    if depth < thickness { u8('K') } else { 'Y' }
  })
}

fn outline_frames(from: Grid<u8>, to: Grid<u8>, count: FrameCount) -> List<Grid<u8>> {
  letters_of(move_of(grid.to_text(from), grid.to_text(to), "color K black\ncolor Y gold"), count)
}

test "a one-cell gap in an outline leaves the box as it is, wherever it opens or closes" {
  shut = outlined(12, 12)
  var open = copy shut
  open.set(shut.cells().filter(cell => shut.at(cell) == 'K')[each(0..44)], blank)
  (from, to) = each((shut, open), (open, shut))
  for frame in outline_frames(from, to, 12) {
    expect shut.cells().all(cell => (frame.at(cell) == 'Y') == (shut.at(cell) == 'Y'))
    expect shut.cells().count(cell => frame.at(cell) != from.at(cell)) <= 4
  }
}

test "an outline's gaps never flood its fill or bare it, at any size, still or sliding" {
  set_time_limit(120s)
  var rng = random.new(u64(each(0..150)))
  thickness = 1 + rng.below(2)
  shut = outlined(10 + rng.below(9), 10 + rng.below(9), thickness)
  var open = copy shut
  for _ in 0..1 + rng.below(3) {
    // A gap runs through the outline, from one of the four sides.
    (x, y) = (2 + rng.below(shut.width - 4), 2 + rng.below(shut.height() - 4))
    side = rng.below(4)
    for depth in 0..thickness {
      (far_x, far_y) = (shut.width - 1 - depth, shut.height() - 1 - depth)
      (column, row) = [(depth, y), (far_x, y), (x, depth), (x, far_y)][side]
      open.set(Cell { x: column, y: row }, blank)
    }
  }

  (from, to) = each((shut, open), (open, shut))
  speed = rng.below(3)
  for step, frame in outline_frames(shifted(from, 0), shifted(to, 6 * speed), 7) {
    box = shifted(shut, step * speed)
    for letter in "YK".bytes {
      own = box.cells().filter(cell => box.at(cell) == letter)
      expect 4 * own.count(cell => frame.at(cell) == letter) >= 3 * own.size
    }
  }
}

// Puts a figure this far from the left of a wider one.
fn shifted(figure: Grid<u8>, left: Int) -> Grid<u8> {
  Grid.filled_by(32, figure.height(), cell => figure.get(cell.moved(-left, 0)) else blank)
}

test "outlines and fills that gain gaps still start and end at their figures" (
  edits: [(u8, Paint); 5],
) {
  rings = Grid.filled_by(9, 9, cell => "RGBR."[max((cell.x - 4).abs(), (cell.y - 4).abs())])
  var torn = copy rings
  for (at, paint) in edits { torn.set(rings.cells()[Int(at) % 81], paint.letter[0]) }
  (from, to) = each((rings, torn), (torn, rings))
  move = move_of(grid.to_text(from), grid.to_text(to))
  puppet = rig_of(move)
  expect draw(puppet, Time { step: 0, steps: 1 }).letters == from
  expect draw(puppet, Time { step: 1, steps: 1 }).letters == to
}

test "a region that splits is cut into pieces, which each go their own way" {
  expect melted(3, "....GGGGGG....", "GGGG........GG")[1] == "..GGGG....GG.."
  expect melted(3, "GGGG........GG", "....GGGGGG....")[1] == "..GGGG....GG.."
}

test "a new color runs down from the top" {
  expect melted(4, "R R R", "B B B") == ["R R R", "B R R", "B B R", "B B B"]
}

test "no crack opens where a vanishing stripe was" {
  wide = melted(5, "RRRRR RRRRR GGGGG BBBBB BBBBB", "RRRRR RRRRR BBBBB BBBBB BBBBB")
  expect wide.all(frame => not frame.contains("."))
}

test "figures that fill the stage leave no blank between them" {
  expect melted(3, "RRGG", "GGRR")[1].count(".") == 0

  // A frog hops across the sky, and grows a crown.
  from = "BBBBBBBB BBBBBBBB BGGBBBBB BGGBBBBB RRRRRRRR"
  to = "BBBBBOOB BBBBBGGB BBBBBGGB BBBBBGGB RRRRRRRR"
  expect melted(9, from, to).all(frame => not frame.contains("."))
}

test "the largest region with a partner shows through the gaps in a full stage" {
  expect melted(3, "BBBBBBB RRGGBBB", "BBBBBBB GGRRBBB")[1] == "BBBBBBB BGGBBBB"
}

test "a full stage has no blank even if nothing on it is alike" {
  plain = "{"W".repeat(16)} ".repeat(16)
  speckled = spaced(specks(16, 16))
  (from, to) = each((plain, speckled), (speckled, plain))
  expect cast.of(move_of(from, to, "color W white")).links == [Both { from: 0, to: 0 }]

  all = melted(5, from, to, "color W white")
  expect all.all(frame => not frame.contains("."))
  whites = all.map(frame => frame.count("W"))
  expect (if from == plain { whites.reversed() } else { whites }).is_sorted()
}

test "on a full stage where nothing is alike, a lone region keeps to its own shape" {
  halves = "{"W".repeat(12)}{"K".repeat(12)} ".repeat(24)
  speckled = spaced(specks(24, 24))
  (from, to) = each((halves, speckled), (speckled, halves))
  move = move_of(from, to, "color W white\ncolor K black")
  expect cast.of(move).links == [Both { from: 0, to: 0 }]

  puppet = rig_of(move)
  for step, frame in frames(move, puppet, 12) {
    time = timing.of_frame(step, 12)
    (pieces, _) = pieces_at(puppet, puppet.poses(time), time)
    for cell in frame.owners.cells() {
      index = frame.owners.at(cell) else panic("a full stage has a blank")
      expect puppet.tracks[index] is :paired(_, _) or pieces[index].has(cell)
    }

    expect grid.to_text(frame.letters).count("K") <= 288
  }
}

test "an eye moves across a face without leaving a hole" {
  expect melted(3, "GGGGG GRGGG GGGGG", "GGGGG GGGRG GGGGG")[1] == "GGGGG GGRGG GGGGG"
}

test "a shrinking region can go behind a smaller one, and come out again" {
  move = move_in("""
    color A #d02020
    color B #2040d0
    color C #20a040
    color D #e0c020
    color E #303030
    figure a
    EDBBB.DDDE
    figure b
    AACCCC
    """)
  puppet = rig_of(move)
  expect frames(move, puppet, 9)[2..6].map(frame => grid.to_text(frame.letters))
    == [".EBB.DDDE.\n", "..DDCCDD..\n", "..DBCCDD..\n", "..DACCDD..\n"]

  // In the frame without B, its last cell is the very cell where the first D is drawn.
  time = timing.of_frame(3, 9)
  drawn = "BD".bytes.map(letter => {
    index = puppet.tracks.find_where(track => track.letter(:from) == letter) else panic("no track")
    shape(puppet.tracks[index], puppet.poses(time)[index], puppet.area, time)
  })

  expect drawn[0].size == 1 and drawn[0] == drawn[1]
}

test "where two regions cross, the smaller is in front, whichever was typed first" {
  expect melted(3, "R.....GGG", "GGG.....R")[1] == "...GRG..."
  expect melted(3, "GGG.....R", "R.....GGG")[1] == "...GRG..."
}

test "a small piece of a large region is still behind a smaller region" {
  pairs = "pair 3,1 3,1\npair 1,2 9,2"
  expect melted(3, "GGGGGGG.. G..RRR...", "GGGGGGG.. ...RRR..G", pairs)[1] == "GGGGGGG.. ...RRR..."
}

test "frames run from one figure to the other, in their colors" (
  sketch: MoveSketch,
  count: FewFrames,
) {
  move = sketch.move()
  all = letters_of(move, count)
  expect all.size == count
  expect all[0] == stage.key_frame(move, :from) and all[count - 1] == stage.key_frame(move, :to)

  allowed = ".\n" + (sketch.from.rows() + sketch.to.rows()).join("")
  for frame in all {
    expect grid.to_text(frame).bytes.all(letter => allowed.has(letter))
  }
}

test "travel, size and color all follow the ease" {
  move = move_of_blocks(each(0..40))
  (ease, steps) = each(
    (Ease.ease_in, [0, 1, 4, 9, 16]),
    (Ease.ease_out, [0, 7, 12, 15, 16]),
    (Ease.ease_in_out, [0, 2, 8, 14, 16]),
  )

  steady = letters_of(move, 17)
  eased = frames(move, rig_of(move), 5, ease)
  expect eased.map(frame => frame.letters) == steps.map(step => steady[step])
}

test "a drawing stays up until the next, and the last figure is always drawn" {
  move = move_of_blocks(each(0..40))
  (puppet, ease) = (rig_of(move), each(Ease.all))
  ones = frames(move, puppet, 7, ease)
  threes = frames(move, puppet, 7, ease, Exposure { on: 3, earlier_frames: 1 })
  expect threes.map(frame => (frame.letters, frame.owners))
    == [0, 0, 2, 2, 2, 5, 6].map(step => (ones[step].letters, ones[step].owners))
}

// The end frames are copied. If the blend didn't agree with them, the animation would jump.
test "the blend itself starts and ends at the figures" (sketch: MoveSketch, seed: u32) {
  move = if each(true, false) { sketch.move() } else { move_of_blocks(seed) }
  puppet = rig_of(move)
  expect draw(puppet, Time { step: 0, steps: 1 }).letters == stage.key_frame(move, :from)
  expect draw(puppet, Time { step: 1, steps: 1 }).letters == stage.key_frame(move, :to)
}

test "full figures of one size only ever show their own letters" (
  paints: [(Paint, Paint); 20],
  count: FewFrames,
) {
  rows = Both.by(side => {
    letters = paints.map(((from, to)) => Both { from, to }.on(side).letter.replace(".", "O"))
    letters.chunks(5).map(row => row.join("")).join(" ")
  })

  all = melted(count, rows.from, rows.to)
  expect all.join("").bytes.all(letter => rows.from.has(letter) or rows.to.has(letter))
}

test "a figure that becomes itself never changes" (sketch: Sketch, count: FewFrames) {
  move = MoveSketch { from: sketch, to: sketch, picks: [] }.move()
  expect letters_of(move, count).all(frame => frame == sketch.letters())
}

test "a paired piece is always in one part, and never smaller than both its ends" (
  sketch: MoveSketch,
) {
  move = sketch.move()
  puppet = rig_of(move)
  time = Time { step: u32(each(1..=6)), steps: 7 }
  for index, place in puppet.poses(time) {
    :paired(ends, _) = puppet.tracks[index] else continue
    cells = shape(puppet.tracks[index], place, puppet.area, time)
    expect cells.size >= min(ends.from.cells.size, ends.to.cells.size)
    expect grid.flood(cells[0], :corners, cell => cells.has(cell)).size == cells.size
  }
}

test "with nothing to become, each piece only shrinks, down to nothing" (sketch: Sketch) {
  move =
    MoveSketch { from: sketch, to: Sketch { width: 1, paints: [:none_at_all] }, picks: [] }.move()
  puppet = rig_of(move)
  for index, track in puppet.tracks {
    sizes = List.filled_by(5, step => {
      time = Time { step: u32(4 - step), steps: 4 }
      shape(track, puppet.poses(time)[index], puppet.area, time).size
    })

    expect sizes[0] == 0 and sizes.is_sorted()
  }
}

test "a region with no partner never shows more cells than were typed" {
  outlined = move_with_outline(each(0..120))
  move = each(outlined, way_back(outlined))
  (roles, puppet) = (cast.of(move), rig_of(move))
  for frame in frames(move, puppet, 12) {
    for index, track in puppet.tracks {
      :lone(side, piece) = track else continue
      shown = frame.owners.rows.sum(row => row.count(owner => owner == index))
      expect shown <= roles.regions.on(side).all[piece.region].cells.size
    }
  }
}

// Expects the rule for still regions in NOTES.md to hold, and returns how many there are.
fn check_still_regions(move: Move) -> Int {
  (roles, puppet) = (cast.of(move), rig_of(move))
  all = frames(move, puppet, 7)
  landmarks = move.landmarks.map(
    landmark => Both.by(side => stage.place(move, side, landmark.cells.on(side)))
  )
  var count = 0
  for index, link in roles.links {
    ends = Both.by(side => roles.regions.on(side).all[link.on(side)])
    cells = Both.by(side => Set.of(ends.on(side).cells.map(cell => stage.place(move, side, cell))))
    if ends.from.letter != ends.to.letter or cells.from != cells.to { continue }
    if roles.links.count(other => other.from == link.from or other.to == link.to) > 1 { continue }
    if landmarks.any(landmark => cells.from.has(landmark.from) and landmark.to != landmark.from) {
      continue
    }

    count += 1
    for frame in all {
      for cell in frame.owners.cells() {
        top = frame.owners.at(cell)
        if not cells.from.has(cell) {
          expect top != index or puppet.backdrop == index
        } else if top != index {
          // Only something that's no larger passes in front.
          track = puppet.tracks[top else panic("a still region has a hole")]
          expect Side.all.any(side => {
            track.piece(side) is some(piece) and piece.body_size <= cells.from.size
          })
        }
      }
    }
  }

  count
}

test "scenery keeps its place and shape, whatever moves around it" {
  batch = each(0..10)
  counts = List.filled_by(30, at => check_still_regions(move_with_scenery(30 * batch + at)))
  expect counts.sum() >= 15
}

test "what's the same in two sketches stays so" (sketch: Sketch, edits: [(u8, Paint); 4]) {
  var paints = copy sketch.paints
  for (at, paint) in edits { paints[Int(at) % paints.size] = paint }
  edited = Sketch { ..sketch, paints }
  _ = check_still_regions(MoveSketch { from: sketch, to: edited, picks: [] }.move())
}

test "every part of the frog that has a partner can be seen in every frame" {
  move = move_in(frog.utf8_lossy())
  roles = cast.of(move)
  for frame in frames_of(move, 12) {
    for index in 0..roles.links.size { expect frame.owners.rows.any(row => row.has(index)) }
  }
}

// Whether a letter touches one of some others, if it shows at all.
fn stays_on(letters: Grid<u8>, lone: u8, hosts: Str) -> Bool {
  cells = letters.cells().filter(cell => letters.at(cell) == lone)
  around = cells.flat_map(cell => cell.neighbors().filter_map(next => letters.get(next)))
  cells.is_empty() or around.any(letter => hosts.has(letter))
}

test "the frog's tongue touches its head for as long as it shows, and so does the crown" {
  for letters in letters_of(move_in(frog.utf8_lossy()), each(12, 24, 301)) {
    expect stays_on(letters, 'P', "GSH") and stays_on(letters, 'Y', "GSH")
  }
}

test "a tail stays on the body that it shrinks into or grows from, and its tip on the tail" {
  move = move_with_tail(each(0..80))
  for letters in letters_of(each(move, way_back(move)), 16) {
    expect stays_on(letters, 'K', "G") and stays_on(letters, 'W', "KG")
  }
}

test "a fill with no partner shrinks into one side of a still outline" {
  full = outlined(each(4..12), each(5, 8))
  empty = grid.of_rows(grid.to_text(full).replace("Y", ".").lines())
  all = outline_frames(full, empty, 16)
  expect all.all(letters => stays_on(letters, 'Y', "K"))

  // It doesn't hop from side to side, so each frame's fill is on or next to the one before.
  fills = all.map(letters => letters.cells().filter(cell => letters.at(cell) == 'Y'))
  for step in 1..16 {
    near = fills[step - 1] + fills[step - 1].flat_map(cell => cell.neighbors())
    expect fills[step].all(cell => near.has(cell))
  }
}
