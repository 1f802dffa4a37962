import ./grid { Grid, blank }
import ./helpers { enlarged, frames_of, melted, move_of, rig_of }
import ./morph { drawn_alone }
import ./moves { Move }
import ./pose { Pose }
import ./regions
import ./sides { Side }
import ./sketches { Sketch, move_of_blocks, move_of_strokes }
import ./stage
import ./timing

// Returns a figure whose limb is in this column, on a body that's this many rows thick.
fn limbed(column: Size, thickness: Size) -> Text {
  limb = "{".".repeat(column - 1)}G{".".repeat(9 - column)} ".repeat(4)
  limb + List.filled(thickness, "GGGGGGGGG").join(" ")
}

test "a limb slides along its body, and isn't shrunk in one place and grown in another" {
  rows = melted(3, limbed(3, 4), limbed(7, 4))[1].words().list()
  expect rows[..3] == ["....G...."; 3] and rows[4..] == ["GGGGGGGGG"; 4]

  // With no landmark, the limb's root is matched with the body's edge, and may lag by a cell.
  expect rows[3].count("G") == 1 and rows[3][3..6].contains("G")
}

test "a landmark says which limb is which, where the body's ends look like limbs too" {
  expect melted(3, limbed(3, 2), limbed(7, 2), "pair 3,1 7,1")[1] == limbed(5, 2)
}

test "a paired tip is halfway there in the middle frame, wherever its limb starts and ends" {
  from = each(2..=8)
  to = each(2..=8)
  if (from + to) % 2 != 0 { return }

  rows = melted(3, limbed(from, 4), limbed(to, 4), "pair {from},1 {to},1")[1].words().list()
  expect rows[0] == limbed((from + to) / 2, 4)[..9]
}

test "a paired shape crosses the stage whole, though its twin is right where it starts" (
  sketch: Sketch,
) {
  region = regions.find(sketch.letters()).all.max_by(region => region.cells.size) else return
  height = sketch.letters().height()
  first = region.cells[0]
  pair = "pair {first.x + 1},{first.y + 1} {first.x + 17},{first.y + 1}"
  move = move_of(copies(region.cells, [0], height), copies(region.cells, [0, 16], height), pair)
  for step, frame in frames_of(move, 5) {
    // The twin has no partner and grows in, so it may be in front.
    moved = region.cells.map(cell => cell.moved(4 * step, 0))
    expect moved.all(cell => frame.letters.at(cell) == 'G')
    expect frame.owners.cells().all(cell => frame.owners.at(cell) != 0 or moved.has(cell))
  }
}

// Returns a figure that has the shape at each of these distances from its left edge.
fn copies(shape: [Cell], lefts: [Int], height: Size) -> Text {
  grid.to_text(Grid.filled_by(23, height, cell => {
    if lefts.any(left => shape.has(cell.moved(-left, 0))) { u8('G') } else { blank }
  }))
}

// Returns where the pin that goes from one cell to the other is, in each pose.
fn path_between(ends: Both<Cell>, poses: [Pose]) -> List<Point> {
  points = poses.map(place => place.points())
  paths = List.filled_by(points[0].size, pin => points.map(now => now[pin]))
  paths.last_where(path => {
    (path[0] - ends.from.point()).length() < 1e-6
      and (path[path.size - 1] - ends.to.point()).length() < 1e-6
  }) else panic("nothing goes from a landmark to its partner")
}

// Expects each landmark's piece to be drawn on it or next to it, in each of twelve frames.
fn check_landmarks_are_drawn(move: Move) {
  puppet = rig_of(move)
  times = List.filled_by(12, step => timing.of_frame(step, 12))
  for index, track in puppet.tracks {
    if not track.is_paired() { continue }
    poses = times.map(time => puppet.poses(time)[index])
    paths = track.landmarks().map(landmark => path_between(landmark, poses))
    for step, time in times {
      cells = drawn_alone(puppet, index, time)
      for path in paths {
        spot = puppet.area.nearest(path[step])
        expect cells.any(cell => (cell.x - spot.x).abs() <= 1 and (cell.y - spot.y).abs() <= 1)
      }
    }
  }
}

test "a paired tip of a large piece doesn't drop out on its way" {
  from = enlarged(".GG... ..GGG. ...GG. ..G... GG....", 6)
  to = enlarged("....... ....... .....G. .....G. ....G.. ....G.. ....G..", 6)
  check_landmarks_are_drawn(move_of(from, to, "pair 12,3 30,25\npair 2,25 33,14\npair 5,29 28,32"))
}

test "a piece that has cells to spare is drawn at each of its landmarks" {
  check_landmarks_are_drawn(move_of_strokes(each(0..30)))
}

test "a landmark goes from its cell to its partner without a jump, and takes its piece along" {
  move = move_of_blocks(each(0..300))
  puppet = rig_of(move)
  times = List.filled_by(49, step => timing.of_frame(step, 49))
  poses = times.map(time => puppet.poses(time))
  for landmark in move.landmarks {
    ends = Both.by(side => stage.place(move, side, landmark.cells.on(side)))
    index = puppet.tracks.find_where(track => track.landmarks().has(ends))
      else panic("a landmark has no track")

    path = path_between(ends, poses.map(all => all[index]))
    for step in 1..=48 { expect (path[step] - path[step - 1]).length() < 1.0 }

    // A piece of a few cells can't always reach every landmark, but here it's never far off.
    for step in 0..=48 by 8 {
      cells = drawn_alone(puppet, index, times[step])
      expect cells.any(cell => (cell.point() - path[step]).length() < 2.0)

      // What's drawn there comes from the two paired cells, unless another landmark passes by.
      if puppet.tracks[index].landmarks().size == 1 {
        sources = poses[step][index].sources(path[step])
        expect Side.all.all(side => (sources.on(side) - ends.on(side).point()).length() < 1.0)
      }
    }
  }
}

test "a limb that would swing out of the frame stays inside it" {
  move = move_of_blocks(each(0..100))
  puppet = rig_of(move)
  for point in puppet.poses(timing.of_frame(1, 3)).flat_map(place => place.points()) {
    expect 0.0 <= point.x <= F64(stage.width(move) - 1)
      and 0.0 <= point.y <= F64(stage.height(move) - 1)
  }
}

test "a bar swings, and a landmark says which way" {
  flat = "..... ..... GGGGG ..... ....."
  upright = "..G.. ..G.. ..G.. ..G.. ..G.."
  (pair, slope) = each(("pair 1,3 3,1", "G. .G"), ("pair 1,3 3,5", ".G G."))
  rows = melted(3, flat, upright, pair)[1].words().list()

  // Halfway, the bar lies along one diagonal, so look at the cells that are diagonal to its middle.
  expect [rows[1], rows[3]].map(row => "{row[1..2]}{row[3..4]}").join(" ") == slope
}
