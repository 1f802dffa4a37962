import tasks
import ./helpers { move_of }
import ./rig

const side_length = 64

fn block() -> Text { "{"G".repeat(side_length)} ".repeat(side_length) }

fn dust() -> Text { "{"G.".repeat(side_length / 2)} . ".repeat(side_length / 2) }

fn stripes() -> Text { "{"G.".repeat(side_length / 2)} ".repeat(side_length) }

// Fails if the tracks and their warps take more than 4 KB for each cell of the stage.
fn count_tracks(move: Move) -> Int {
  roles = cast.of(move)
  limits = tasks.Limits { memory: 4096 * side_length * side_length }
  tasks.isolated(limits: limits, () => rig.of(move, roles).tracks.size)
}

test "a block that crumbles to dust isn't copied for each speck" {
  expect count_tracks(move_of(block(), dust())) == 1024
}

test "the tracks take memory in proportion to the stage, however it's broken up" {
  shapes = [block(), dust(), stripes(), "."]
  _ = count_tracks(move_of(shapes[each(0..4)], shapes[each(0..4)]))
}
