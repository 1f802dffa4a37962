import tasks
import ./cast
import ./sketches { scene_of }

const side_length = 80

fn block() -> Text { "{"G".repeat(side_length)} ".repeat(side_length) }

fn dust() -> Text { "{"G.".repeat(side_length / 2)} . ".repeat(side_length / 2) }

// Fails if the tracks take more than 4 KB for each cell of the stage.
fn count_tracks(typed: Scene) -> Int {
  roles = cast.of(typed)
  limits = tasks.Limits { memory: 4096 * side_length * side_length }
  tasks.isolated(limits: limits, () => of(typed, roles).size)
}

test "a block that crumbles to dust isn't copied for each speck" {
  expect count_tracks(scene_of(block(), dust())) == 1600
}
