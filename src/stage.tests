import ./sketches { scene_of }

test "figures of different sizes stand at the bottom, in the middle" {
  typed = scene_of("RGGG", "B G B")
  expect still(typed, :from) == grid.of_rows(["....", "....", "RGGG"])
  expect still(typed, :to) == grid.of_rows([".B..", ".G..", ".B.."])
  expect place(typed, :to, Cell { x: 0, y: 2 }) == Cell { x: 1, y: 2 }
}
