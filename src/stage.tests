import ./sketches { scene_of }

test "figures of different sizes stand at the bottom, in the middle" {
  typed = scene_of("RGGG", "B G B")
  expect still(typed, :from) == grid.of_rows(["....", "....", "RGGG"])
  expect still(typed, :to) == grid.of_rows([".B..", ".G..", ".B.."])
  expect place(typed, :to, Cell { x: 0, y: 2 }) == Cell { x: 1, y: 2 }
}

test "each figure is in the middle of a stage that's larger than both" {
  typed = Scene { ..scene_of("RG", "BBB"), room: Room { width: 6, height: 2 } }
  expect still(typed, :from) == grid.of_rows(["......", "..RG.."])
  expect still(typed, :to) == grid.of_rows(["......", ".BBB.."])
}

test "solid figures of one size only fill a stage of that size" {
  typed = scene_of("RG", "GR")
  expect not has_blank(typed)
  expect has_blank(Scene {
    ..typed,
    room: each(Room { width: 3, height: 1 }, Room { width: 2, height: 2 }),
  })
}
