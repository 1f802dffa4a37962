import ./helpers { move_of }

test "figures of different sizes stand at the bottom, in the middle" {
  move = move_of("RGGG", "B G B")
  expect key_frame(move, :from) == grid.of_rows(["....", "....", "RGGG"])
  expect key_frame(move, :to) == grid.of_rows([".B..", ".G..", ".B.."])
  expect place(move, :to, Cell { x: 0, y: 2 }) == Cell { x: 1, y: 2 }
}

test "each figure is in the middle of a stage that's larger than both" {
  move = Move { ..move_of("RG", "BBB"), room: Room { width: 6, height: 2 } }
  expect key_frame(move, :from) == grid.of_rows(["......", "..RG.."])
  expect key_frame(move, :to) == grid.of_rows(["......", ".BBB.."])
}

test "solid figures of one size only fill a stage of that size" {
  move = move_of("RG", "GR")
  expect not has_blank(move)
  expect has_blank(Move {
    ..move,
    room: each(Room { width: 3, height: 1 }, Room { width: 2, height: 2 }),
  })
}
