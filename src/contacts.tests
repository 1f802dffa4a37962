import ./helpers { frames_of, move_of, rig_of }

test "a cell that two pieces share touches its neighbors as the earlier, though the later shows" {
  move = move_of("GR", "GRG", "pair 1,1 1,1\npair 1,1 3,1\npair 2,1 2,1")
  expect find(rig_of(move).tracks, :from).map(touching => touching.keys()) == [[2], [], [0]]
  expect frames_of(move, 2)[0].owners.rows[0][0] == 1
}
