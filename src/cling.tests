import server/scenarios
import ./helpers { frog, letters_of, move_in, way_back }
import ./main { check_move, with_tool }
import ./sketches { move_with_tail, outline_frames, outlined }

// Whether a letter touches one of some others, if it shows at all.
fn stays_on(letters: Grid<u8>, lone: u8, hosts: Str) -> Bool {
  cells = letters.cells().filter(cell => letters.at(cell) == lone)
  around = cells.flat_map(cell => cell.neighbors().filter_map(next => letters.get(next)))
  cells.is_empty() or around.any(letter => hosts.has(letter))
}

test "the frog's tongue touches its head for as long as it shows, and so does the crown" {
  for letters in letters_of(move_in(frog.utf8_lossy()), each(12, 24, 301)) {
    expect stays_on(letters, 'P', "GSH") and stays_on(letters, 'Y', "GSH")
  }
}

test "a tail stays on the body that it shrinks into or grows from, and its tip on the tail" {
  move = move_with_tail(each(0..80))
  for letters in letters_of(each(move, way_back(move)), 16) {
    expect stays_on(letters, 'K', "G") and stays_on(letters, 'W', "KG")
  }
}

test "a fill with no partner shrinks into one side of a still outline" {
  full = outlined(each(4..12), each(5, 8))
  empty = grid.of_rows(grid.to_text(full).replace("Y", ".").lines())
  all = outline_frames(full, empty, 16)
  expect all.all(letters => stays_on(letters, 'Y', "K"))

  // It doesn't hop from side to side, so each frame's fill is on or next to the one before.
  fills = all.map(letters => letters.cells().filter(cell => letters.at(cell) == 'Y'))
  for step in 1..16 {
    near = fills[step - 1] + fills[step - 1].flat_map(cell => cell.neighbors())
    expect fills[step].all(cell => near.has(cell))
  }
}

test "juice drains from a glass that stays as it is" with scenarios {
  with_tool(() => {
    insides = [
      "YYYY YYYY YYYY YYYY",
      "YYY. YYY. YYY. ....",
      ".YY. .YY. .... ....",
      ".Y.. .... .... ....",
      ".... .... .... ....",
    ]
    frames = insides.map(rows => "KKKKKK K{rows.replace(" ", "K K")}K KKKKKK")
    check_move("color K black glass\ncolor Y gold juice", frames, """
        glass (K at 1,1) -> glass (K at 1,1)

      No partner, so it shrinks away
        juice (Y at 2,2)

      What happens where
        1. frame 5, cell 3,2: juice (Y at 2,2) vanishes
      """)
  })
}
