import server/scenarios
import ./helpers { check_drawings, letters_of, melted, move_of, painted, spaced, specks }
import ./main { check_move, with_tool }

// Whether every frame's painted cells all touch.
fn holds_together(from: Str, to: Str) -> Bool {
  letters_of(move_of(from, to), 9).all(letters => {
    cells = painted(letters)
    grid.flood(cells[0], :corners, cell => cells.has(cell)).size == cells.size
  })
}

test "a hand stays on an arm that swings from its shoulder" {
  empty = "............"
  out =
    "{empty} {empty} {empty} {empty} {empty} {empty} {empty} BBBRRRRRRRRG BBB......... BBB........."
  up = "..G......... {"..R......... ".repeat(6)}BBB......... BBB......... BBB........."
  expect holds_together(out, up)
}

test "an arm swings up from a still body's shoulder" with scenarios {
  with_tool(() => {
    frames = [
      "....... ....... ....... ....... BBBRRRR",
      "....... .....R. ....R.. ..RR... BBB....",
      "..R.... ..R.... ..R.... ..R.... BBB....",
    ].map(top => "{top} BBB.... BBB....")
    check_move("color B blue body\ncolor R red arm", frames, """
        body (B at 1,5) -> body (B at 1,5)
        arm (R at 4,5) -> arm (R at 3,1)
      """)
  })
}

test "a shape crosses a painted sky unchanged, from any edge and with or without a floor" {
  shape = each(["R"][..], ["RRRR"][..], ["RRR", "RRR", "RRR"][..], ["R..", "R..", "RRR"][..])
  letters = grid.of_rows(shape)
  (right, down) = each((2, 0), (1, 0), (0, 1), (2, 1), (-1, 1))
  left = if right < 0 { 14 - letters.width } else { each(0, 1) }
  top = if down == 0 { each(0, 8 - shape.size) } else { 4 - shape.size }
  floor = each("", " GGGGGGGGGGGGGG")
  check_drawings(List.filled_by(5, step => {
    sky = grid.Grid.filled_by(14, 8, cell => {
      is_in = letters.get(cell.moved(-left - right * step, -top - down * step)) == 'R'
      if is_in { u8('R') } else { 'B' }
    })

    spaced(sky) + floor
  }))
}

test "a crown grows from a head that's moving, and sinks into one" {
  bare = ".............. GGG........... GGG..........."
  crowned = "...........RRR ...........GGG ...........GGG"
  expect holds_together(bare, crowned) and holds_together(crowned, bare)
}

test "figures that fill the stage leave no blank between them" {
  expect melted(3, "RRGG", "GGRR")[1].count(".") == 0

  // A frog hops across the sky, and grows a crown.
  from = "BBBBBBBB BBBBBBBB BGGBBBBB BGGBBBBB RRRRRRRR"
  to = "BBBBBOOB BBBBBGGB BBBBBGGB BBBBBGGB RRRRRRRR"
  expect melted(9, from, to).all(frame => not frame.contains("."))
}

test "the largest region with a partner shows through the gaps in a full stage" {
  expect melted(3, "BBBBBBB RRGGBBB", "BBBBBBB GGRRBBB")[1] == "BBBBBBB BGGBBBB"
}

test "a full stage has no blank even if nothing on it is alike" {
  plain = "{"W".repeat(16)} ".repeat(16)
  speckled = spaced(specks(16, 16))
  (from, to) = each((plain, speckled), (speckled, plain))
  expect cast.of(move_of(from, to, "color W white")).links == [Both { from: 0, to: 0 }]

  all = melted(5, from, to, "color W white")
  expect all.all(frame => not frame.contains("."))
  whites = all.map(frame => frame.count("W"))
  expect (if from == plain { whites.reversed() } else { whites }).is_sorted()
}
