import server/scenarios
import ./helpers { letters_of, melted, move_in, rig_of, spaced }
import ./main { check_move, with_tool }
import ./morph { drawn_alone }
import ./timing

test "where two regions cross, the smaller is in front, whichever was typed first" {
  expect melted(3, "R.....GGG", "GGG.....R")[1] == "...GRG..."
  expect melted(3, "GGG.....R", "R.....GGG")[1] == "...GRG..."
}

test "a small piece of a large region is still behind a smaller region" {
  pairs = "pair 3,1 3,1\npair 1,2 9,2"
  expect melted(3, "GGGGGGG.. G..RRR...", "GGGGGGG.. ...RRR..G", pairs)[1] == "GGGGGGG.. ...RRR..."
}

test "a shrinking region can go behind a smaller one, and come out again" {
  move = move_in("""
    color A #d02020
    color B #2040d0
    color C #20a040
    color D #e0c020
    color E #303030
    figure a
    EDBBB.DDDE
    figure b
    AACCCC
    """)
  puppet = rig_of(move)
  expect letters_of(move, 9)[2..6].map(spaced)
    == [".EBB.DDDE.", "..DDCCDD..", "..DBCCDD..", "..DACCDD.."]

  // In the frame without B, its last cell is the very cell where the first D is drawn.
  time = timing.of_frame(3, 9)
  drawn = "BD".bytes.map(letter => {
    index = puppet.tracks.find_where(track => track.letter(:from) == letter) else panic("no track")
    drawn_alone(puppet, index, time)
  })

  expect drawn[0].size == 1 and drawn[0] == drawn[1]
}

test "of two regions of one size, the one that's listed later is in front" with scenarios {
  with_tool(() => {
    frames: List<Text> = [
      "R.....GGG ......... BBB...YYY",
      "...GRG... ......... ...YYY...",
      "GGG.....R ......... YYY...BBB",
    ]
    check_move("color R red\ncolor G green\ncolor B blue\ncolor Y gold", frames, """
        R at 1,1 -> R at 9,1
        G at 7,1 -> G at 1,1
        B at 1,3 -> B at 7,3
        Y at 7,3 -> Y at 1,3
      """)
  })
}
