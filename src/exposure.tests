// These tests give --on to the real main, on a simulated machine.
import server/scenarios { CommandResult, read_file, run_command, write_file }
import ./main { ball, ball_matched, check_printed, with_tool }

test "--on keeps each in-between up for that many frames" with scenarios {
  with_tool(() => {
    title = "left into right\n"
    ones = ["A...", ".A..", "..A.", "...A"]
    check_printed(ball(4), "-n 4 --on 1", ones, title + ball_matched(1, 4))

    twos = ["A....", "A....", "..A..", "..A..", "....A"]
    check_printed(ball(5), "-n 5 --on 2", twos, title + ball_matched(1, 5))

    threes = ["A......", "A......", "A......", "...A...", "...A...", "...A...", "......A"]
    check_printed(ball(7), "-n 7 --on 3", threes, title + ball_matched(1, 7))
  })
}

test "on twos, in-betweens follow their eases" with scenarios {
  with_tool(() => {
    text = ball(17, "key 1 left ease-in\nkey 5 right ease-out\nkey 9 left\nkey 11 left\n")
    (left, near, right) = ("A................", "....A............", "................A")
    frames = [left, left, near, near, right, right, near, near, left, left, left]
    check_printed(text, "--on 2", frames, """
      left into right, frames 1 to 5
      {ball_matched(1, 17)}
      right into left, frames 5 to 9
      {ball_matched(17, 1)}
      left holds, frames 9 to 11

      """)
  })
}

test "on twos, an event is reported on the frame that shows it" with scenarios {
  with_tool(() => {
    colors = "color A green\ncolor B blue\ncolor F gray fly\n"
    figures = "figure frog\nA.F\nA..\nA..\nA..\nfigure prince\nB..\nB..\nB..\nB..\n"
    text = "{colors}{figures}pair frog 1,1 prince 1,1\nkey 1 frog\nkey 3 frog\nkey 7 prince\n"
    (frog, half, prince) = ("A.F A.. A.. A..", "B.. B.. A.. A..", "B.. B.. B.. B..")
    check_printed(text, "--on 2", [frog, frog, frog, frog, half, half, prince], """
      frog holds, frames 1 to 3

      frog into prince, frames 3 to 7

      Paired by hand
        A at 1,1 -> B at 1,1

      No partner, so it shrinks away
        fly (F at 3,1)

      What happens where
        1. frame 5, cell 3,1: fly (F at 3,1) vanishes

      """)
  })
}

test "a key between two Nth frames is shown on its own, and the count goes on" with scenarios {
  with_tool(() => {
    frames = ["A....", "A....", "A....", "...A.", "....A", "....A", "..A..", "..A..", "A...."]
    check_printed(ball(5, "key 1 left\nkey 5 right\nkey 9 left\n"), "--on 3", frames, """
      left into right, frames 1 to 5
      {ball_matched(1, 5)}
      right into left, frames 5 to 9
      {ball_matched(5, 1)}
      """)
  })
}

test "a repeated frame has its own file, panel and time" with scenarios {
  with_tool(() => {
    write_file("s.scene", ball(7, "key 1 left\nkey 4 left\nkey 10 right\n"))
    summary = "left holds, frames 1 to 4\n\nleft into right, frames 4 to 10\n{ball_matched(1, 7)}"
    expect run_command("s.scene -o out --fps 24 --on 3") == CommandResult { stdout: summary }
    expect read_file("out/report.txt") == summary and read_file("out/frame-011.svg") is none

    panels = (read_file("out/strip.svg") else "").split_text("translate(").map(part => "{part}")
    turns = (read_file("out/play.svg") else "").split_text("<animate").map(part => "{part}")
    expect panels.size == 11 and turns.size == 11
    for index, column in [0, 0, 0, 0, 0, 0, 3, 3, 3, 6] {
      (number, drawing) = (index + 1, "d=\"M{column} 0h1v1h-1z\"")
      expect (read_file("out/frame-{number.zero_pad(3)}.svg") else "").contains(drawing)
      expect panels[number].contains(drawing) and turns[number].contains(drawing)
      expect turns[number].contains(`dur="0.416666667s"`)
    }
  })
}
