// These tests run the real main on a simulated machine.
import server/scenarios { CommandResult, read_file, read_file_bytes, run_command, write_file }

const hop = """
  color G green body
  figure before
  GG....
  figure after
  ....GG
  """

const hop_report = """
  before into after

  Matched automatically
    body (G at 1,1) -> body (G at 5,1)

  """

fn with_tool(steps: fn()) {
  scenarios.run(main, autostart: false, files: [("hop", hop), ("bad", "color G")], steps)
}

test "prints the frames and the report" with scenarios {
  with_tool(() => {
    expect run_command("hop -n 3") == CommandResult {
      stdout: "frame 1\nGG....\n\nframe 2\n..GG..\n\nframe 3\n....GG\n\n{hop_report}",
    }
  })
}

test "a scene that's wrong or missing has its own exit code" with scenarios {
  with_tool(() => {
    expect run_command("bad") == CommandResult {
      exit_code: 1,
      stderr: "melt: bad:1: expected a letter and a color, as in: color G #3a9d4f\n",
    }

    expect run_command("x")
      == CommandResult { exit_code: 2, stderr: "melt: \"x\": no such file or folder\n" }
  })
}

test "saves the frames in each format, the strip and the report" with scenarios {
  with_tool(() => {
    expect run_command("hop -n 3 -o a/b") == CommandResult { stdout: hop_report }
    expect (read_file("a/b/strip.svg") else "").contains("before into after")
    expect read_file("a/b/report.txt") == hop_report
    expect (read_file("a/b/frame-002.svg") else "").contains(`d="M2 0h2v1h-2z"`)

    expect run_command("hop -n 3 -o a/b --scale 255").exit_code == 0
    expect (read_file("a/b/frame-002.svg") else "").contains(`width="1530" height="255"`)

    expect run_command("hop -n 3 -o a/b --format txt").exit_code == 0
    expect read_file("a/b/frame-003.txt") == "....GG\n"

    expect run_command("hop -n 3 -o a/b --format ppm --scale 1").exit_code == 0
    expect read_file_bytes("a/b/frame-001.ppm")
      == concat(["P6\n6 1\n255\n", [0, 128, 0, 0, 128, 0], [255; 12]])
  })
}

test "a shorter run removes the extra frames of its format, and nothing else" with scenarios {
  with_tool(() => {
    expect run_command("hop -n 4 -o out").exit_code == 0
    expect run_command("hop -n 4 -o out --format txt").exit_code == 0
    write_file("out/frame-004-inked.svg", "mine")
    expect run_command("hop -n 3 -o out").exit_code == 0
    expect read_file("out/frame-003.svg") is not none and read_file("out/frame-004.svg") is none
    expect read_file("out/frame-004.txt") is not none
    expect read_file("out/frame-004-inked.svg") == "mine"
  })
}

test "the scene is never saved over" with scenarios {
  with_tool(() => {
    name = each("report.txt", "strip.svg", "play.svg", "frame-001.txt", "frame-099.txt")
    write_file(name, hop)
    expect run_command("{name} -o . --format txt") == CommandResult {
      exit_code: 2,
      stderr: "melt: saving in . would replace the scene itself\n",
    }

    expect read_file(name) == hop
  })
}

test "a bad option exits with 2, and a folder that can't be written with 3" with scenarios {
  with_tool(() => {
    expect run_command(
      "hop {each("-n 1", "-n 65536", "--scale 0", "--format gif", "--fps 0", "--fps 61")}"
    ).exit_code == 2
    expect run_command("hop -o bad").exit_code == 3
  })
}

test "-n can't be given with keys" with scenarios {
  with_tool(() => {
    write_file("keyed", "{hop}\nkey 1 before\nkey 12 after")
    expect run_command("keyed -n 12 -o out") == CommandResult {
      exit_code: 2,
      stderr: "melt: -n can't be used with keys, since the last key ends the shot\n",
    }

    expect read_file("out/report.txt") is none
  })
}

test "a hold and a move are printed with the shot's frame numbers" with scenarios {
  with_tool(() => {
    write_file("keyed", "{hop}\nkey 1 before\nkey 2 before\nkey 4 after")
    frames = "frame 1\nGG....\n\nframe 2\nGG....\n\nframe 3\n..GG..\n\nframe 4\n....GG\n\n"
    move = hop_report.replace("into after", "into after, frames 2 to 4")
    expect run_command("keyed")
      == CommandResult { stdout: "{frames}before holds, frames 1 to 2\n\n{move}" }
  })
}

test "a pair that no move uses is a mistake, and nothing is saved" with scenarios {
  with_tool(() => {
    figures = "color A red\nfigure a\nA..\nfigure b\n.A.\nfigure c\n..A\n"
    write_file("s.scene", "{figures}pair a 1,1 c 3,1\nkey 1 a\nkey 3 b\nkey 5 c\n")
    expect run_command("s.scene -o out") == CommandResult {
      exit_code: 1,
      stderr: "melt: s.scene:8: no move is between a and c, so this pair isn't used\n",
    }

    expect read_file("out/frame-001.svg") is none and read_file("out/report.txt") is none
  })
}

test "every format comes with a player, at the scale and 12 frames a second" with scenarios {
  with_tool(() => {
    expect run_command("hop -n 3 -o out --scale 5 --format {each("svg", "ppm", "txt")}").exit_code
      == 0
    player = read_file("out/play.svg") else ""
    expect player.contains(`width="30" height="5"`) and player.count(`dur="0.25s"`) == 3
  })
}

test "a shot is saved, and plays at --fps" with scenarios {
  with_tool(() => {
    figures = "color A red ball\nfigure left\nA....\nfigure right\n....A\npair 1,1 5,1 hop\n"
    write_file("s.scene", "{figures}key 1 right ease-out\nkey 4 left\nkey 6 left\n")
    summary = """
      right into left, frames 1 to 4

      Paired by hand
        ball (A at 5,1) -> ball (A at 1,1): hop

      left holds, frames 4 to 6

      """
    expect run_command("s.scene -o out --fps 24") == CommandResult { stdout: summary }
    expect read_file("out/report.txt") == summary
    expect read_file("out/frame-006.svg") is not none and read_file("out/frame-007.svg") is none
    expect (read_file("out/play.svg") else "").count(`dur="0.25s"`) == 6
  })
}
