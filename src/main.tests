// These tests run the real main on a simulated machine, to check its options, its exit codes and
// the form of what it prints. Other modules' tests run it through the helpers here.
import server/scenarios { CommandResult, read_file, run_command, write_file }
import ./helpers { unspaced }

pub const hop = """
  color G green body
  figure before
  GG....
  figure after
  ....GG
  """

pub const hop_report = """
  before into after

  Matched automatically
    body (G at 1,1) -> body (G at 5,1)

  """

pub fn with_tool(steps: fn()) {
  scenarios.run(main, autostart: false, files: [("hop", hop), ("bad", "color G")], steps)
}

// Returns a scene in which a ball crosses a stage of this width, and then the keys.
pub fn ball(width: Size, keys: Str = "") -> Text {
  gap = ".".repeat(width - 1)
  "color A red ball\nfigure left\nA{gap}\nfigure right\n{gap}A\n{keys}"
}

pub fn ball_matched(from: Int, to: Int) -> Text {
  "\nMatched automatically\n  ball (A at {from},1) -> ball (A at {to},1)\n"
}

// Expects the frames, each with its rows separated by spaces, and then the report.
pub fn check_printed(text: Str, options: Str, frames: [Str], summary: Str) {
  write_file("s.scene", text)
  printed = List.filled_by(frames.size, at => "frame {at + 1}\n{unspaced(frames[at])}\n\n")
  expect run_command("s.scene {options}") == CommandResult { stdout: printed.join("") + summary }
}

// Expects the frames of a move from the first of them to the last, and the rest of the report from
// its automatic matches on.
pub fn check_move(colors: Str, frames: [Text], matches: Str) {
  (left, right) = (unspaced(frames[0]), unspaced(frames[frames.size - 1]))
  check_printed(
    "{colors}\nfigure left\n{left}\nfigure right\n{right}\n",
    "-n {frames.size}",
    frames.map(frame => frame[..]),
    "left into right\n\nMatched automatically\n{matches}\n",
  )
}

test "prints the frames and the report" with scenarios {
  with_tool(() => {
    expect run_command("hop -n 3") == CommandResult {
      stdout: "frame 1\nGG....\n\nframe 2\n..GG..\n\nframe 3\n....GG\n\n{hop_report}",
    }
  })
}

test "a scene that's wrong or missing has its own exit code" with scenarios {
  with_tool(() => {
    expect run_command("bad") == CommandResult {
      exit_code: 1,
      stderr: "melt: bad:1: expected a letter and a color, as in: color G #3a9d4f\n",
    }

    expect run_command("x")
      == CommandResult { exit_code: 2, stderr: "melt: \"x\": no such file or folder\n" }
  })
}

test "a mistake is reported with its file and its line" with scenarios {
  with_tool(() => {
    write_file("s.scene", "color G green\nfigure a\nGGG\n\nGGG\nfigure b\nG\n")
    expect run_command("s.scene") == CommandResult {
      exit_code: 1,
      stderr: "melt: s.scene:4: a row can't be empty: type a dot for a blank row\n",
    }
  })
}

test "a bad option exits with 2, and a folder that can't be written with 3" with scenarios {
  with_tool(() => {
    expect run_command(
      "hop {each("-n 1", "-n 65536", "--scale 0", "--format gif", "--fps 0", "--fps 61")}"
    ).exit_code == 2
    expect run_command("hop -o bad").exit_code == 3
  })
}

test "-n can't be given with keys" with scenarios {
  with_tool(() => {
    write_file("keyed", "{hop}\nkey 1 before\nkey 12 after")
    expect run_command("keyed -n 12 -o out") == CommandResult {
      exit_code: 2,
      stderr: "melt: -n can't be used with keys, since the last key ends the shot\n",
    }

    expect read_file("out/report.txt") is none
  })
}

test "a hold and a move are printed with the shot's frame numbers" with scenarios {
  with_tool(() => {
    write_file("keyed", "{hop}\nkey 1 before\nkey 2 before\nkey 4 after")
    frames = "frame 1\nGG....\n\nframe 2\nGG....\n\nframe 3\n..GG..\n\nframe 4\n....GG\n\n"
    move = hop_report.replace("into after", "into after, frames 2 to 4")
    expect run_command("keyed")
      == CommandResult { stdout: "{frames}before holds, frames 1 to 2\n\n{move}" }
  })
}

test "a pair that no move uses is a mistake, and nothing is saved" with scenarios {
  with_tool(() => {
    figures = "color A red\nfigure a\nA..\nfigure b\n.A.\nfigure c\n..A\n"
    write_file("s.scene", "{figures}pair a 1,1 c 3,1\nkey 1 a\nkey 3 b\nkey 5 c\n")
    expect run_command("s.scene -o out") == CommandResult {
      exit_code: 1,
      stderr: "melt: s.scene:8: no move is between a and c, so this pair isn't used\n",
    }

    expect read_file("out/frame-001.svg") is none and read_file("out/report.txt") is none
  })
}

test "--on is a whole number from 1 to 12, or nothing is saved" with scenarios {
  with_tool(() => {
    refused = run_command("hop -o out --on {each("0", "13", "-1", "2.5", "2.0", "two")}")
    expect refused.exit_code == 2 and refused.stdout == "" and refused.stderr.contains("--on")
    expect read_file("out/frame-001.svg") is none and read_file("out/report.txt") is none
    expect run_command("hop --on 12").exit_code == 0
    expect run_command("--help").stdout.contains("--on N")
  })
}

test "a split and a join are numbered through the shot" with scenarios {
  with_tool(() => {
    (whole, half, parts) = ("....GGGGGG....", "..GGGG....GG..", "GGGG........GG")
    figures = "color G green slime\nfigure whole\n{whole}\nfigure parts\n{parts}\n"
    text = "{figures}key 1 whole\nkey 3 parts\nkey 5 whole\n"
    check_printed(text, "", [whole, half, parts, half, whole], """
      whole into parts, frames 1 to 3

      Matched automatically
        slime (G at 5,1) -> slime (G at 1,1)
        slime (G at 5,1) -> slime (G at 13,1)

      What happens where
        1. frame 2, cell 9,1: slime (G at 5,1) splits

      parts into whole, frames 3 to 5

      Matched automatically
        slime (G at 1,1) -> slime (G at 5,1)
        slime (G at 13,1) -> slime (G at 5,1)

      What happens where
        2. frame 5, cell 9,1: slime (G at 5,1) joins

      """)
  })
}
