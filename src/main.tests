// These tests run the real main on a simulated machine.
import file_details
import server/scenarios {
  CommandResult, main_host, read_file, read_file_bytes, run_command, write_file,
}
import ./helpers { FewFrames, most_frames, unspaced }

const hop = """
  color G green body
  figure before
  GG....
  figure after
  ....GG
  """

const hop_report = """
  before into after

  Matched automatically
    body (G at 1,1) -> body (G at 5,1)

  """

fn with_tool(steps: fn()) {
  scenarios.run(main, autostart: false, files: [("hop", hop), ("bad", "color G")], steps)
}

test "prints the frames and the report" with scenarios {
  with_tool(() => {
    expect run_command("hop -n 3") == CommandResult {
      stdout: "frame 1\nGG....\n\nframe 2\n..GG..\n\nframe 3\n....GG\n\n{hop_report}",
    }
  })
}

test "a scene that's wrong or missing has its own exit code" with scenarios {
  with_tool(() => {
    expect run_command("bad") == CommandResult {
      exit_code: 1,
      stderr: "melt: bad:1: expected a letter and a color, as in: color G #3a9d4f\n",
    }

    expect run_command("x")
      == CommandResult { exit_code: 2, stderr: "melt: \"x\": no such file or folder\n" }
  })
}

test "saves the frames in each format, the strip and the report" with scenarios {
  with_tool(() => {
    expect run_command("hop -n 3 -o a/b") == CommandResult { stdout: hop_report }
    expect (read_file("a/b/strip.svg") else "").contains("before into after")
    expect read_file("a/b/report.txt") == hop_report
    expect (read_file("a/b/frame-002.svg") else "").contains(`d="M2 0h2v1h-2z"`)

    expect run_command("hop -n 3 -o a/b --scale 255").exit_code == 0
    expect (read_file("a/b/frame-002.svg") else "").contains(`width="1530" height="255"`)

    expect run_command("hop -n 3 -o a/b --format txt").exit_code == 0
    expect read_file("a/b/frame-003.txt") == "....GG\n"

    expect run_command("hop -n 3 -o a/b --format ppm --scale 1").exit_code == 0
    expect read_file_bytes("a/b/frame-001.ppm")
      == concat(["P6\n6 1\n255\n", [0, 128, 0, 0, 128, 0], [255; 12]])
  })
}

test "a shorter run removes the extra frames of its format, and nothing else" with scenarios {
  with_tool(() => {
    expect run_command("hop -n 4 -o out").exit_code == 0
    expect run_command("hop -n 4 -o out --format txt").exit_code == 0
    write_file("out/frame-004-inked.svg", "mine")
    expect run_command("hop -n 3 -o out").exit_code == 0
    expect read_file("out/frame-003.svg") is not none and read_file("out/frame-004.svg") is none
    expect read_file("out/frame-004.txt") is not none
    expect read_file("out/frame-004-inked.svg") == "mine"
  })
}

test "frames that were drawn by hand stay, and one line says so" with scenarios {
  with_tool(() => {
    format = each("svg", "ppm", "txt")
    drawings = ["1000", "101", "025", "026"].map(number => "out/frame-{number}.{format}")
    for path in drawings { write_file(path, "drawn by hand") }
    expect run_command("hop -n 24 -o out --format {format}") == CommandResult {
      stdout: hop_report,
      stderr: "melt: kept 4 frames past the shot's end, starting with frame-025.{format}\n",
    }

    expect drawings.all(path => read_file(path) == "drawn by hand")
  })
}

test "a shorter run removes its own leftovers, and keeps the drawing after them" with scenarios {
  with_tool(() => {
    drawing = "color B blue\nfigure still\nB\nfigure mine\nB\n"
    write_file("s.scene", ball(5))
    write_file("shot/frame-006.txt", drawing)
    for count in [5, 3] {
      expect run_command("s.scene -o shot --format txt -n {count}") == CommandResult {
        stdout: "left into right\n{ball_matched(1, 5)}",
        stderr: "melt: kept 1 frame past the shot's end, starting with frame-006.txt\n",
      }
    }

    expect read_file("shot/frame-006.txt") == drawing
    expect read_file("shot/frame-004.txt") is none and read_file("shot/frame-005.txt") is none
  })
}

test "a frame stays if it came from another folder, or can't be read" with scenarios {
  with_tool(() => {
    expect run_command("hop -n 4 -o a").exit_code == 0
    write_file("b/frame-004.svg", read_file("a/frame-004.svg") else panic("a frame wasn't saved"))
    file_details.chmod("a/frame-004.svg", 0)
    expect run_command("hop -n 3 -o {each("a", "b")}") == CommandResult {
      stdout: hop_report,
      stderr: "melt: kept 1 frame past the shot's end, starting with frame-004.svg\n",
    }
  })
}

// What can happen in a folder. A frame is retouched without changing its size. Those that melt
// removed are put back just as they were. To scribble is to ruin each file that isn't a frame.
type Chore =
  | save(folder.Format, FewFrames)
  | draw(folder.Format, FewFrames)
  | retouch(folder.Format, FewFrames)
  | put_back
  | scribble

fn frame_path(format: folder.Format, number: Int) -> Text {
  "out/frame-{number.zero_pad(3)}.{format.name}"
}

fn files_in_out() -> Map<Text, List<u8>> {
  var files = main_host().edit_disk(disk => disk.files)
  files.retain((path, _) => path.starts_with("out/"))
  files
}

// Saves a shot, and expects that just the untouched leftovers go, and nothing else changes.
fn check_save(format: folder.Format, count: FewFrames, untouched: Set<Text>) {
  before = files_in_out()
  late = List.filled_by(most_frames - count, at => frame_path(format, count + 1 + at))
  kept = late.filter(path => before.has(path) and not untouched.has(path))
  warning = if kept.first() is some(first) {
    "melt: kept {kept.size.with_noun("frame")} past the shot's end, starting with {first[4..]}\n"
  } else {
    ""
  }

  expect run_command("hop -o out --scale 1 -n {count} --format {format.name}")
    == CommandResult { stdout: hop_report, stderr: warning }

  written = List.filled_by(count, at => frame_path(format, at + 1))
  for path, contents in before {
    if late.has(path) and untouched.has(path) {
      expect read_file_bytes(path) is none
    } else if path.contains("frame-") and not written.has(path) {
      expect read_file_bytes(path) == contents
    }
  }
}

test "saving removes just the frames that melt saved there and nobody has touched" (
  chores: [Chore; 12],
) with scenarios {
  with_tool(() => {
    var untouched = Set<Text>(), backups = Map<Text, List<u8>>()
    for chore in chores {
      match chore {
        :save(format, count) => {
          check_save(format, count, untouched)
          untouched.retain(path => not path.ends_with(format.name))
          for number in 1..=count {
            path = frame_path(format, number)
            untouched.add(path)
            backups[path] = read_file_bytes(path) else panic("a frame wasn't saved")
          }
        }
        :draw(format, number) => {
          write_file(frame_path(format, number), "drawn by hand")
          _ = untouched.swap_remove(frame_path(format, number))
        }
        :retouch(format, number) => {
          var contents = read_file_bytes(frame_path(format, number)) else continue
          contents[contents.size - 1] = '!'
          write_file(frame_path(format, number), contents)
          _ = untouched.swap_remove(frame_path(format, number))
        }
        :put_back => for path, backup in backups {
          if read_file_bytes(path) is none { write_file(path, backup) }
        }
        :scribble => {
          for path, _ in files_in_out() {
            if not path.contains("frame-") { write_file(path, [0xff, 0, '\n']) }
          }

          untouched.clear()
        }
      }
    }

    for format in folder.Format.all { check_save(format, 2, untouched) }
  })
}

test "the scene is never saved over" with scenarios {
  with_tool(() => {
    name = each(
      "report.txt",
      "strip.svg",
      "play.svg",
      "frame-001.txt",
      "frame-099.txt",
      ".melt-txt.sha256",
    )
    write_file(name, hop)
    expect run_command("{name} -o . --format txt") == CommandResult {
      exit_code: 2,
      stderr: "melt: saving in . would replace the scene itself\n",
    }

    expect read_file(name) == hop
  })
}

test "a bad option exits with 2, and a folder that can't be written with 3" with scenarios {
  with_tool(() => {
    expect run_command(
      "hop {each("-n 1", "-n 65536", "--scale 0", "--format gif", "--fps 0", "--fps 61")}"
    ).exit_code == 2
    expect run_command("hop -o bad").exit_code == 3
  })
}

test "-n can't be given with keys" with scenarios {
  with_tool(() => {
    write_file("keyed", "{hop}\nkey 1 before\nkey 12 after")
    expect run_command("keyed -n 12 -o out") == CommandResult {
      exit_code: 2,
      stderr: "melt: -n can't be used with keys, since the last key ends the shot\n",
    }

    expect read_file("out/report.txt") is none
  })
}

test "a hold and a move are printed with the shot's frame numbers" with scenarios {
  with_tool(() => {
    write_file("keyed", "{hop}\nkey 1 before\nkey 2 before\nkey 4 after")
    frames = "frame 1\nGG....\n\nframe 2\nGG....\n\nframe 3\n..GG..\n\nframe 4\n....GG\n\n"
    move = hop_report.replace("into after", "into after, frames 2 to 4")
    expect run_command("keyed")
      == CommandResult { stdout: "{frames}before holds, frames 1 to 2\n\n{move}" }
  })
}

test "a pair that no move uses is a mistake, and nothing is saved" with scenarios {
  with_tool(() => {
    figures = "color A red\nfigure a\nA..\nfigure b\n.A.\nfigure c\n..A\n"
    write_file("s.scene", "{figures}pair a 1,1 c 3,1\nkey 1 a\nkey 3 b\nkey 5 c\n")
    expect run_command("s.scene -o out") == CommandResult {
      exit_code: 1,
      stderr: "melt: s.scene:8: no move is between a and c, so this pair isn't used\n",
    }

    expect read_file("out/frame-001.svg") is none and read_file("out/report.txt") is none
  })
}

test "every format comes with a player, at the scale and 12 frames a second" with scenarios {
  with_tool(() => {
    expect run_command("hop -n 3 -o out --scale 5 --format {each("svg", "ppm", "txt")}").exit_code
      == 0
    player = read_file("out/play.svg") else ""
    expect player.contains(`width="30" height="5"`) and player.count(`dur="0.25s"`) == 3
  })
}

test "a shot is saved, and plays at --fps" with scenarios {
  with_tool(() => {
    figures = "color A red ball\nfigure left\nA....\nfigure right\n....A\npair 1,1 5,1 hop\n"
    write_file("s.scene", "{figures}key 1 right ease-out\nkey 4 left\nkey 6 left\n")
    summary = """
      right into left, frames 1 to 4

      Paired by hand
        ball (A at 5,1) -> ball (A at 1,1): hop

      left holds, frames 4 to 6

      """
    expect run_command("s.scene -o out --fps 24") == CommandResult { stdout: summary }
    expect read_file("out/report.txt") == summary
    expect read_file("out/frame-006.svg") is not none and read_file("out/frame-007.svg") is none
    expect (read_file("out/play.svg") else "").count(`dur="0.25s"`) == 6
  })
}

// Returns a scene in which a ball crosses a stage of this width, and then the keys.
fn ball(width: Size, keys: Str = "") -> Text {
  gap = ".".repeat(width - 1)
  "color A red ball\nfigure left\nA{gap}\nfigure right\n{gap}A\n{keys}"
}

fn ball_matched(from: Int, to: Int) -> Text {
  "\nMatched automatically\n  ball (A at {from},1) -> ball (A at {to},1)\n"
}

// Expects the frames, each with its rows separated by spaces, and then the report.
fn check_printed(text: Str, options: Str, frames: [Str], summary: Str) {
  write_file("s.scene", text)
  printed = List.filled_by(frames.size, at => "frame {at + 1}\n{unspaced(frames[at])}\n\n")
  expect run_command("s.scene {options}") == CommandResult { stdout: printed.join("") + summary }
}

test "--on keeps each in-between up for that many frames" with scenarios {
  with_tool(() => {
    title = "left into right\n"
    ones = ["A...", ".A..", "..A.", "...A"]
    check_printed(ball(4), "-n 4 --on 1", ones, title + ball_matched(1, 4))

    twos = ["A....", "A....", "..A..", "..A..", "....A"]
    check_printed(ball(5), "-n 5 --on 2", twos, title + ball_matched(1, 5))

    threes = ["A......", "A......", "A......", "...A...", "...A...", "...A...", "......A"]
    check_printed(ball(7), "-n 7 --on 3", threes, title + ball_matched(1, 7))
  })
}

test "on twos, in-betweens follow their eases" with scenarios {
  with_tool(() => {
    text = ball(17, "key 1 left ease-in\nkey 5 right ease-out\nkey 9 left\nkey 11 left\n")
    (left, near, right) = ("A................", "....A............", "................A")
    frames = [left, left, near, near, right, right, near, near, left, left, left]
    check_printed(text, "--on 2", frames, """
      left into right, frames 1 to 5
      {ball_matched(1, 17)}
      right into left, frames 5 to 9
      {ball_matched(17, 1)}
      left holds, frames 9 to 11

      """)
  })
}

test "on twos, an event is reported on the frame that shows it" with scenarios {
  with_tool(() => {
    colors = "color A green\ncolor B blue\ncolor F gray fly\n"
    figures = "figure frog\nA.F\nA..\nA..\nA..\nfigure prince\nB..\nB..\nB..\nB..\n"
    text = "{colors}{figures}pair frog 1,1 prince 1,1\nkey 1 frog\nkey 3 frog\nkey 7 prince\n"
    (frog, half, prince) = ("A.F A.. A.. A..", "B.. B.. A.. A..", "B.. B.. B.. B..")
    check_printed(text, "--on 2", [frog, frog, frog, frog, half, half, prince], """
      frog holds, frames 1 to 3

      frog into prince, frames 3 to 7

      Paired by hand
        A at 1,1 -> B at 1,1

      No partner, so it shrinks away
        fly (F at 3,1)

      What happens where
        1. frame 5, cell 3,1: fly (F at 3,1) vanishes

      """)
  })
}

test "a key between two Nth frames is shown on its own, and the count goes on" with scenarios {
  with_tool(() => {
    frames = ["A....", "A....", "A....", "...A.", "....A", "....A", "..A..", "..A..", "A...."]
    check_printed(ball(5, "key 1 left\nkey 5 right\nkey 9 left\n"), "--on 3", frames, """
      left into right, frames 1 to 5
      {ball_matched(1, 5)}
      right into left, frames 5 to 9
      {ball_matched(5, 1)}
      """)
  })
}

test "a repeated frame has its own file, panel and time" with scenarios {
  with_tool(() => {
    write_file("s.scene", ball(7, "key 1 left\nkey 4 left\nkey 10 right\n"))
    summary = "left holds, frames 1 to 4\n\nleft into right, frames 4 to 10\n{ball_matched(1, 7)}"
    expect run_command("s.scene -o out --fps 24 --on 3") == CommandResult { stdout: summary }
    expect read_file("out/report.txt") == summary and read_file("out/frame-011.svg") is none

    panels = (read_file("out/strip.svg") else "").split_text("translate(").map(part => "{part}")
    turns = (read_file("out/play.svg") else "").split_text("<animate").map(part => "{part}")
    expect panels.size == 11 and turns.size == 11
    for index, column in [0, 0, 0, 0, 0, 0, 3, 3, 3, 6] {
      (number, drawing) = (index + 1, "d=\"M{column} 0h1v1h-1z\"")
      expect (read_file("out/frame-{number.zero_pad(3)}.svg") else "").contains(drawing)
      expect panels[number].contains(drawing) and turns[number].contains(drawing)
      expect turns[number].contains(`dur="0.416666667s"`)
    }
  })
}

test "--on is a whole number from 1 to 12, or nothing is saved" with scenarios {
  with_tool(() => {
    refused = run_command("hop -o out --on {each("0", "13", "-1", "2.5", "2.0", "two")}")
    expect refused.exit_code == 2 and refused.stdout == "" and refused.stderr.contains("--on")
    expect read_file("out/frame-001.svg") is none and read_file("out/report.txt") is none
    expect run_command("hop --on 12").exit_code == 0
    expect run_command("--help").stdout.contains("--on N")
  })
}

// Returns a 4 by 4 box on a floor of 12 cells, with this letter around it and these rows above.
fn box_on_floor(left: Size, air: Str, above: Str) -> Text {
  "{above}{"{air.repeat(left)}AAAA{air.repeat(8 - left)} ".repeat(4)}CCCCCCCCCCCC"
}

// Expects the frames of a move from the first of them to the last, and these automatic matches.
fn check_move(colors: Str, frames: [Text], matches: Str) {
  (left, right) = (unspaced(frames[0]), unspaced(frames[frames.size - 1]))
  check_printed(
    "{colors}\nfigure left\n{left}\nfigure right\n{right}\n",
    "-n {frames.size}",
    frames.map(frame => frame[..]),
    "left into right\n\nMatched automatically\n{matches}\n",
  )
}

test "a floor stays where it is while a box slides along it" with scenarios {
  with_tool(() => {
    frames = List.filled_by(5, step => box_on_floor(2 * step, ".", ""))
    check_move("color A red box\ncolor C green floor", frames, """
        box (A at 1,1) -> box (A at 9,1)
        floor (C at 1,5) -> floor (C at 1,5)
      """)
  })
}

test "a frame keeps its outline while its picture is taken out" with scenarios {
  with_tool(() => {
    edge = "KKKKKKK................."
    rows = ["KYYYYYK.................", "K.....K...YYYYY.........", "K.....K............YYYYY"]
    frames = rows.map(row => "{edge} {"{row} ".repeat(5)}{edge}")
    check_move("color K black frame\ncolor Y gold picture", frames, """
        frame (K at 1,1) -> frame (K at 1,1)
        picture (Y at 2,2) -> picture (Y at 20,2)
      """)
  })
}

test "a box that gains a gap keeps its gold in every saved frame" with scenarios {
  with_tool(() => {
    (edge, rows) = ("KKKKKKKKKKKK\n", "KYYYYYYYYYYK\n".repeat(4))
    shut = "{edge}{rows}KYYYYYYYYYYK\nKYYYYYYYYYYK\n{rows}{edge}"
    open = "{edge}{rows}KYYYYYYYYYYK\nKYYYYYYYYYY.\n{rows}{edge}"
    colors = "color K black outline\ncolor Y gold fill"
    write_file("s.scene", "{colors}\nfigure shut\n{shut}figure open\n{open}")
    summary = """
      shut into open

      Matched automatically
        outline (K at 1,1) -> outline (K at 1,1)
        fill (Y at 2,2) -> fill (Y at 2,2)

      """
    expect run_command("s.scene -o out --format txt") == CommandResult { stdout: summary }
    for number in 1..=12 {
      saved = read_file("out/frame-{number.zero_pad(3)}.txt")
      expect saved == shut or saved == open
    }
  })
}

test "a box slides along a floor under a painted sky too" with scenarios {
  with_tool(() => {
    frames = List.filled_by(5, step => box_on_floor(2 * step, "B", "BBBBBBBBBBBB ".repeat(2)))
    check_move("color A red box\ncolor B skyblue sky\ncolor C green floor", frames, """
        sky (B at 1,1) -> sky (B at 1,1)
        box (A at 1,3) -> box (A at 9,3)
        floor (C at 1,7) -> floor (C at 1,7)
      """)
  })
}
