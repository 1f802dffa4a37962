// These tests save by the real main, on a simulated machine.
import file_details
import server/scenarios {
  CommandResult, main_host, read_file, read_file_bytes, run_command, write_file,
}
import ./helpers { FewFrames, most_frames }
import ./main { ball, ball_matched, hop, hop_report, with_tool }

test "saves the frames in each format, the strip and the report" with scenarios {
  with_tool(() => {
    expect run_command("hop -n 3 -o a/b") == CommandResult { stdout: hop_report }
    expect (read_file("a/b/strip.svg") else "").contains("before into after")
    expect read_file("a/b/report.txt") == hop_report
    expect (read_file("a/b/frame-002.svg") else "").contains(`d="M2 0h2v1h-2z"`)

    expect run_command("hop -n 3 -o a/b --scale 255").exit_code == 0
    expect (read_file("a/b/frame-002.svg") else "").contains(`width="1530" height="255"`)

    expect run_command("hop -n 3 -o a/b --format txt").exit_code == 0
    expect read_file("a/b/frame-003.txt") == "....GG\n"

    expect run_command("hop -n 3 -o a/b --format ppm --scale 1").exit_code == 0
    expect read_file_bytes("a/b/frame-001.ppm")
      == concat(["P6\n6 1\n255\n", [0, 128, 0, 0, 128, 0], [255; 12]])
  })
}

test "every format comes with a player, at the scale and 12 frames a second" with scenarios {
  with_tool(() => {
    expect run_command("hop -n 3 -o out --scale 5 --format {each("svg", "ppm", "txt")}").exit_code
      == 0
    player = read_file("out/play.svg") else ""
    expect player.contains(`width="30" height="5"`) and player.count(`dur="0.25s"`) == 3
  })
}

test "a shot is saved, and plays at --fps" with scenarios {
  with_tool(() => {
    figures = "color A red ball\nfigure left\nA....\nfigure right\n....A\npair 1,1 5,1 hop\n"
    write_file("s.scene", "{figures}key 1 right ease-out\nkey 4 left\nkey 6 left\n")
    summary = """
      right into left, frames 1 to 4

      Paired by hand
        ball (A at 5,1) -> ball (A at 1,1): hop

      left holds, frames 4 to 6

      """
    expect run_command("s.scene -o out --fps 24") == CommandResult { stdout: summary }
    expect read_file("out/report.txt") == summary
    expect read_file("out/frame-006.svg") is not none and read_file("out/frame-007.svg") is none
    expect (read_file("out/play.svg") else "").count(`dur="0.25s"`) == 6
  })
}

test "the scene is never saved over" with scenarios {
  with_tool(() => {
    name = each(
      "report.txt",
      "strip.svg",
      "play.svg",
      "frame-001.txt",
      "frame-099.txt",
      ".melt-txt.sha256",
    )
    write_file(name, hop)
    expect run_command("{name} -o . --format txt") == CommandResult {
      exit_code: 2,
      stderr: "melt: saving in . would replace the scene itself\n",
    }

    expect read_file(name) == hop
  })
}

test "a scene in the output folder isn't replaced by the report" with scenarios {
  with_tool(() => {
    write_file("shot/report.txt", hop)
    expect run_command("shot/report.txt -o shot") == CommandResult {
      exit_code: 2,
      stderr: "melt: saving in shot would replace the scene itself\n",
    }

    expect read_file("shot/report.txt") == hop
  })
}

test "a shorter run removes the extra frames of its format, and nothing else" with scenarios {
  with_tool(() => {
    expect run_command("hop -n 4 -o out").exit_code == 0
    expect run_command("hop -n 4 -o out --format txt").exit_code == 0
    write_file("out/frame-004-inked.svg", "mine")
    expect run_command("hop -n 3 -o out").exit_code == 0
    expect read_file("out/frame-003.svg") is not none and read_file("out/frame-004.svg") is none
    expect read_file("out/frame-004.txt") is not none
    expect read_file("out/frame-004-inked.svg") == "mine"
  })
}

test "frames that were drawn by hand stay, and one line says so" with scenarios {
  with_tool(() => {
    format = each("svg", "ppm", "txt")
    drawings = ["1000", "101", "025", "026"].map(number => "out/frame-{number}.{format}")
    for path in drawings { write_file(path, "drawn by hand") }
    expect run_command("hop -n 24 -o out --format {format}") == CommandResult {
      stdout: hop_report,
      stderr: "melt: kept 4 frames past the shot's end, starting with frame-025.{format}\n",
    }

    expect drawings.all(path => read_file(path) == "drawn by hand")
  })
}

test "a shorter run removes its own leftovers, and keeps the drawing after them" with scenarios {
  with_tool(() => {
    drawing = "color B blue\nfigure still\nB\nfigure mine\nB\n"
    write_file("s.scene", ball(5))
    write_file("shot/frame-006.txt", drawing)
    for count in [5, 3] {
      expect run_command("s.scene -o shot --format txt -n {count}") == CommandResult {
        stdout: "left into right\n{ball_matched(1, 5)}",
        stderr: "melt: kept 1 frame past the shot's end, starting with frame-006.txt\n",
      }
    }

    expect read_file("shot/frame-006.txt") == drawing
    expect read_file("shot/frame-004.txt") is none and read_file("shot/frame-005.txt") is none
  })
}

test "a frame stays if it came from another folder, or can't be read" with scenarios {
  with_tool(() => {
    expect run_command("hop -n 4 -o a").exit_code == 0
    write_file("b/frame-004.svg", read_file("a/frame-004.svg") else panic("a frame wasn't saved"))
    file_details.chmod("a/frame-004.svg", 0)
    expect run_command("hop -n 3 -o {each("a", "b")}") == CommandResult {
      stdout: hop_report,
      stderr: "melt: kept 1 frame past the shot's end, starting with frame-004.svg\n",
    }
  })
}

// What can happen in a folder. A frame is retouched without changing its size. Those that melt
// removed are put back just as they were. To scribble is to ruin each file that isn't a frame.
type Chore =
  | save(Format, FewFrames)
  | draw(Format, FewFrames)
  | retouch(Format, FewFrames)
  | put_back
  | scribble

fn frame_path(format: Format, number: Int) -> Text {
  "out/frame-{number.zero_pad(3)}.{format.name}"
}

fn files_in_out() -> Map<Text, List<u8>> {
  var files = main_host().edit_disk(disk => disk.files)
  files.retain((path, _) => path.starts_with("out/"))
  files
}

// Saves a shot, and expects that just the untouched leftovers go, and nothing else changes.
fn check_save(format: Format, count: FewFrames, untouched: Set<Text>) {
  before = files_in_out()
  late = List.filled_by(most_frames - count, at => frame_path(format, count + 1 + at))
  kept = late.filter(path => before.has(path) and not untouched.has(path))
  warning = if kept.first() is some(first) {
    "melt: kept {kept.size.with_noun("frame")} past the shot's end, starting with {first[4..]}\n"
  } else {
    ""
  }

  expect run_command("hop -o out --scale 1 -n {count} --format {format.name}")
    == CommandResult { stdout: hop_report, stderr: warning }

  written = List.filled_by(count, at => frame_path(format, at + 1))
  for path, contents in before {
    if late.has(path) and untouched.has(path) {
      expect read_file_bytes(path) is none
    } else if path.contains("frame-") and not written.has(path) {
      expect read_file_bytes(path) == contents
    }
  }
}

test "saving removes just the frames that melt saved there and nobody has touched" (
  chores: [Chore; 12],
) with scenarios {
  with_tool(() => {
    var untouched = Set<Text>(), backups = Map<Text, List<u8>>()
    for chore in chores {
      match chore {
        :save(format, count) => {
          check_save(format, count, untouched)
          untouched.retain(path => not path.ends_with(format.name))
          for number in 1..=count {
            path = frame_path(format, number)
            untouched.add(path)
            backups[path] = read_file_bytes(path) else panic("a frame wasn't saved")
          }
        }
        :draw(format, number) => {
          write_file(frame_path(format, number), "drawn by hand")
          _ = untouched.swap_remove(frame_path(format, number))
        }
        :retouch(format, number) => {
          var contents = read_file_bytes(frame_path(format, number)) else continue
          contents[contents.size - 1] = '!'
          write_file(frame_path(format, number), contents)
          _ = untouched.swap_remove(frame_path(format, number))
        }
        :put_back => for path, backup in backups {
          if read_file_bytes(path) is none { write_file(path, backup) }
        }
        :scribble => {
          for path, _ in files_in_out() {
            if not path.contains("frame-") { write_file(path, [0xff, 0, '\n']) }
          }

          untouched.clear()
        }
      }
    }

    for format in Format.all { check_save(format, 2, untouched) }
  })
}
