// These tests run the real main on a simulated machine.
import server/scenarios { CommandResult, run_command }

const hop = """
  color G green body
  figure before
  GG....
  figure after
  ....GG
  """

const hop_report = """
  before into after

  Matched automatically
    body (G at 1,1) -> body (G at 5,1)

  """

fn with_tool(steps: fn()) {
  scenarios.run(main, autostart: false, files: [("hop", hop), ("bad", "color G")], steps)
}

test "prints the frames and the report" with scenarios {
  with_tool(() => {
    expect run_command("hop -n 3") == CommandResult {
      stdout: "frame 1\nGG....\n\nframe 2\n..GG..\n\nframe 3\n....GG\n\n{hop_report}",
    }
  })
}

test "a scene that's wrong or missing has its own exit code" with scenarios {
  with_tool(() => {
    expect run_command("bad") == CommandResult {
      exit_code: 1,
      stderr: "melt: bad:1: expected a letter and a color, as in: color G #3a9d4f\n",
    }

    expect run_command("x")
      == CommandResult { exit_code: 2, stderr: "melt: \"x\": no such file or folder\n" }
  })
}
