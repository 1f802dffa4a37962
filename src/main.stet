// The command: it reads a scene, and prints its figures and what becomes of their regions.
import cli
import io
import system
import ./cast
import ./grid
import ./report
import ./scene

// Melts one typed figure into another.
data Options {
  scene: cli.File,  // the file with the colors and the two figures
}

Options is cli.Cli { scene as "SCENE" }

// The ways that a run can fail. Each one holds the message for the user.
type Failure = bad_scene(Text) | read_failed(Text) | write_failed(Text)

fn read_scene(file: cli.File) -> scene.Scene {
  text = io.read_text(file.path()) catch e { fail Failure.read_failed("{e}") }
  scene.parse(text) catch mistake {
    place = if mistake.line is some(line) { "{file}:{line}" } else { "{file}" }
    fail Failure.bad_scene("{place}: {mistake.message}")
  }
}

fn run(options: Options) {
  typed = read_scene(options.scene)
  io.with_stdout(add => {
    add(grid.to_text(typed.figures.from.letters))
    add("\n")
    add(grid.to_text(typed.figures.to.letters))
    add("\n")
    add(report.text(typed, cast.of(typed)))
  }) catch e {
    fail Failure.write_failed("the output is incomplete: {e}")
  }
}

// Prints the message on standard error, with any control characters escaped, and returns the code.
fn report_error(exit_code: u8, message: Str) -> u8 {
  io.report(exit_code, "melt: {system.unquoted_line(message)}")
}

fn main() -> u8 {
  options = cli.read<Options>("melt") catch e { return cli.report(e) }
  run(options) catch failure {
    return match failure {
      :bad_scene(message) => report_error(1, message)
      :read_failed(message) => report_error(2, message)
      :write_failed(message) => report_error(3, message)
    }
  }

  0
}
