// The command: it reads a scene, and prints or saves the frames and the report.
import cli
import io
import system
import ./exposure
import ./folder
import ./grid
import ./parser
import ./pictures
import ./record
import ./report
import ./scenes
import ./shots
import ./timing

// Melts one typed figure into another, or times a whole shot from key poses.
data Options {
  scene: cli.File,  // the file with the colors, the figures, and any pairs and keys
  out: cli.File?,   // the folder to save in. Without it, the frames are printed as letters
  // how many frames to make without keys, counting both figures: 12 if it's left out
  frames: timing.FrameCount?,
  on: exposure.Interval = 1,     // draw in-betweens on every Nth frame, so 2 shoots on twos
  format: folder.Format = :svg,  // how to save the frames
  scale: pictures.Scale = 12,    // pixels along one side of a cell
  fps: pictures.Fps = 12,        // frames a second in play.svg
}

Options is cli.Cli {
  scene as "SCENE",
  out as "-o --out FOLDER",
  frames as "-n --frames N",
  on as "--on N",
  format as "--format",
  scale as "--scale N",
  fps as "--fps N"
}

const default_frames: timing.FrameCount = 12

// The ways that a run can fail. Each one holds the message for the user.
type Failure = bad_scene(Text) | bad_option(Text) | read_failed(Text) | write_failed(Text)

// A file is only removed just after the record has vouched for it.
claim before io.remove(removed, _) { last record.Record.vouches_for(path: removed) returned true }
claim never uses files except [files.read, io.make_folders, io.save, io.save_with, io.remove]

fn read_scene(file: cli.File) -> scenes.Scene {
  text = io.read_text(file.path()) catch e { fail Failure.read_failed("{e}") }
  parser.parse(text) catch mistake {
    place = if mistake.line is some(line) { "{file}:{line}" } else { "{file}" }
    fail Failure.bad_scene("{place}: {mistake.message}")
  }
}

fn run(options: Options) {
  // What's printed or saved is the shot of the scene that was read, with the length and the
  // exposure that were asked for.
  claim before shots.make(given, count, on) {
    count == (options.frames else default_frames)
      and on == options.on
      and any read_scene returned parsed { identical(parsed, given) }
  }

  claim before folder.save(_, _, saved) {
    any shots.make returned made { identical(made, saved) }
  }

  claim if succeeds and options.out is not none { folder.save returned _ }
  claim if succeeds {
    any shots.make returned made {
      io.printed() is some(out) and report.names_all_loners(out, made)
    }
  }

  scene = read_scene(options.scene)
  if scene.keys is not none and options.frames is not none {
    fail Failure.bad_option("-n can't be used with keys, since the last key ends the shot")
  }

  shot = shots.make(scene, options.frames else default_frames, options.on)
  summary = report.text(shot)
  {
    if options.out is some(out) {
      if folder.would_lose(out.path(), options.format, options.scene.path()) {
        fail Failure.bad_option("saving in {out} would replace the scene itself")
      }

      style = folder.Style { format: options.format, scale: options.scale, fps: options.fps }
      kept = folder.save(out.path(), style, shot)
      if kept.first() is some(first) {
        frames = kept.size.with_noun("frame")
        io.print_error("melt: kept {frames} past the shot's end, starting with {first}")
      }

      io.with_stdout(add => add(summary))
    } else {
      io.with_stdout(add => {
        for index, frame in shot.frames { add("frame {index + 1}\n{grid.to_text(frame)}\n") }

        add(summary)
      })
    }
  } catch io.Error(e) {
    fail Failure.write_failed("the output is incomplete: {e}")
  }
}

// Prints the message on standard error, with any control characters escaped, and returns the code.
fn report_error(exit_code: u8, message: Str) -> u8 {
  io.report(exit_code, "melt: {system.unquoted_line(message)}")
}

fn main() -> u8 {
  options = cli.read<Options>("melt") catch e { return cli.report(e) }
  run(options) catch failure {
    return match failure {
      :bad_scene(message) => report_error(1, message)
      :bad_option(message) | :read_failed(message) => report_error(2, message)
      :write_failed(message) => report_error(3, message)
    }
  }

  0
}
