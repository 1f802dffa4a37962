// Saves the frames, and the files that go with them, in the folder that the user named.
import io
import ./grid
import ./pictures { Fps, Scale }
import ./report
import ./shots { Shot }
import ./strip

pub type Format = svg | ppm | txt

pub data Style { format: Format, scale: Scale, fps: Fps }

const report_name = "report.txt"
const strip_name = "strip.svg"
const player_name = "play.svg"

fn frame_name(number: Int, format: Format) -> Text { "frame-{number.zero_pad(3)}.{format.name}" }

// Returns the number of the frame that would be saved under this name.
fn frame_number(name: Str, format: Format) -> Int? {
  number = try (try name.strip_prefix("frame-")).cut('.').0.to_int()
  if number >= 1 and name == frame_name(number, format) { number } else { none }
}

// Whether saving in the folder might replace or remove this file.
pub fn would_lose(folder: Path, format: Format, file: Path) -> Bool {
  if not io.exists(folder) { return false }
  io.list_names(folder).any(name => {
    is_ours =
      [report_name, strip_name, player_name].has(name) or frame_number(name, format) is not none
    is_ours and io.is_same_file("{folder}/{name}", file)
  })
}

pub fn save(folder: Path, style: Style, shot: Shot) {
  claim if succeeds {
    any io.save(_, bytes, _) returned _ { report.names_all_loners(bytes, shot) }
  }

  io.make_folders(folder)
  for index, letters in shot.frames {
    io.save_with("{folder}/{frame_name(index + 1, style.format)}", durable: false, add => {
      match style.format {
        :svg => add(pictures.svg(shot.typed.palette, letters, style.scale))
        :ppm => pictures.write_ppm(shot.typed.palette, letters, style.scale, add)
        :txt => add(grid.to_text(letters))
      }
    })
  }

  // Frames left by a longer run would play after the last figure.
  for name in io.list_names(folder) {
    if frame_number(name, style.format) is some(number) and number > shot.frames.size {
      io.remove("{folder}/{name}", durable: false)
    }
  }

  io.save_with("{folder}/{player_name}", durable: false, add => {
    pictures.write_player(shot.typed.palette, shot.frames, style.scale, style.fps, add)
  })

  io.save("{folder}/{strip_name}", strip.svg(shot), durable: false)
  io.save("{folder}/{report_name}", report.text(shot), durable: false)
}

expect frame_number("frame-012.svg", :svg) == 12

expect frame_number(
  each("frame-12.svg", "frame-012.ppm", "frame-012.svg.bak", "frame-000.svg"),
  :svg,
) is none
