// Saves the frames, and the files that go with them, in the folder that the user named.
import io
import sha256 { Sha256 }
import ./grid { Grid }
import ./pictures { Fps, Scale }
import ./record { Record }
import ./report
import ./scenes { Palette }
import ./shots { Shot }
import ./strip

pub type Format = svg | ppm | txt

pub data Style { format: Format, scale: Scale, fps: Fps }

const report_name = "report.txt"
const strip_name = "strip.svg"
const player_name = "play.svg"

// It's hidden, so that it isn't copied to another folder along with the frames.
fn record_name(format: Format) -> Text { ".melt-{format.name}.sha256" }

fn frame_name(number: Int, format: Format) -> Text { "frame-{number.zero_pad(3)}.{format.name}" }

// Returns the number of the frame that would be saved under this name.
fn frame_number(name: Str, format: Format) -> Int? {
  number = try (try name.strip_prefix("frame-")).cut('.').0.to_int()
  if number >= 1 and name == frame_name(number, format) { number } else { none }
}

// Whether saving in the folder might replace or remove this file.
pub fn would_lose(folder: Path, format: Format, file: Path) -> Bool {
  if not io.exists(folder) { return false }
  io.list_names(folder).any(name => {
    is_ours = [report_name, strip_name, player_name].has(name)
      or name == record_name(format)
      or frame_number(name, format) is not none
    is_ours and io.is_same_file("{folder}/{name}", file)
  })
}

// Returns the names of the frames that stay past the shot's end, from the lowest number up.
pub fn save(folder: Path, style: Style, shot: Shot) -> List<Text> {
  claim if succeeds {
    any io.save(_, bytes, _) returned _ { report.names_all_loners(bytes, shot) }
  }

  io.make_folders(folder)
  var saved = Record()
  for index, letters in shot.frames {
    name = frame_name(index + 1, style.format)
    saved.add(name, save_frame("{folder}/{name}", style, shot.scene.palette, letters))
  }

  record_path: Path = "{folder}/{record_name(style.format)}"
  kept = remove_leftovers(folder, style.format, shot.frames.size, record.read(record_path))
  io.save(record_path, saved.text(), durable: false)

  io.save_with("{folder}/{player_name}", durable: false, add => {
    pictures.write_player(shot.scene.palette, shot.frames, style.scale, style.fps, add)
  })

  io.save("{folder}/{strip_name}", strip.svg(shot), durable: false)
  io.save("{folder}/{report_name}", report.text(shot), durable: false)
  kept
}

// Returns the hash of what was saved.
fn save_frame(path: Path, style: Style, palette: Palette, letters: Grid<u8>) -> Sha256 {
  var contents = Sha256()
  io.save_with(path, durable: false, add => {
    write_frame(style, palette, letters, bytes => {
      contents.add(bytes)
      add(bytes)
    })
  })

  contents
}

fn write_frame<E>(style: Style, palette: Palette, letters: Grid<u8>, add: fn([u8]) fails E) {
  match style.format {
    :svg => add(pictures.svg(palette, letters, style.scale))
    :ppm => pictures.write_ppm(palette, letters, style.scale, add)
    :txt => add(grid.to_text(letters))
  }
}

// Frames left by a longer run would play after the last figure. Returns the names of the others
// that are past the end, which stay.
fn remove_leftovers(folder: Path, format: Format, last: Size, earlier: Record) -> List<Text> {
  numbers = io.list_names(folder).filter_map(name => frame_number(name, format))
  var kept = List<Text>()
  for number in numbers.filter(number => number > last).sorted() {
    name = frame_name(number, format)
    path: Path = "{folder}/{name}"
    if earlier.vouches_for(path, name) { io.remove(path, durable: false) } else { kept.push(name) }
  }

  kept
}

expect frame_number("frame-012.svg", :svg) == 12

expect frame_number(
  each("frame-12.svg", "frame-012.ppm", "frame-012.svg.bak", "frame-000.svg"),
  :svg,
) is none
