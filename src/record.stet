// What a run saved in a folder, so that the next can tell its leftovers from the animator's work.
// It has a line for each frame, as sha256sum prints them.
import codec
import io
import sha256 { Sha256 }

pub type Record { lines: Set<Text> }

pub fn Record.new() -> Record { Record { lines: Set() } }

// A record that's missing or can't be read vouches for nothing.
pub fn read(path: Path) -> Record {
  text = io.read_text(path) catch _ { return Record() }
  Record { lines: Set.of(text.lines().map(line => "{line}\n")) }
}

pub fn Record.text(self) -> Text { @lines.keys().join("") }

pub fn Record.add(edit self, name: Str, contents: Sha256) { @lines.add(line_for(name, contents)) }

// Whether the file holds just what was saved under its name. If it can't be read, there's no
// telling.
pub fn Record.vouches_for(self, path: Path, name: Str) -> Bool {
  var contents = Sha256()
  {
    if io.stat_no_follow(path)?.kind != :file { return false }
    io.open(path).read_with(chunk => contents.add(chunk))
  } catch _ {
    return false
  }

  @lines.has(line_for(name, contents))
}

fn line_for(name: Str, contents: Sha256) -> Text { "{codec.hex(contents.digest())}  {name}\n" }
