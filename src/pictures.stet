// Draws a grid of letters as SVG or PPM. Edges are never smoothed, since that would add colors.
import colors { Color }
import markup
import ./grid { Grid, blank }
import ./scenes { Palette }

// The pixels along one side of a cell.
pub type Scale = Int where 1 <= it <= 255

// The frames that are played in a second.
pub type Fps = Int where 1 <= it <= 60

// The color of blank cells, in a picture that can't leave them transparent.
pub fn paper(palette: Palette) -> Color { palette.get(blank)?.color else colors.rgb(255, 255, 255) }

pub fn hex(color: Color) -> Text { "#{Int(color.rgba >> 8).hex(6)}" }

pub fn svg(palette: Palette, letters: Grid<u8>, scale: Scale) -> Text {
  width = letters.width
  height = letters.height()
  picture: Html = """
    <svg xmlns="http://www.w3.org/2000/svg" width="{width * scale}" height="{height * scale}" viewBox="0 0 {width} {height}">
    {svg_cells(palette, letters)}</svg>

    """
  picture.xml()
}

// Passes `add` an SVG that shows the frames one at a time, over and over. It has no script: each
// frame is only visible for its share of a loop that they all repeat.
pub fn write_player<E>(
  palette: Palette,
  frames: [Grid<u8>],
  scale: Scale,
  fps: Fps,
  add: fn([u8]) fails E,
) {
  width = frames[0].width
  height = frames[0].height()
  seconds = ratio(frames.size, fps)
  add("""
    <svg xmlns="http://www.w3.org/2000/svg" width="{width * scale}" height="{height * scale}" viewBox="0 0 {width} {height}">

    """)
  for index, letters in frames {
    // This only counts in a viewer that can't animate.
    at_rest = if index == 0 { "visible" } else { "hidden" }
    turn = "0;{ratio(index, frames.size)};{ratio(index + 1, frames.size)}"
    add("""
      <g visibility="{at_rest}">
      <animate attributeName="visibility" values="hidden;visible;hidden" keyTimes="{turn}" calcMode="discrete" dur="{seconds}s" repeatCount="indefinite"/>

      """)
    for path in svg_cells(palette, letters) { add(path.xml()) }
    add("</g>\n")
  }

  add("</svg>\n")
}

// Nine places are enough for the longest shot's times to be right to a tenth of a millisecond.
fn ratio(part: Int, whole: Int) -> Text {
  (F64(part) / F64(whole)).to_fixed(9).without_trailing_zeros()
}

// Returns a path for each letter, in units of one cell.
pub fn svg_cells(palette: Palette, letters: Grid<u8>) -> List<Html> {
  var outlines = Map<u8, Text>()
  for y, row in letters.rows {
    var x = 0
    for run in row.chunks_by(letter => letter) {
      outlines.get_or_insert(run[0], "").add("M{x} {y}h{run.size}v1h-{run.size}z")
      x += run.size
    }
  }

  var paths = List<Html>()
  for letter, outline in outlines {
    if letter == blank and not palette.has(blank) { continue }
    fill = hex(scenes.ink(palette, letter).color)
    paths.push("<path fill=\"{fill}\" shape-rendering=\"crispEdges\" d=\"{outline}\"/>\n")
  }

  paths
}

// Passes a binary PPM file to `add`, a row of pixels at a time.
pub fn write_ppm<E>(palette: Palette, letters: Grid<u8>, scale: Scale, add: fn([u8]) fails E) {
  add("P6\n{letters.width * scale} {letters.height() * scale}\n255\n")
  for row in letters.rows {
    var pixels = List<u8>()
    for letter in row {
      color = if letter == blank { paper(palette) } else { scenes.ink(palette, letter).color }
      for _ in 0..scale { pixels.extend([color.red(), color.green(), color.blue()]) }
    }

    for _ in 0..scale { add(pixels) }
  }
}
