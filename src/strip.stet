// Draws all the frames side by side, with a numbered ring wherever something happens to a piece.
// Lengths here are in pixels.
import markup
import ./events { Kind }
import ./film { Film }
import ./pictures
import ./report
import ./stage

const frames_per_row = 6
const picture_size = 240  // A frame's longer side is about this long, unless it has more cells.
const gap = 20
const heading_height = 64
const line_height = 22
const letter_width = 7  // This is a generous guess, since the viewer chooses the font.

table mark_color(kind: Kind) -> Str {
  :splits   => "#ff8a3d"
  :joins    => "#4cc9f0"
  :vanishes => "#ff6b9d"
  :appears  => "#8be35c"
}

// The sizes that all panels share. A panel has a frame's number, its picture and its captions.
data Layout { cell: Int, picture_width: Int, picture_height: Int, panel_width: Int }

fn layout_of(shot: Film) -> Layout {
  area = stage.area(shot.typed)
  cell = max(picture_size / max(area.width(), area.height()), 1)
  longest = shot.events.map(event => report.caption(shot, event).char_count()).max() else 0
  Layout {
    cell,
    picture_width: area.width() * cell,
    picture_height: area.height() * cell,
    panel_width: max(max(area.width() * cell, line_height + longest * letter_width), 2 * gap),
  }
}

pub fn svg(shot: Film) -> Text {
  layout = layout_of(shot)
  var events_in = List.filled(shot.frames.size, List<Size>())
  for index, event in shot.events { events_in[event.frame].push(index) }

  var panels = List<Html>(), top = heading_height
  for first in 0..shot.frames.size by frames_per_row {
    var most_events = 0
    for frame in first..min(first + frames_per_row, shot.frames.size) {
      left = gap + (frame - first) * (layout.panel_width + gap)
      inside = panel(shot, layout, frame, events_in[frame])
      panels.push("<g transform=\"translate({left} {top})\">\n{inside}</g>\n")
      most_events = max(most_events, events_in[frame].size)
    }

    top += layout.picture_height + (most_events + 1) * line_height + gap
  }

  title = "{shot.typed.figures.from.name} into {shot.typed.figures.to.name}"
  panels_width = min(shot.frames.size, frames_per_row) * (layout.panel_width + gap)
  width = gap + max(panels_width, 2 * letter_width * title.char_count() + gap)
  picture: Html = """
    <svg xmlns="http://www.w3.org/2000/svg" width="{width}" height="{top}" viewBox="0 0 {width} {top}" font-family="sans-serif" font-size="12" fill="#f2efe8">
    <rect width="{width}" height="{top}" fill="#23222b"/>
    <text x="{gap}" y="36" font-size="22">{title}</text>
    {panels}</svg>

    """
  picture.xml()
}

fn panel(shot: Film, layout: Layout, frame: Size, event_indexes: [Size]) -> Html {
  var notes = List<Html>()
  for line, index in event_indexes {
    event = shot.events[index]
    color = mark_color(event.kind)
    spot = (event.place + 0.5) * F64(layout.cell)
    x = spot.x.round().to_int_clamped(0, layout.picture_width)
    y = spot.y.round().to_int_clamped(0, layout.picture_height)

    // Numbers take turns at their rings' corners, so that those of close events can all be read.
    (right, down) = [(14, -14), (14, 14), (-14, 14), (-14, -14)][line % 4]
    caption_y = layout.picture_height + 16 + line * line_height
    notes.push("""
      <circle cx="{x}" cy="{y}" r="12" fill="none" stroke="#23222b" stroke-width="5"/>
      <circle cx="{x}" cy="{y}" r="12" fill="none" stroke="{color}" stroke-width="2.5"/>
      {badge(x + right, y + down, index + 1, color)}{badge(9, caption_y, index + 1, color)}
      <text x="24" y="{caption_y + 4}">{report.caption(shot, event)}</text>

      """)
  }

  paper = pictures.hex(pictures.paper(shot.typed))
  """
    <text y="-6">{frame + 1}</text>
    <rect width="{layout.picture_width}" height="{layout.picture_height}" fill="{paper}"/>
    <g transform="scale({layout.cell})">
    {pictures.svg_cells(shot.typed, shot.frames[frame].letters)}</g>
    {notes}
    """
}

fn badge(x: Int, y: Int, number: Int, color: Str) -> Html {
  """
    <circle cx="{x}" cy="{y}" r="9" fill="{color}" stroke="#23222b"/>
    <text x="{x}" y="{y + 4}" text-anchor="middle" font-size="11" font-weight="bold" fill="#23222b">{number}</text>
    """
}
