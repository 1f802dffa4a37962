// Draws all the frames side by side, with a numbered ring wherever something happens to a piece.
// Lengths here are in pixels.
import markup
import ./events { Kind }
import ./grid { Point }
import ./pictures
import ./report
import ./shots { Shot }

const frames_per_row = 6
const picture_size = 240  // A frame's longer side is about this long, unless it has more cells.
const gap = 20
const heading_height = 64
const line_height = 22
const letter_width = 7  // This is a generous guess, since the viewer chooses the font.

table mark_color(kind: Kind) -> Str {
  :splits   => "#ff8a3d"
  :joins    => "#4cc9f0"
  :vanishes => "#ff6b9d"
  :appears  => "#8be35c"
}

// An event of the shot. Its frame counts from 0, and its number is the one in the report.
data Mark { number: Int, frame: Size, kind: Kind, place: Point, caption: Text }

fn marks_of(shot: Shot) -> List<Mark> {
  var marks = List<Mark>()
  for span in shot.spans {
    :move(melt) = span.action else continue
    for event in melt.events {
      marks.push(Mark {
        number: marks.size + 1,
        frame: span.frame_number(event.frame) - 1,
        kind: event.kind,
        place: event.place,
        caption: report.caption(melt, event),
      })
    }
  }

  marks
}

// Returns each frame's number, and its figure's name if a key was typed for it.
fn labels_of(shot: Shot) -> List<Text> {
  var labels = List.filled_by(shot.frames.size, frame => "{frame + 1}")
  if shot.scene.keys is some(keys) {
    for key in keys { labels[key.frame - 1].add(" {shot.name(key)}") }
  }

  labels
}

// The sizes that all panels share. A panel has a frame's label, its picture and its captions.
data Layout { cell: Int, picture_width: Int, picture_height: Int, panel_width: Int }

fn layout_of(shot: Shot, labels: [Text], marks: [Mark]) -> Layout {
  room = shot.room
  cell = max(picture_size / max(room.width, room.height), 1)
  longest = marks.map(mark => mark.caption.char_count()).max() else 0
  longest_label = labels.map(label => label.char_count()).max() else 0
  text_width = max(line_height + longest * letter_width, longest_label * letter_width)
  Layout {
    cell,
    picture_width: room.width * cell,
    picture_height: room.height * cell,
    panel_width: max(max(room.width * cell, text_width), 2 * gap),
  }
}

pub fn svg(shot: Shot) -> Text {
  marks = marks_of(shot)
  labels = labels_of(shot)
  layout = layout_of(shot, labels, marks)
  var marks_in = List.filled(shot.frames.size, List<Mark>())
  for mark in marks { marks_in[mark.frame].push(mark) }

  var panels = List<Html>(), top = heading_height
  for first in 0..shot.frames.size by frames_per_row {
    var most_marks = 0
    for frame in first..min(first + frames_per_row, shot.frames.size) {
      left = gap + (frame - first) * (layout.panel_width + gap)
      inside = panel(shot, layout, frame, labels[frame], marks_in[frame])
      panels.push("<g transform=\"translate({left} {top})\">\n{inside}</g>\n")
      most_marks = max(most_marks, marks_in[frame].size)
    }

    top += layout.picture_height + (most_marks + 1) * line_height + gap
  }

  title = if shot.scene.keys is none {
    report.title(shot, shot.spans[0])
  } else {
    "A shot of {shot.frames.size} frames"
  }

  panels_width = min(shot.frames.size, frames_per_row) * (layout.panel_width + gap)
  width = gap + max(panels_width, 2 * letter_width * title.char_count() + gap)
  picture: Html = """
    <svg xmlns="http://www.w3.org/2000/svg" width="{width}" height="{top}" viewBox="0 0 {width} {top}" font-family="sans-serif" font-size="12" fill="#f2efe8">
    <rect width="{width}" height="{top}" fill="#23222b"/>
    <text x="{gap}" y="36" font-size="22">{title}</text>
    {panels}</svg>

    """
  picture.xml()
}

fn panel(shot: Shot, layout: Layout, frame: Size, label: Str, marks: [Mark]) -> Html {
  var notes = List<Html>()
  for line, mark in marks {
    color = mark_color(mark.kind)
    spot = (mark.place + 0.5) * F64(layout.cell)
    x = spot.x.round().to_int_clamped(0, layout.picture_width)
    y = spot.y.round().to_int_clamped(0, layout.picture_height)

    // Numbers take turns at their rings' corners, so that those of close events can all be read.
    (right, down) = [(14, -14), (14, 14), (-14, 14), (-14, -14)][line % 4]
    caption_y = layout.picture_height + 16 + line * line_height
    notes.push("""
      <circle cx="{x}" cy="{y}" r="12" fill="none" stroke="#23222b" stroke-width="5"/>
      <circle cx="{x}" cy="{y}" r="12" fill="none" stroke="{color}" stroke-width="2.5"/>
      {badge(x + right, y + down, mark.number, color)}{badge(9, caption_y, mark.number, color)}
      <text x="24" y="{caption_y + 4}">{mark.caption}</text>

      """)
  }

  paper = pictures.hex(pictures.paper(shot.scene.palette))
  """
    <text y="-6">{label}</text>
    <rect width="{layout.picture_width}" height="{layout.picture_height}" fill="{paper}"/>
    <g transform="scale({layout.cell})">
    {pictures.svg_cells(shot.scene.palette, shot.frames[frame])}</g>
    {notes}
    """
}

fn badge(x: Int, y: Int, number: Int, color: Str) -> Html {
  """
    <circle cx="{x}" cy="{y}" r="9" fill="{color}" stroke="#23222b"/>
    <text x="{x}" y="{y + 4}" text-anchor="middle" font-size="11" font-weight="bold" fill="#23222b">{number}</text>
    """
}
