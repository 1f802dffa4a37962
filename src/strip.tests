import ./helpers { move_in, move_of, shot_of }
import ./parser
import ./sketches { keyed_blocks, move_of_blocks }

// Returns the part of the strip that draws each frame.
fn panels_of(shot: Shot) -> List<Text> {
  svg(shot).split_text("translate(").map(part => "{part}")[1..]
}

test "a split is ringed and captioned on its own frame, and nowhere else" {
  panels = panels_of(shot_of(move_of("....GGGG....", "GG........GG"), 5))
  expect panels.map(part => part.contains("<circle")) == [false, false, true, false, false]

  // Cells are 20 pixels wide here, and the split is between the sixth and the seventh.
  expect panels[2].contains(`<circle cx="120" cy="10" r="12"`)
  expect panels[2].contains(">G at 5,1 splits</text>")
}

// Returns the number that follows the first `before`, up to the next quote or bracket.
fn number_after(part: Str, before: Str) -> F64 {
  (_, some(rest)) = part.cut_text(before) else panic("there's no {before}")
  rest.cut('"').0.cut(')').0.to_float() else panic("there's no number after {before}")
}

test "each panel has the rings and captions of its own events, over their places" {
  seed = each(0..200)
  shot = shot_of(move_of_blocks(seed), 2 + seed % 11)
  :move(melt) = shot.spans[0].action else panic("there's no move")
  for frame, part in panels_of(shot) {
    expect part.contains("<text y=\"-6\">{frame + 1}</text>")
    for path in pictures.svg_cells(shot.scene.palette, melt.frames[frame].letters) {
      expect part.contains(path.xml())
    }

    rings = part.lines().filter(line => line.contains(`stroke-width="2.5"`))
    captions =
      part.lines().filter(line => line.starts_with(`<text x="24"`) and line.contains(" at "))
    own = melt.events.filter(event => event.frame == frame)
    expect rings.size == own.size and captions.size == own.size

    pixels = number_after(part, "scale(")
    for index, event in own {
      // A cell's place is its middle, which is half a cell from its corner in the picture.
      expect (number_after(rings[index], `cx="`) - (event.place.x + 0.5) * pixels).abs() <= 0.5
      expect (number_after(rings[index], `cy="`) - (event.place.y + 0.5) * pixels).abs() <= 0.5

      region = melt.roles.regions.on(event.kind.side).all[event.region]
      name = "{Char(region.letter)} at {region.cells[0].x + 1},{region.cells[0].y + 1}"
      expect captions[index].ends_with(">{name} {event.kind.name}</text>")

      // The report lists it under the number that's on its ring.
      number = melt.events.count(other => other.frame < frame) + index + 1
      cell = "{(event.place.x + 1.0).round()},{(event.place.y + 1.0).round()}"
      expect part.count(`fill="#23222b">` + "{number}</text>") == 2
      expect report.text(shot)
        .contains("  {number}. frame {frame + 1}, cell {cell}: {name} {event.kind.name}\n")
    }
  }
}

test "a long film wraps, and every frame is on it" {
  shot = shot_of(move_of("G...", "...G"), 8)
  panels = panels_of(shot)
  expect panels.size == 8
  expect panels[0].starts_with("20 64)") and panels[6].starts_with("20 166)")
  for index, frame in shot.frames {
    expect panels[index].contains(pictures.svg_cells(shot.scene.palette, frame)[0].xml())
  }
}

test "names can't add markup" {
  move = move_in("color G green <b>\nfigure </svg>&\nG\nfigure b\n.")
  picture = svg(shot_of(move, 2))
  expect picture.contains("&lt;/svg&gt;&amp; into b") and picture.contains("&lt;b&gt; (G at 1,1)")
}

test "a shot's strip has every frame, each key's name, and the report's numbers" {
  scene = parser.parse(keyed_blocks(each(0..80)))
  keys = scene.keys else panic("there are no keys")
  shot = shots.make(scene, 12, each(1, 2))
  panels = panels_of(shot)
  expect panels.size == keys[keys.size - 1].frame

  summary = report.text(shot)
  events = summary.lines().filter(line => line.contains(", cell "))
  var number = 0
  for index, part in panels {
    key = keys.first_where(key => key.frame == index + 1)
    name = if key is some(found) { " f{found.figure}" } else { "" }
    expect part.contains("<text y=\"-6\">{index + 1}{name}</text>")
    for path in pictures.svg_cells(scene.palette, shot.frames[index]) {
      expect part.contains(path.xml())
    }

    own = events.filter(line => line.contains(". frame {index + 1}, "))
    expect part.count(`stroke-width="2.5"`) == own.size
    for line in own {
      number += 1
      expect line.starts_with("  {number}. ") and part.count(`fill="#23222b">` + "{number}<") == 2
      expect part.contains(">{line.cut(':').1?.trim() else "no caption"}</text>")
    }
  }

  expect number == events.size
}

test "a key's name can't add markup, or run into the next panel" {
  name = "<b>{"o".repeat(97)}"
  shot = shots.make(parser.parse("figure {name}\n.\nkey 1 {name}\nkey 2 {name}"), 12)
  expect svg(shot).contains(">1 &lt;b&gt;ooo")
  expect panels_of(shot)[1].starts_with("{2 * gap + 102 * letter_width} ")
}
