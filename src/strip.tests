import ./scene
import ./sketches { scene_of }

// Returns the part of the strip that draws each frame.
fn panels_of(shot: Film) -> List<Text> {
  svg(shot).split_text("translate(").map(part => "{part}")[1..]
}

test "a split is ringed and captioned on its own frame, and nowhere else" {
  panels = panels_of(film.make(scene_of("....GGGG....", "GG........GG"), 5))
  expect panels.map(part => part.contains("<circle")) == [false, false, true, false, false]

  // Cells are 20 pixels wide here, and the split is between the sixth and the seventh.
  expect panels[2].contains(`<circle cx="120" cy="10" r="12"`)
  expect panels[2].contains(">G at 5,1 splits</text>")
}

test "a long film wraps, and every frame is on it" {
  shot = film.make(scene_of("G...", "...G"), 8)
  panels = panels_of(shot)
  expect panels.size == 8
  expect panels[0].starts_with("20 64)") and panels[6].starts_with("20 166)")
  for index, frame in shot.frames {
    expect panels[index].contains(pictures.svg_cells(shot.typed, frame.letters)[0].xml())
  }
}

test "names can't add markup" {
  typed = scene.parse("color G green <b>\nfigure </svg>&\nG\nfigure b\n.")
  picture = svg(film.make(typed, 2))
  expect picture.contains("&lt;/svg&gt;&amp; into b") and picture.contains("&lt;b&gt; (G at 1,1)")
}
