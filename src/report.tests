import ./sketches { SceneSketch, scene_of }

test "the report has a section for each fate" {
  typed = scene_of("R.GGGGGGG.B", "B.GGGGGG.BBB", "pair 11,1 1,1 toe to foot")
  expect text(film.make(typed, 5)) == """
    a into b

    Paired by hand
      B at 11,1 -> B at 1,1: toe to foot

    Matched automatically
      G at 3,1 -> G at 3,1

    No partner, so it shrinks away
      R at 1,1

    No partner, so it grows in
      B at 10,1

    What happens where
      1. frame 3, cell 1,1: R at 1,1 vanishes
      2. frame 3, cell 11,1: B at 10,1 appears

    """
}

test "each region is named as paired or as having no partner, never both" (sketch: SceneSketch) {
  shot = film.make(sketch.scene(), 2)
  roles = shot.roles
  side = each(Side.all)
  heading = if side is :from { "No partner, so it shrinks" } else { "No partner, so it grows" }
  report = text(shot)
  lone_section = report.split_text("\n\n").first_where(part => part.starts_with(heading)) else ""
  for index, region in roles.regions.on(side).all {
    name = "{Char(region.letter)} at {region.cells[0].x + 1},{region.cells[0].y + 1}"
    has_partner = roles.links.any(link => link.on(side) == index)
    expect lone_section.lines().has("  {name}") == not has_partner
    expect report.contains(if side is :from { "  {name} -> " } else { " -> {name}\n" })
      == has_partner
  }
}
