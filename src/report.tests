import ./helpers { move_of, shot_of }
import ./regions { Region }
import ./sketches { MoveSketch, move_of_blocks }

test "the report has a section for each fate" {
  move = move_of("R.GGGGGGG.B", "B.GGGGGG.BBB", "pair 11,1 1,1 toe to foot")
  expect text(shot_of(move, 5)) == """
    a into b

    Paired by hand
      B at 11,1 -> B at 1,1: toe to foot

    Matched automatically
      G at 3,1 -> G at 3,1

    No partner, so it shrinks away
      R at 1,1

    No partner, so it grows in
      B at 10,1

    What happens where
      1. frame 3, cell 1,1: R at 1,1 vanishes
      2. frame 3, cell 11,1: B at 10,1 appears

    """
}

test "an event's cell is one of its piece's, though the middle is on a corner" {
  expect text(shot_of(move_of(".G G.", ".."), 2)).contains("frame 2, cell 2,1: G at 2,1 vanishes")
}

test "a piece that's hidden at both ends is marked on its cells, and not between them" {
  pairs = "pair 1,1 1,1\npair 3,1 1,1\npair 1,1 3,1\npair 3,1 3,1\npair 5,1 1,1"
  report = text(shot_of(move_of("G.G.R G.G.. .G...", "B.O.. . .", pairs), 2))
  expect report.contains("frame 2, cell 3,2: G at 1,1 splits")
}

test "each event's cell shows its region, just before the change or just after" {
  seed = each(0..300)
  shot = shot_of(move_of_blocks(seed), 2 + seed % 11)
  :move(melt) = shot.spans[0].action else panic("there's no move")
  lines = text(shot).lines().filter(line => line.contains(", cell ")).map(line => "{line}")
  for index, event in melt.events {
    (_, some(rest)) = lines[index].cut_text("cell ") else panic("there's no cell")
    [some(column), some(row)] =
      rest.cut(':').0.split(',').map(part => part.to_int()) else panic("a cell isn't two numbers")

    expect melt.frames[event.frame - 1..event.frame + 1].any(frame => {
      frame.owners.rows[row - 1][column - 1] is some(track)
        and melt.puppet.tracks[track].piece(event.kind.side)?.region == event.region
    })
  }
}

test "a pair is listed as made by hand just when a landmark is in both regions" (
  sketch: MoveSketch,
) {
  shot = shot_of(sketch.move(), 2)
  :move(melt) = shot.spans[0].action else panic("there's no move")
  parts = text(shot).split_text("\n\n").map(part => "{part}")
  by_hand = parts.first_where(part => part.starts_with("Paired by hand")) else ""
  for from in melt.roles.regions.from.all {
    for to in melt.roles.regions.to.all {
      is_paired = melt.move.landmarks.any(
        landmark => from.cells.has(landmark.cells.from) and to.cells.has(landmark.cells.to)
      )
      expect by_hand.lines().has("  {name(from)} -> {name(to)}") == is_paired
    }
  }
}

fn name(region: Region) -> Text {
  "{Char(region.letter)} at {region.cells[0].x + 1},{region.cells[0].y + 1}"
}

test "each region is named as paired or as having no partner, never both" (sketch: MoveSketch) {
  shot = shot_of(sketch.move(), 2)
  :move(melt) = shot.spans[0].action else panic("there's no move")
  roles = melt.roles
  side = each(Side.all)
  heading = if side is :from { "No partner, so it shrinks" } else { "No partner, so it grows" }
  report = text(shot)
  lone_section = report.split_text("\n\n").first_where(part => part.starts_with(heading)) else ""
  for index, region in roles.regions.on(side).all {
    has_partner = roles.links.any(link => link.on(side) == index)
    expect lone_section.lines().has("  {name(region)}") == not has_partner
    expect report.contains(
      if side is :from { "  {name(region)} -> " } else { " -> {name(region)}\n" }
    ) == has_partner
  }
}
