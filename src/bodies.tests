import random
import server/scenarios { CommandResult, read_file, run_command, write_file }
import ./grid { Grid, blank }
import ./helpers { frog, melted, move_in, move_of, rig_of, way_back }
import ./main { check_move, with_tool }
import ./morph { blended_ends }
import ./sketches { Paint, move_with_outline, outline_frames, outlined }

fn filled_size(rows: [Str]) -> Int { with_insets(regions.find(grid.of_rows(rows)), 0).size }

test "a body takes in what's set into it, but not holes, islands or what slips out" {
  expect filled_size([".G.", "GRG", ".GB"]) == 5
  expect filled_size([".G.", "G.G", ".G."]) == 4
  expect filled_size([".G.", "GRG", ".GR"]) == 4
  expect filled_size(["GGGGG", "G...G", "G.R.G", "G...G", "GGGGG"]) == 16
}

test "no part of the frog or the prince is taken for an outline with a gap" {
  roles = cast.of(move_in(frog.utf8_lossy()))
  side = each(Side.all)
  found = roles.regions.on(side)
  expect close_gaps(nests_of(roles, side), nests_of(roles, side.other()))
    == List.filled_by(found.all.size, region => with_insets(found, region))
}

test "an eye moves across a face without leaving a hole" with scenarios {
  expect melted(3, "GGGGG GRGGG GGGGG", "GGGGG GGGRG GGGGG")[1] == "GGGGG GGRGG GGGGG"

  with_tool(() => {
    frames = ["GKGGG", "GGKGG", "GGGKG"].map(row => "GGGGG {row} GGGGG")
    check_move("color G green face\ncolor K black eye", frames, """
        face (G at 1,1) -> face (G at 1,1)
        eye (K at 2,2) -> eye (K at 4,2)
      """)
  })
}

test "a face with no partner shrinks without holes opening around its eyes" {
  face = "GGGGGGGGGGG GRRRGGGRRRG GRBRGGGRBRG GRRRGGGRRRG GGGGGGGGGGG GGOOOOOOOGG GGGGGGGGGGG"
  for frame in melted(12, face, ".") {
    expect frame.words().all(row => not row.trim_chars(".").contains("."))
  }
}

test "an outline with no partner doesn't swell as what's inside it leaves" {
  boxed = "BBBBBBBBBBBB {"BRRRRRGGGGGB ".repeat(10)}BBBBBBBBBBBB"
  apart = "{"RRRRR{".".repeat(50)}GGGGG ".repeat(10)}."
  sizes = melted(12, boxed, apart).map(frame => frame.count("B"))
  expect sizes.max() == sizes[0]
}

test "a region with no partner never shows more cells than were typed" {
  forward = move_with_outline(each(0..120))
  move = each(forward, way_back(forward))
  (roles, puppet) = (cast.of(move), rig_of(move))
  for frame in morph.frames(move, puppet, 12) {
    for index, track in puppet.tracks {
      :lone(side, piece) = track else continue
      shown = frame.owners.rows.sum(row => row.count(owner => owner == index))
      expect shown <= roles.regions.on(side).all[piece.region].cells.size
    }
  }
}

test "a one-cell gap in an outline leaves the box as it is, wherever it opens or closes" {
  shut = outlined(12, 12)
  var open = copy shut
  open.set(shut.cells().filter(cell => shut.at(cell) == 'K')[each(0..44)], blank)
  (from, to) = each((shut, open), (open, shut))
  for frame in outline_frames(from, to, 12) {
    expect shut.cells().all(cell => (frame.at(cell) == 'Y') == (shut.at(cell) == 'Y'))
    expect shut.cells().count(cell => frame.at(cell) != from.at(cell)) <= 4
  }
}

test "an outline's gaps never flood its fill or bare it, at any size, still or sliding" {
  set_time_limit(120s)
  var rng = random.new(u64(each(0..150)))
  thickness = 1 + rng.below(2)
  shut = outlined(10 + rng.below(9), 10 + rng.below(9), thickness)
  var open = copy shut
  for _ in 0..1 + rng.below(3) {
    // A gap runs through the outline, from one of the four sides.
    (x, y) = (2 + rng.below(shut.width - 4), 2 + rng.below(shut.height() - 4))
    side = rng.below(4)
    for depth in 0..thickness {
      (far_x, far_y) = (shut.width - 1 - depth, shut.height() - 1 - depth)
      (column, row) = [(depth, y), (far_x, y), (x, depth), (x, far_y)][side]
      open.set(Cell { x: column, y: row }, blank)
    }
  }

  (from, to) = each((shut, open), (open, shut))
  speed = rng.below(3)
  for step, frame in outline_frames(shifted(from, 0), shifted(to, 6 * speed), 7) {
    box = shifted(shut, step * speed)
    for letter in "YK".bytes {
      own = box.cells().filter(cell => box.at(cell) == letter)
      expect 4 * own.count(cell => frame.at(cell) == letter) >= 3 * own.size
    }
  }
}

// Puts a figure this far from the left of a wider one.
fn shifted(figure: Grid<u8>, left: Int) -> Grid<u8> {
  Grid.filled_by(32, figure.height(), cell => figure.get(cell.moved(-left, 0)) else blank)
}

test "outlines and fills that gain gaps still start and end at their figures" (
  edits: [(u8, Paint); 5],
) {
  rings = Grid.filled_by(9, 9, cell => "RGBR."[max((cell.x - 4).abs(), (cell.y - 4).abs())])
  var torn = copy rings
  for (at, paint) in edits { torn.set(rings.cells()[Int(at) % 81], paint.letter[0]) }
  (from, to) = each((rings, torn), (torn, rings))
  move = move_of(grid.to_text(from), grid.to_text(to))
  expect blended_ends(move) == Both { from, to }
}

test "a box that gains a gap keeps its gold in every saved frame" with scenarios {
  with_tool(() => {
    (edge, rows) = ("KKKKKKKKKKKK\n", "KYYYYYYYYYYK\n".repeat(4))
    shut = "{edge}{rows}KYYYYYYYYYYK\nKYYYYYYYYYYK\n{rows}{edge}"
    open = "{edge}{rows}KYYYYYYYYYYK\nKYYYYYYYYYY.\n{rows}{edge}"
    colors = "color K black outline\ncolor Y gold fill"
    write_file("s.scene", "{colors}\nfigure shut\n{shut}figure open\n{open}")
    summary = """
      shut into open

      Matched automatically
        outline (K at 1,1) -> outline (K at 1,1)
        fill (Y at 2,2) -> fill (Y at 2,2)

      """
    expect run_command("s.scene -o out --format txt") == CommandResult { stdout: summary }
    for number in 1..=12 {
      saved = read_file("out/frame-{number.zero_pad(3)}.txt")
      expect saved == shut or saved == open
    }
  })
}

test "an outline that two gaps cut in half stays a line around its fill" with scenarios {
  with_tool(() => {
    half = "KYYYYYK KYYYYYK"
    shut = "KKKKKKK {half} KYYYYYK {half} KKKKKKK"
    cut = "KKKKKKK {half} .YYYYY. {half} KKKKKKK"
    check_move("color K black outline\ncolor Y gold fill", [shut, shut, cut], """
        outline (K at 1,1) -> outline (K at 1,5)
        fill (Y at 2,2) -> fill (Y at 2,2)
        outline (K at 1,1) -> outline (K at 1,1)

      What happens where
        1. frame 3, cell 1,4: outline (K at 1,1) splits
      """)
  })
}
