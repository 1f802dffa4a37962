// Tests of still regions, which cast.stet finds and several modules have to leave in place.
import server/scenarios
import ./cast
import ./helpers { check_drawings, rig_of }
import ./main { check_move, with_tool }
import ./morph
import ./moves { Move }
import ./sides { Both, Side }
import ./sketches { MoveSketch, Paint, Sketch, move_with_scenery }
import ./stage

// Expects the rule for still regions in NOTES.md to hold, and returns how many there are.
fn check_still_regions(move: Move) -> Int {
  (roles, puppet) = (cast.of(move), rig_of(move))
  all = morph.frames(move, puppet, 7)
  landmarks = move.landmarks.map(
    landmark => Both.by(side => stage.place(move, side, landmark.cells.on(side)))
  )
  var count = 0
  for index, link in roles.links {
    ends = Both.by(side => roles.regions.on(side).all[link.on(side)])
    cells = Both.by(side => Set.of(ends.on(side).cells.map(cell => stage.place(move, side, cell))))
    if ends.from.letter != ends.to.letter or cells.from != cells.to { continue }
    if roles.links.count(other => other.from == link.from or other.to == link.to) > 1 { continue }
    if landmarks.any(landmark => cells.from.has(landmark.from) and landmark.to != landmark.from) {
      continue
    }

    count += 1
    for frame in all {
      for cell in frame.owners.cells() {
        top = frame.owners.at(cell)
        if not cells.from.has(cell) {
          expect top != index or puppet.backdrop == index
        } else if top != index {
          // Only something that's no larger passes in front.
          track = puppet.tracks[top else panic("a still region has a hole")]
          expect Side.all.any(side => {
            track.piece(side) is some(piece) and piece.bulk <= cells.from.size
          })
        }
      }
    }
  }

  count
}

test "scenery keeps its place and shape, whatever moves around it" {
  batch = each(0..10)
  counts = List.filled_by(30, at => check_still_regions(move_with_scenery(30 * batch + at)))
  expect counts.sum() >= 15
}

test "what's the same in two sketches stays so" (sketch: Sketch, edits: [(u8, Paint); 4]) {
  var paints = copy sketch.paints
  for (at, paint) in edits { paints[Int(at) % paints.size] = paint }
  edited = Sketch { ..sketch, paints }
  _ = check_still_regions(MoveSketch { from: sketch, to: edited, picks: [] }.move())
}

test "a box slides along a floor unchanged, even from over its end" {
  (width, height) = each((1, 1), (4, 1), (4, 4), (2, 6))
  (start, floor) = (each(0, 3), each("...GGGGGGGGGGGGGG", "GGGGGGGGGGGGGGGGG GGGGGGGGGGGGGGGGG"))
  check_drawings(List.filled_by(5, step => {
    row = "{".".repeat(start + 2 * step)}{"R".repeat(width)}".pad_end(17, '.')
    "{"{row} ".repeat(height)}{floor}"
  }))
}

// Returns a 4 by 4 box on a floor of 12 cells, with this letter around it and these rows above.
fn box_on_floor(left: Size, air: Str, above: Str) -> Text {
  "{above}{"{air.repeat(left)}AAAA{air.repeat(8 - left)} ".repeat(4)}CCCCCCCCCCCC"
}

test "a floor stays where it is while a box slides along it" with scenarios {
  with_tool(() => {
    frames = List.filled_by(5, step => box_on_floor(2 * step, ".", ""))
    check_move("color A red box\ncolor C green floor", frames, """
        box (A at 1,1) -> box (A at 9,1)
        floor (C at 1,5) -> floor (C at 1,5)
      """)
  })
}

test "a box slides along a floor under a painted sky too" with scenarios {
  with_tool(() => {
    frames = List.filled_by(5, step => box_on_floor(2 * step, "B", "BBBBBBBBBBBB ".repeat(2)))
    check_move("color A red box\ncolor B skyblue sky\ncolor C green floor", frames, """
        sky (B at 1,1) -> sky (B at 1,1)
        box (A at 1,3) -> box (A at 9,3)
        floor (C at 1,7) -> floor (C at 1,7)
      """)
  })
}

test "a frame keeps its outline while its picture is taken out" with scenarios {
  with_tool(() => {
    edge = "KKKKKKK................."
    rows = ["KYYYYYK.................", "K.....K...YYYYY.........", "K.....K............YYYYY"]
    frames = rows.map(row => "{edge} {"{row} ".repeat(5)}{edge}")
    check_move("color K black frame\ncolor Y gold picture", frames, """
        frame (K at 1,1) -> frame (K at 1,1)
        picture (Y at 2,2) -> picture (Y at 20,2)
      """)
  })
}
