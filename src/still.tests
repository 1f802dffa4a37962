// Tests of still regions, which cast.stet finds and several modules have to leave in place.
import ./cast
import ./helpers { check_drawings, rig_of }
import ./morph
import ./moves { Move }
import ./sides { Both, Side }
import ./sketches { MoveSketch, Paint, Sketch, move_with_scenery }
import ./stage

// Expects the rule for still regions in NOTES.md to hold, and returns how many there are.
fn check_still_regions(move: Move) -> Int {
  (roles, puppet) = (cast.of(move), rig_of(move))
  all = morph.frames(move, puppet, 7)
  landmarks = move.landmarks.map(
    landmark => Both.by(side => stage.place(move, side, landmark.cells.on(side)))
  )
  var count = 0
  for index, link in roles.links {
    ends = Both.by(side => roles.regions.on(side).all[link.on(side)])
    cells = Both.by(side => Set.of(ends.on(side).cells.map(cell => stage.place(move, side, cell))))
    if ends.from.letter != ends.to.letter or cells.from != cells.to { continue }
    if roles.links.count(other => other.from == link.from or other.to == link.to) > 1 { continue }
    if landmarks.any(landmark => cells.from.has(landmark.from) and landmark.to != landmark.from) {
      continue
    }

    count += 1
    for frame in all {
      for cell in frame.owners.cells() {
        top = frame.owners.at(cell)
        if not cells.from.has(cell) {
          expect top != index or puppet.backdrop == index
        } else if top != index {
          // Only something that's no larger passes in front.
          track = puppet.tracks[top else panic("a still region has a hole")]
          expect Side.all.any(side => {
            track.piece(side) is some(piece) and piece.body_size <= cells.from.size
          })
        }
      }
    }
  }

  count
}

test "scenery keeps its place and shape, whatever moves around it" {
  batch = each(0..10)
  counts = List.filled_by(30, at => check_still_regions(move_with_scenery(30 * batch + at)))
  expect counts.sum() >= 15
}

test "what's the same in two sketches stays so" (sketch: Sketch, edits: [(u8, Paint); 4]) {
  var paints = copy sketch.paints
  for (at, paint) in edits { paints[Int(at) % paints.size] = paint }
  edited = Sketch { ..sketch, paints }
  _ = check_still_regions(MoveSketch { from: sketch, to: edited, picks: [] }.move())
}

test "a box slides along a floor unchanged, even from over its end" {
  (width, height) = each((1, 1), (4, 1), (4, 4), (2, 6))
  (start, floor) = (each(0, 3), each("...GGGGGGGGGGGGGG", "GGGGGGGGGGGGGGGGG GGGGGGGGGGGGGGGGG"))
  check_drawings(List.filled_by(5, step => {
    row = "{".".repeat(start + 2 * step)}{"R".repeat(width)}".pad_end(17, '.')
    "{"{row} ".repeat(height)}{floor}"
  }))
}
