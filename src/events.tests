import ./film { Film }
import ./helpers { FewFrames, melted, move_of }
import ./sketches { MoveSketch, move_of_blocks }

// Returns the events of five frames, each as "frame kind x,y", all counted from 0.
fn events_of(from: Str, to: Str, pairs: Str = "", exposed: Exposure = Exposure {}) -> List<Text> {
  film.make(move_of(from, to, pairs), 5, :steady, exposed).events.map(event => {
    "{event.frame} {event.kind.name} {event.place.x},{event.place.y}"
  })
}

expect events_of("GG...", "...GG") == []

test "a split is at the first frame with a gap, and a join at the first without" {
  expect melted(5, "....GGGG....", "GG........GG")[1..3] == ["...GGGGGG...", "..GG....GG.."]
  expect events_of("....GGGG....", "GG........GG") == ["2 splits 5.5,0"]
  expect events_of("GG........GG", "....GGGG....") == ["3 joins 5.5,0"]
}

test "pieces that stay side by side split when their colors part" {
  expect events_of("G G G G", "G G R R", "pair 1,1 1,1\npair 1,4 1,4") == ["2 splits 0,1.5"]
}

test "two letters of one color split when a gap opens, and not when the letters differ" {
  move = move_of("G G G G G G G G", "G G G . H H H H", "color H green")
  melt = film.make(move, 12)
  gap = melt.frames.find_where(frame => grid.to_text(frame.letters).contains("."))
  expect melt.events.map(event => event.frame) == [gap else panic("no gap opens")]
}

test "a vanishing is at the first frame without the piece, and an appearance at the first with it" {
  expect events_of("..G", "...") == ["2 vanishes 2,0"]
  expect events_of("...", "..G") == ["3 appears 2,0"]
}

test "a ring that's cut in two places is marked on a cut, and not in its hole" {
  ring = "...GGGG... ...G..G... ...G..G... ...G..G... ...GGGG..."
  halves = "GG......GG G........G G........G G........G GG......GG"
  expect events_of(ring, halves) == ["2 splits 5,0"]
  expect events_of(halves, ring) == ["3 joins 5,0"]
}

test "a cell that's shared splits when both pieces show, and joins when one is hidden" {
  expect melted(5, ".G.", "R.B", "pair 2,1 1,1\npair 2,1 3,1")[..3] == [".G.", ".G.", ".RG"]
  expect events_of(".G.", "R.B", "pair 2,1 1,1\npair 2,1 3,1") == ["2 splits 2,0"]
  expect events_of("R.B", ".G.", "pair 1,1 2,1\npair 3,1 2,1") == ["3 joins 2,0"]
}

test "on threes, a mark waits for the drawing that shows it" {
  threes = Exposure { on: 3 }
  expect events_of("....GGGG....", "GG........GG", exposed: threes) == ["3 splits 5.5,0"]
  expect events_of("..G", "...", exposed: threes) == ["3 vanishes 2,0"]
}

test "pieces that no drawing shows together part on the second drawing, and not on a repeat" {
  pairs = "pair 2,1 1,1\npair 2,1 3,1"
  expect events_of(".G.", "R.B", pairs, Exposure { on: 12 }) == ["4 splits 2,0"]
}

test "every split, join and lone region has its event, within the film" (sketch: MoveSketch) {
  melt = film.make(sketch.move(), 4)
  (roles, events) = (melt.roles, melt.events)
  expect events.all(event => 1 <= event.frame <= 3)

  for kind in Kind.all {
    for region in 0..roles.regions.on(kind.side).all.size {
      partners = roles.links.count(link => link.on(kind.side) == region)
      expected = match kind {
        :splits | :joins => max(partners - 1, 0)
        :vanishes | :appears => if partners == 0 { 1 } else { 0 }
      }

      expect events.count(event => event.kind == kind and event.region == region) == expected
    }
  }
}

test "each mark of a sketch has its exact frame and place" (sketch: MoveSketch, count: FewFrames) {
  check_marks(film.make(sketch.move(), count))
}

test "each mark of a move of blocks has its exact frame and place" {
  seed = each(0..400)
  check_marks(film.make(move_of_blocks(seed, most_pairs: 6), 2 + seed % 11))
}

test "each mark has its exact frame and place when letters share a color" {
  seed = each(0..300)
  var move = move_of_blocks(seed, most_pairs: 6)
  for letter in "OB".bytes { move.palette[letter] = move.ink('R') }
  check_marks(film.make(move, 2 + seed % 11))
}

test "on twos and beyond, each mark has its exact frame and place" {
  seed = each(0..400)
  exposed = Exposure { on: 2 + seed % 4, earlier_frames: seed % 7 }
  check_marks(film.make(move_of_blocks(seed, most_pairs: 6), 2 + seed % 11, :steady, exposed))
}

test "a sketch's marks are exact at any exposure" (
  sketch: MoveSketch,
  count: FewFrames,
  on: exposure.Interval,
  earlier_frames: u16,
) {
  check_marks(film.make(sketch.move(), count, :steady, Exposure { on, earlier_frames }))
}

// The rest is a slow model of the rules for marks in NOTES.md, which shares no code with `find`.

// A frame that should have a mark, and the places where that may be.
data Due { frame: Int, places: List<Point> }

fn check_marks(melt: Film) {
  expect melt.events.map(event => event.frame).is_sorted()

  // The model only looks at the drawings, which are the two keys and the shot's Nth frames.
  last = melt.frames.size - 1
  drawn = List.filled_by(last + 1, step => step).filter(step => {
    step == 0 or step == last or (melt.exposed.earlier_frames + step) % melt.exposed.on == 0
  })

  drawings = drawn.map(step => melt.frames[step])

  for side in Side.all {
    // The model always starts from the region's own figure.
    frames = if side is :from { drawings } else { drawings.reversed() }
    for region in 0..melt.roles.regions.on(side).all.size {
      tracks = melt.puppet.tracks
      own = List
        .filled_by(tracks.size, index => Size(index))
        .filter(index => tracks[index].piece(side)?.region == region)

      centers = own.flat_map(index => places_on(tracks[index].piece(side)?.cells else []))
      is_lone = tracks[own[0]] is :lone(_, _)
      due = if is_lone {
        [ending_due(frames, own[0])]
      } else {
        partings_due(melt.move, frames, own, centers)
      }

      marks = melt.events.filter(event => event.kind.side == side and event.region == region)
      expect marks.all(event => (event.kind is :vanishes | :appears) == is_lone)

      // Played backward, the change between two frames first shows in the other one.
      at = marks.map(event => {
        drawing = drawn.find(event.frame) else panic("a mark is on a repeated frame")
        if side is :from { drawing } else { frames.size - drawing }
      })

      expect at.sorted() == due.map(mark => mark.frame).sorted()
      for index, event in marks {
        places = due.filter(mark => mark.frame == at[index]).flat_map(mark => mark.places)
        expect places.any(place => (place - event.place).length() < 1e-9)
      }
    }
  }
}

fn ending_due(frames: [Frame], track: Size) -> Due {
  last = frames.find_last_where(frame => not cells_of(frame, track).is_empty())
    else panic("a lone region is in no frame")
  Due { frame: last + 1, places: places_on(cells_of(frames[last], track)) }
}

// Each piece has the number of its group, and groups merge as they're found to belong together.
fn partings_due(move: Move, frames: [Frame], own: [Size], centers: [Point]) -> List<Due> {
  var groups = copy own, due = List<Due>()
  for at, frame in reverse frames {
    var places = List<Point>()
    apart = copy groups
    for one in 0..own.size {
      for other in 0..one {
        // Only their letters can tell apart two pieces that end up side by side in one color.
        by_color = seam_between(frame, own[one], own[other], (a, b) => look_alike(move, a, b))
        by_letter = seam_between(frame, own[one], own[other], (a, b) => a == b)
        at_end = seam_between(
          frames[frames.size - 1],
          own[one],
          own[other],
          (a, b) => look_alike(move, a, b),
        )
        cells = if at_end.is_empty() { by_color } else { by_letter }
        if cells.is_empty() or apart[one] == apart[other] { continue }
        places += places_on(cells)
        groups = merged(groups, one, other)
      }
    }

    due.grow_by(Set.of(apart).size - Set.of(groups).size, Due { frame: at + 1, places })
  }

  // What's still apart was never seen to touch.
  for at in 1..frames.size {
    shown = own.map(track => cells_of(frames[at], track))
    var places = List<Point>()
    apart = copy groups
    for one in 0..own.size {
      for other in 0..own.size {
        if not (0 < shown[one].size <= shown[other].size) or apart[one] == apart[other] { continue }
        places += places_on(shown[one])
        groups = merged(groups, one, other)
      }
    }

    due.grow_by(Set.of(apart).size - Set.of(groups).size, Due { frame: at, places })
  }

  due + List.filled(Set.of(groups).size - 1, Due { frame: 1, places: centers })
}

fn merged(groups: [Size], one: Int, other: Int) -> List<Size> {
  groups.map(group => if group == groups[other] { groups[one] } else { group })
}

fn cells_of(frame: Frame, track: Size) -> List<Cell> {
  frame.owners.cells().filter(cell => frame.owners.at(cell) == track)
}

fn look_alike(move: Move, a: u8, b: u8) -> Bool { move.ink(a).color == move.ink(b).color }

// Lists both cells of each pair where the two tracks touch with letters that are alike.
fn seam_between(frame: Frame, one: Size, other: Size, are_alike: fn(u8, u8) -> Bool) -> List<Cell> {
  var cells = List<Cell>()
  others = cells_of(frame, other)
  for a in cells_of(frame, one) {
    for b in others {
      do_touch = (a.x - b.x).abs() <= 1 and (a.y - b.y).abs() <= 1
      if do_touch and are_alike(frame.letters.at(a), frame.letters.at(b)) { cells.extend([a, b]) }
    }
  }

  cells
}

// Returns the cells' middle if it's on one of them, and otherwise those that are nearest to it. An
// edge belongs to the cell below it, or to its right.
fn places_on(cells: [Cell]) -> List<Point> {
  count = cells.size
  total = Cell { x: cells.sum(cell => cell.x), y: cells.sum(cell => cell.y) }

  // These are from the middle, times the count, so that ties are exact.
  offsets = cells.map(cell => (cell.x * count - total.x, cell.y * count - total.y))
  if offsets.any(((x, y)) => -count < 2 * x <= count and -count < 2 * y <= count) {
    return [total.point() / F64(count)]
  }

  squares = offsets.map(((x, y)) => x * x + y * y)
  List
    .filled_by(count, index => index)
    .filter(index => squares[index] == squares.min())
    .map(index => cells[index].point())
}
