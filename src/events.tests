import ./cast
import ./rig
import ./sketches { SceneSketch, scene_of }

// Returns the events of five frames, each as "frame kind x,y", all counted from 0.
fn events_of(from: Str, to: Str, pairs: Str = "") -> List<Text> {
  typed = scene_of(from, to, pairs)
  puppet = rig.of(typed, cast.of(typed))
  find(puppet.tracks, morph.frames(typed, puppet, 5)).map(event => {
    "{event.frame} {event.kind.name} {event.place.x},{event.place.y}"
  })
}

expect events_of("GG...", "...GG") == []

test "a split is at the first frame with a gap, and a join at the first without" {
  typed = scene_of("....GGGG....", "GG........GG")
  frames = morph.frames(typed, rig.of(typed, cast.of(typed)), 5)
  expect frames[1..3].map(frame => grid.to_text(frame.letters))
    == ["...GGGGGG...\n", "..GG....GG..\n"]
  expect events_of("....GGGG....", "GG........GG") == ["2 splits 5.5,0"]
  expect events_of("GG........GG", "....GGGG....") == ["3 joins 5.5,0"]
}

test "pieces that stay side by side split when their colors part" {
  expect events_of("G G G G", "G G R R", "pair 1,1 1,1\npair 1,4 1,4") == ["2 splits 0,1.5"]
}

test "a vanishing is at the first frame without the piece, and an appearance at the first with it" {
  expect events_of("..G", "...") == ["2 vanishes 2,0"]
  expect events_of("...", "..G") == ["3 appears 2,0"]
}

test "a ring that's cut in two places is marked on a cut, and not in its hole" {
  ring = "...GGGG... ...G..G... ...G..G... ...G..G... ...GGGG..."
  halves = "GG......GG G........G G........G G........G GG......GG"
  expect events_of(ring, halves) == ["2 splits 5,0"]
  expect events_of(halves, ring) == ["3 joins 5,0"]
}

test "a cell that's shared splits when both pieces show, and joins when one is hidden" {
  typed = scene_of(".G.", "R.B", "pair 2,1 1,1\npair 2,1 3,1")
  frames = morph.frames(typed, rig.of(typed, cast.of(typed)), 5)
  expect frames[..3].map(frame => grid.to_text(frame.letters)) == [".G.\n", ".G.\n", ".RG\n"]
  expect events_of(".G.", "R.B", "pair 2,1 1,1\npair 2,1 3,1") == ["2 splits 2,0"]
  expect events_of("R.B", ".G.", "pair 1,1 2,1\npair 3,1 2,1") == ["3 joins 2,0"]
}

test "every split, join and lone region has its event, within the film" (sketch: SceneSketch) {
  typed = sketch.scene()
  roles = cast.of(typed)
  puppet = rig.of(typed, roles)
  events = find(puppet.tracks, morph.frames(typed, puppet, 4))
  expect events.all(event => 1 <= event.frame <= 3)

  for kind in Kind.all {
    for region in 0..roles.regions.on(kind.side).all.size {
      partners = roles.links.count(link => link.on(kind.side) == region)
      expected = match kind {
        :splits | :joins => max(partners - 1, 0)
        :vanishes | :appears => if partners == 0 { 1 } else { 0 }
      }

      expect events.count(event => event.kind == kind and event.region == region) == expected
    }
  }
}
