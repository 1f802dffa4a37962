import ./helpers { frog, move_in, move_of, spaced, specks }
import ./sketches { MoveSketch, Sketch }

// Returns the links as "0>1 1>0", where regions are numbered in reading order.
fn links(from: Str, to: Str, pairs: Str = "") -> Text {
  of(move_of(from, to, pairs)).links.map(link => "{link.from}>{link.to}").join(" ")
}

test "color decides between regions of one size" {
  expect links("RG", "GR") == "0>1 1>0"
  expect links("RB", "BO") == "0>1 1>0"
}

test "size decides between regions of one color" {
  expect links("R.... ..... RRRRR RRRRR", "RRRRR RRRRR ..... R....") == "0>1 1>0"
}

test "position decides between regions of one color and size" {
  expect links("R... ...R", "...R R...") == "0>1 1>0"
}

test "regions that are unlike in every way have no partner" {
  cast = of(move_of("RGGGGGGGG", "GGGGGGBBB"))
  expect cast.links == [Link { from: 1, to: 0 }]
  expect cast.loners(:from) == [0] and cast.loners(:to) == [1]
}

test "on a full stage where nothing is alike, the largest regions match, the first on a tie" {
  inks = "color W white\ncolor K black"
  speckled = spaced(specks(48, 48))
  even = "{"W".repeat(24)}{"K".repeat(24)} ".repeat(48)
  uneven = "{"W".repeat(23)}{"K".repeat(25)} ".repeat(48)
  expect links(even, speckled, inks) == "0>0"
  expect links(uneven, speckled, inks) == "1>0"
  expect links(speckled, uneven, inks) == "0>1"

  // One blank cell, or a margin, is background enough.
  expect links(even, ".{speckled[1..]}", inks) == ""
  expect links("{even}{"W".repeat(48)}", speckled, inks) == ""
}

test "a region splits among smaller ones of its color, and they join into it" {
  expect links("RRRRRR", "RR.RR.RR") == "0>1 0>0 0>2"
  expect links("RR.RR.RR", "RRRRRR") == "1>0 0>0 2>0"
}

test "a region doesn't split into another color, or beyond its size" {
  expect links("RRRRRR", "RRRR.BB") == "0>0"
  expect links("RRGGGGGG", "RR.R.GGGGG") == "0>0 1>2"
}

test "a region with a landmark gets no automatic piece" {
  expect links("RRRRRR", "RR.RR.RR", "pair 1,1 1,1") == "0>0"
}

test "a hand-made pair overrides a perfect match, and the rest make do" {
  expect links("RG", "RG") == "0>0 1>1"
  expect links("RG", "RG", "pair 1,1 2,1") == "0>1 1>0"
}

expect links("RR", "GG", "pair 1,1 1,1\npair 2,1 2,1") == "0>0"
expect links("RR", "GB", "pair 1,1 1,1\npair 2,1 2,1") == "0>0 0>1"
expect links("..", each("..", "RG")) == ""

test "a figure's regions each match themselves" (sketch: Sketch) {
  cast = of(MoveSketch { from: sketch, to: sketch, picks: [] }.move())
  expect cast.links == List.filled_by(cast.regions.from.all.size, i => Link { from: i, to: i })
}

test "a region with a landmark has just the partners that it was given" (sketch: MoveSketch) {
  move = sketch.move()
  cast = of(move)
  side = each(Side.all)
  here = cast.regions.on(side).all
  there = cast.regions.on(side.other()).all
  for index, region in here {
    landmarks = move.landmarks.filter(landmark => region.cells.has(landmark.cells.on(side)))
    if landmarks.is_empty() { continue }

    for partner_index, partner in there {
      is_paired = landmarks.any(landmark => partner.cells.has(landmark.cells.on(side.other())))
      expect cast.links.count(
        link => link.on(side) == index and link.on(side.other()) == partner_index
      ) == if is_paired { 1 } else { 0 }
    }
  }
}

test "without its pairs, the frog's parts still find sensible partners" {
  unpaired = frog.utf8_lossy().lines().filter(line => not line.starts_with("pair")).join("\n")
  cast = of(move_in(unpaired))
  letters = cast.links.map(link => {
    "{Char(cast.regions.from.all[link.from].letter)}{Char(cast.regions.to.all[link.to].letter)}"
  })

  expect ["GS", "DT", "WW", "KK", "MM", "CC"].all(pair => letters.has(pair))
}
