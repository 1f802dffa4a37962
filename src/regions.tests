import ./helpers { painted }
import ./sketches { Sketch }

fn sizes(rows: [Str]) -> List<Int> {
  find(grid.of_rows(rows)).all.map(region => region.cells.size)
}

expect sizes(["..."]) == []
expect sizes(["GG.G", "RRRG"]) == [2, 2, 3]
expect sizes(["G.G", ".G.", "R.R"]) == [3, 1, 1]

test "regions agree with labels that spread until they settle" (sketch: Sketch) {
  letters = sketch.letters()
  cells = painted(letters)
  var labels = List.filled_by(cells.size, index => index), has_changed = true
  while has_changed {
    has_changed = false
    for i, a in cells {
      for j, b in cells {
        do_touch = (a.x - b.x).abs() <= 1 and (a.y - b.y).abs() <= 1
        if do_touch and letters.at(a) == letters.at(b) and labels[j] < labels[i] {
          labels[i] = labels[j]
          has_changed = true
        }
      }
    }
  }

  found = find(letters)
  expect found.all.sum(region => region.cells.size) == cells.size
  for i, a in cells {
    region = found.all[found.owner(a) else panic("a painted cell has no region")]
    expect region.letter == letters.at(a) and region.cells[0] == cells[labels[i]]
    expect region.cells.has(a)
  }
}
