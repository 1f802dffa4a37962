import ./helpers { melted }

// Closes the cracks in a row where each digit is a track, and only the `solid` tracks fill them.
fn closed(row: Str, solid: [Int]) -> Text {
  owners = Grid.filled_by(row.size, 1, cell => Size.of(row[cell.x..cell.x + 1].to_int() else -1))
  close(owners, (owner, _) => solid.has(owner)).rows[0]
    .map(owner => if owner is some(index) { "{index}" } else { "." })
    .join("")
}

test "narrow gaps close, and wide ones and open edges don't" {
  expect closed(".1.2..3...4.", [1, 2, 3, 4]) == ".122233...4."
}

test "a gap stays open unless a piece beside it takes it to be solid" {
  expect closed("1.2.3", [1]) == "112.3"
}

test "a wider gap is a crack in a larger drawing" {
  expect closed("1....2".pad_end(64, '.'), [1, 2]) == "111222".pad_end(64, '.')
}

test "no crack opens where a vanishing stripe was" {
  wide = melted(5, "RRRRR RRRRR GGGGG BBBBB BBBBB", "RRRRR RRRRR BBBBB BBBBB BBBBB")
  expect wide.all(frame => not frame.contains("."))
}
