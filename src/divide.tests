import ./helpers { melted }
import ./regions
import ./sketches { Sketch }

test "pieces get their shares, around their seeds" {
  body = List.filled_by(8, x => Cell { x, y: 0 })
  stakes = [Stake { seeds: [body[0]], weight: 1.0 }, Stake { seeds: [body[7]], weight: 3.0 }]
  expect divide(body, stakes).map(piece => piece.map(cell => cell.x))
    == [[0, 1], [7, 6, 5, 4, 3, 2]]
}

test "pieces cover the body, hold their seeds and are each in one part" (
  sketch: Sketch,
  picks: [(u8, u8); 3],
) {
  region = regions.find(sketch.letters()).all.max_by(region => region.cells.size) else return
  body = region.cells
  stakes = picks.map(((a, b)) => Stake {
    seeds: [body[Int(a) % body.size], body[Int(b) % body.size]],
    weight: F64(a) + 1.0,
  })

  pieces = divide(body, stakes)
  expect Set.of(pieces.flat_map(piece => piece)) == Set.of(body)
  for index, piece in pieces {
    expect stakes[index].seeds.all(seed => piece.has(seed))
    expect grid.flood(piece[0], :corners, cell => piece.has(cell)).size == piece.size
  }
}

test "a region that splits is cut into pieces, which each go their own way" {
  expect melted(3, "....GGGGGG....", "GGGG........GG")[1] == "..GGGG....GG.."
  expect melted(3, "GGGG........GG", "....GGGGGG....")[1] == "..GGGG....GG.."
}
