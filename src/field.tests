import ./helpers { painted }
import ./sketches { Sketch }

test "a field is 0 on the outline, and keeps growing far from it" {
  dot = of([Cell { x: 5, y: 7 }])
  expect dot.at(vec2(5.0, 7.0)) == -0.5
  expect dot.at(vec2(5.5, 7.0)) == 0.0
  expect dot.at(vec2(5.0, -93.0)) == 99.5
}

test "a field agrees with measuring to every cell" (sketch: Sketch) {
  shape = painted(sketch.letters())
  if shape.is_empty() { return }

  distances = of(shape)
  around = Grid.filled_by(11, 53, _ => false).cells().map(cell => cell.moved(-2, -2))
  box = grid.bounds(shape)
  for cell in around {
    if not (box.low.x - 2 <= cell.x <= box.high.x + 2) { continue }
    if not (box.low.y - 2 <= cell.y <= box.high.y + 2) { continue }

    is_inside = shape.has(cell)
    across = if is_inside { around.filter(other => not shape.has(other)) } else { shape }
    gap = across.map(other => (other.point() - cell.point()).length()).min() else panic("no cells")
    expect distances.at(cell.point()).is_near(if is_inside { 0.5 - gap } else { gap - 0.5 }, 1e-9)
  }
}
