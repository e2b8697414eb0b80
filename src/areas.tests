fn square(west: Int, south: Int, side: Int) -> Area {
  Area { west, east: west + side, south, north: south + side }
}

test "each area that holds a point is a candidate, once" (
  squares: List<(i8, i8, u8)>,
  x: i8,
  y: i8,
) {
  index = Index.new(squares.map(((west, south, side)) => square(west, south, side)))
  position = Position { x, y, z: 0 }
  for number, area in index.areas {
    if area.holds(position) {
      expect index.candidates(position).count(it => it == number) == 1
    }
  }
}

test "on a long line, a point has few candidates" {
  index = Index.new(List.filled_by(1000, i => square(50_000 * i, 0, 80_000)))
  expect index.candidates(Position { x: 7_000_000, y: 10, z: 0 }).size <= 4
  expect index.candidates(Position { x: 7_000_000, y: -10, z: 0 }).is_empty()
}

test "one huge area among small ones doesn't need many cells" {
  areas = List.filled_by(99, i => square(i, 0, 1)) + [square(0, 0, 2_000_000_000)]
  expect Index.new(areas).cells.size <= 121
}
