import ./areas { around }

fn square(west: Int, south: Int, side: Int) -> Area {
  Area { west, east: west + side, south, north: south + side }
}

test "each area that holds a point is a candidate, once" (
  squares: List<(i8, i8, u8)>,
  x: i8,
  y: i8,
) {
  index = Index.new(squares.map(((west, south, side)) => square(west, south, side)))
  position = Position { x, y, z: 0 }
  for number, area in index.areas {
    if area.holds(position) {
      expect index.candidates(position).count(it => it == number) == 1
    }
  }
}

test "on a long line, a point has few candidates" {
  index = Index.new(List.filled_by(1000, i => square(50_000 * i, 0, 80_000)))
  expect index.candidates(Position { x: 7_000_000, y: 10, z: 0 }).size <= 4
  expect index.candidates(Position { x: 7_000_000, y: -10, z: 0 }).is_empty()
}

test "one huge area among small ones doesn't need many cells" {
  areas = List.filled_by(99, i => square(i, 0, 1)) + [square(0, 0, 2_000_000_000)]
  grid = Index.new(areas).grid
  expect grid.listings.size <= 121

  // Each finer grid's squares are a tenth as wide.
  expect grid.square_count() <= 9 * 121
}

fn Grid.square_count(self) -> Int {
  @listings.size + @finer.values().sum(grid => grid.square_count())
}

// An area of any shape and size up to the longest span's, which reaches into the town below.
data Odd { corner: (u16, u16), reach: (i32, i32), shrinks: (u8, u8) }

fn Odd.area(self) -> Area {
  corner = Position { x: 16 * Int(@corner.0), y: 16 * Int(@corner.1), z: 0 }
  x = corner.x + (Int(@reach.0) >> (@shrinks.0 % 32))
  y = corner.y + (Int(@reach.1) >> (@shrinks.1 % 32))
  around(corner, 1).joined(around(Position { x, y, z: 0 }, 1))
}

test "in a town, a point has its own areas and few others, whatever the odd ones are" (
  odd: List<Odd>,
  places: [(u16, u16); 8],
) {
  town = List.filled_by(900, i => square(40_000 * (i / 30), 40_000 * (i % 30), 50_000))
  index = Index.new(town + odd.map(each => each.area()))
  for (x, y) in places {
    position = Position { x: 16 * Int(x), y: 16 * Int(y), z: 0 }
    candidates = index.candidates(position)
    expect candidates.size <= 50 + 4 * odd.size
    numbers = List.filled_by(index.areas.size, number => Size(number))
    expect candidates.filter(number => index.areas[number].holds(position))
      == numbers.filter(number => index.areas[number].holds(position))
  }
}
