// Finds the few areas that may hold a point, so that it needn't be measured against every span.
import ./points { Position }

// A rectangle on the map, including its edges.
pub data Area { west: Int, east: Int, south: Int, north: Int }

pub fn around(position: Position, margin: Int) -> Area {
  Area {
    west: position.x - margin,
    east: position.x + margin,
    south: position.y - margin,
    north: position.y + margin,
  }
}

// The smallest area that holds both.
pub fn Area.joined(self, other: Area) -> Area {
  Area {
    west: min(@west, other.west),
    east: max(@east, other.east),
    south: min(@south, other.south),
    north: max(@north, other.north),
  }
}

pub fn Area.widened(self, margin: Int) -> Area {
  Area {
    west: @west - margin,
    east: @east + margin,
    south: @south - margin,
    north: @north + margin,
  }
}

// The columns and rows that it touches, when the map is cut into squares of this size.
pub fn Area.in_cells(self, size: CellSize) -> Area {
  Area {
    west: @west.floor_div(size),
    east: @east.floor_div(size),
    south: @south.floor_div(size),
    north: @north.floor_div(size),
  }
}

pub fn Area.holds(self, position: Position) -> Bool {
  @west <= position.x <= @east and @south <= position.y <= @north
}

pub spec fn is_near_grid(area: Area) -> Bool {
  -1_100_000_000_000 <= min(area.west, area.south)
    and max(area.east, area.north) <= 1_100_000_000_000
}

// The distance to the nearest part, to the nearest millimeter.
pub fn Area.distance(self, position: Position) -> Int {
  east = F64(gap(@west, @east, position.x, position.x))
  north = F64(gap(@south, @north, position.y, position.y))
  rounded_root(east * east + north * north)
}

pub fn rounded_root(square: F64) -> Int {
  claim if 0.0 <= square <= 1e26 { (F64(result) - square.sqrt()).abs() <= 0.51 }
  claim if 1e26 <= square <= 1e59 { result >= 9_000_000_000_000 }

  (square.sqrt() + 0.5).to_int() else panic("a distance on the grid fits in an Int")
}

// How far apart two ranges are on one axis, which is zero if they touch.
pub fn gap(low: Int, high: Int, other_low: Int, other_high: Int) -> Int {
  max(max(low - other_high, other_low - high), 0)
}

// The part that's inside `bounds`, which it has to touch.
fn Area.within(self, bounds: Area) -> Area {
  Area {
    west: max(@west, bounds.west),
    east: min(@east, bounds.east),
    south: max(@south, bounds.south),
    north: min(@north, bounds.north),
  }
}

pub type Index { pub readonly areas: List<Area>, grid: Grid }
  claim every number, area in @areas {
    every position: Position {
      if area.holds(position) { @grid.lists(position, number) }
    }
  }

pub fn Index.new(areas: [Area]) -> Index {
  claim result.areas == areas

  numbers = List.filled_by(areas.size, number => Size(number))
  Index { areas, grid: Grid.new(areas, numbers, parts: areas, cell_size_for(areas)) }
}

// Returns the indexes of all the areas that hold a position, and perhaps of some others.
pub fn Index.candidates(self, position: Position) -> [Size] {
  claim every number, area in @areas {
    if area.holds(position) { result.has(number) }
  }

  @grid.candidates(position)
}

// Whether any of the areas holds a position.
pub fn Index.covers(self, position: Position) -> Bool {
  @candidates(position).any(number => @areas[number].holds(position))
}

// Cuts the map into square cells, and lists the areas that touch each. A few long spans can make
// the cells large enough to hold a town, so a crowded cell has a finer grid of its own.
type Grid { cell_size: CellSize, cells: Cells, finer: Map<(Int, Int), Grid> }

pub type CellSize = Int where it > 0
type Cells = Map<(Int, Int), List<Size>>

// A list of up to this many is about as quick to go through as a finer grid is to ask.
const max_uncrowded = 32

spec fn is_listed(cells: Cells, column: Int, row: Int, number: Size) -> Bool {
  cells.get((column, row)) is some(numbers) and numbers.has(number)
}

spec fn Grid.lists(self, position: Position, number: Size) -> Bool {
  (column, row) = (position.x.floor_div(@cell_size), position.y.floor_div(@cell_size))
  is_listed(@cells, column, row, number)
    and if @finer.get((column, row)) is some(grid) { grid.lists(position, number) } else { true }
}

// The grid is for the areas with these numbers, and `parts` has as much of each as it has to list.
fn Grid.new(areas: [Area], numbers: [Size], parts: [Area], cell_size: CellSize) -> Grid {
  proved require parts.size == numbers.size

  claim every at, number in numbers {
    every position: Position {
      if areas.get(number) is some(area) and area.holds(position) and parts[at].holds(position) {
        result.lists(position, number)
      }
    }
  }

  var cells: Cells = Map()
  for at, part in parts {
    list_in_block(edit cells, part.in_cells(cell_size), numbers[at])
  }

  var finer = Map<(Int, Int), Grid>()
  for (column, row), listed in cells {
    if listed.size <= max_uncrowded { continue }
    (west, south) = (column * cell_size, row * cell_size)
    land = Area { west, east: west + cell_size - 1, south, north: south + cell_size - 1 }
    inside = listed.map(number => areas[number].within(land))
    finer_size = cell_size_for(inside)

    // Otherwise the areas are about as large as the cell, and no grid would part them.
    if finer_size <= cell_size / 2 {
      finer[(column, row)] = Grid.new(areas, listed, inside, finer_size)
    }
  }

  Grid { cell_size, cells, finer }
}

fn Grid.candidates(self, position: Position) -> [Size] {
  claim every number: Size {
    if @lists(position, number) { result.has(number) }
  }

  cell = (position.x.floor_div(@cell_size), position.y.floor_div(@cell_size))
  if @finer.get(cell) is some(grid) { return grid.candidates(position) }
  numbers = @cells.get(cell) else return []
  numbers
}

// The root mean square of the areas' longer sides. With that size there are only a few cells for
// each area in all, even if one span is far longer than the rest.
fn cell_size_for(areas: [Area]) -> CellSize {
  var mean_square = 0.0
  for area in areas {
    side = F64(max(area.east - area.west, area.north - area.south))
    mean_square += side * side / F64(areas.size)
  }

  1 + (mean_square.sqrt().to_int() else panic("a mean of Ints fits in an Int"))
}

spec fn keeps_listings(after: Cells, before: Cells) -> Bool {
  every column: Int, row: Int, number: Size {
    if is_listed(before, column, row, number) { is_listed(after, column, row, number) }
  }
}

// The edges of `block` are counted in cells.
fn list_in_block(edit cells: Cells, block: Area, number: Size) {
  claim keeps_listings(cells, old cells)
  claim every column in block.west..=block.east {
    every row in block.south..=block.north { is_listed(cells, column, row, number) }
  }

  for column in block.west..block.east + 1 {
    invariant keeps_listings(cells, old cells)
    invariant every done in block.west..column {
      every row in block.south..=block.north { is_listed(cells, done, row, number) }
    }

    spec before = cells
    for row in block.south..block.north + 1 {
      invariant keeps_listings(cells, before)
      invariant every done in block.south..row { is_listed(cells, column, done, number) }

      cells.get_or_insert((column, row), []).push(number)
    }
  }
}
