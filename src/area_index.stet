// Finds the few areas that may hold a point, so that it needn't be measured against every span.
import ./areas { Area }
import ./points { Position }
import ./squares { Square, SquareRange, SquareSize, square_holding, squares_under }

pub type Index { pub readonly areas: List<Area>, grid: Grid }
  claim every number, area in @areas {
    every position: Position {
      if area.holds(position) { @grid.lists(position, number) }
    }
  }

pub fn Index.new(areas: [Area]) -> Index {
  claim result.areas == areas

  numbers = List.filled_by(areas.size, number => Size(number))
  Index { areas, grid: Grid.new(areas, numbers, parts: areas, square_size_for(areas)) }
}

// Returns the indexes of all the areas that hold a position, and perhaps of some others.
pub fn Index.candidates(self, position: Position) -> [Size] {
  claim every number, area in @areas {
    if area.holds(position) { result.has(number) }
  }

  @grid.candidates(position)
}

// Whether any of the areas holds a position.
pub fn Index.covers(self, position: Position) -> Bool {
  @candidates(position).any(number => @areas[number].holds(position))
}

// Lists the areas that touch each square of the map. A few long spans can make the squares large
// enough to hold a town, so a crowded one has a finer grid of its own.
type Grid { size: SquareSize, listings: Listings, finer: Map<Square, Grid> }

type Listings = Map<Square, List<Size>>

// A list of up to this many is about as quick to go through as a finer grid is to ask.
const max_uncrowded = 32

spec fn is_listed(listings: Listings, square: Square, number: Size) -> Bool {
  listings.get(square) is some(numbers) and numbers.has(number)
}

spec fn Grid.lists(self, position: Position, number: Size) -> Bool {
  square = square_holding(position, @size)
  is_listed(@listings, square, number)
    and if @finer.get(square) is some(grid) { grid.lists(position, number) } else { true }
}

// The grid is for the areas with these numbers, and `parts` has as much of each as it has to list.
fn Grid.new(areas: [Area], numbers: [Size], parts: [Area], size: SquareSize) -> Grid {
  proved require parts.size == numbers.size

  claim every at, number in numbers {
    every position: Position {
      if areas.get(number) is some(area) and area.holds(position) and parts[at].holds(position) {
        result.lists(position, number)
      }
    }
  }

  var listings: Listings = Map()
  for at, part in parts {
    list_in_range(edit listings, squares_under(part, size), numbers[at])
  }

  var finer = Map<Square, Grid>()
  for square, listed in listings {
    if listed.size <= max_uncrowded { continue }
    land = square.land(size)
    inside = listed.map(number => areas[number].within(land))
    finer_size = square_size_for(inside)

    // Otherwise the areas are about as large as the square, and no grid would part them.
    if finer_size <= size / 2 { finer[square] = Grid.new(areas, listed, inside, finer_size) }
  }

  Grid { size, listings, finer }
}

fn Grid.candidates(self, position: Position) -> [Size] {
  claim every number: Size {
    if @lists(position, number) { result.has(number) }
  }

  square = square_holding(position, @size)
  if @finer.get(square) is some(grid) { return grid.candidates(position) }
  numbers = @listings.get(square) else return []
  numbers
}

// The root mean square of the areas' longer sides. With that size there are only a few squares for
// each area in all, even if one span is far longer than the rest.
fn square_size_for(areas: [Area]) -> SquareSize {
  var mean_square = 0.0
  for area in areas {
    side = F64(max(area.east - area.west, area.north - area.south))
    mean_square += side * side / F64(areas.size)
  }

  1 + (mean_square.sqrt().to_int() else panic("a mean of Ints fits in an Int"))
}

spec fn keeps_listings(after: Listings, before: Listings) -> Bool {
  every square: Square, number: Size {
    if is_listed(before, square, number) { is_listed(after, square, number) }
  }
}

fn list_in_range(edit listings: Listings, range: SquareRange, number: Size) {
  claim keeps_listings(listings, old listings)
  claim every square: Square {
    if range.has(square) { is_listed(listings, square, number) }
  }

  (first, last) = (range.south_west, range.north_east)
  for column in first.column..last.column + 1 {
    invariant keeps_listings(listings, old listings)
    invariant every done: Square {
      if range.has(done) and done.column < column { is_listed(listings, done, number) }
    }

    spec before = listings
    for row in first.row..last.row + 1 {
      invariant keeps_listings(listings, before)
      invariant every done in first.row..row {
        is_listed(listings, Square { column, row: done }, number)
      }

      listings.get_or_insert(Square { column, row }, []).push(number)
    }
  }
}
