// Cuts the map into squares, and finds those near a span in which no land was measured.
import ./areas { Area }
import ./line { Span }
import ./points { Point, Position }
import ./wires { Length }

pub type SquareSize = Length where it > 0

// A square includes its west and south edges.
pub data Square { column: Int, row: Int }

pub fn square_holding(position: Position, size: SquareSize) -> Square {
  Square { column: position.x.floor_div(size), row: position.y.floor_div(size) }
}

fn Square.tile(self) -> (Int, Int) { (@column.floor_div(8), @row.floor_div(8)) }
fn Square.bit(self) -> u64 { u64(1) << (8 * @column.floor_mod(8) + @row.floor_mod(8)) }

// The squares that hold a ground or vegetation point. All the spans share them, so it doesn't
// matter where a point is stored, or whether it is.
pub type Flown {
  pub readonly size: SquareSize,
  // Land that no span could need isn't kept, since a survey may cover far more than the line.
  wanted: areas.Index,
  // A bit for each square, in tiles of 8 by 8. Every point is looked up here, and with an entry for
  // each square a long line's wouldn't stay in the cache.
  tiles: Map<(Int, Int), u64>,
  pub readonly added: ProofOnly<List<Point>>,
}
  // A square is full only if ground or vegetation was really seen in it.
  claim every square: Square {
    if @has(square) { is_seen_in(@added, square, @size) }
  }

pub spec fn is_seen_in(points: [Point], square: Square, size: Int) -> Bool {
  any point in points {
    point.label != :wire
      and square.column * size <= point.position.x < (square.column + 1) * size
      and square.row * size <= point.position.y < (square.row + 1) * size
  }
}

pub fn Flown.new(spans: [Span], size: SquareSize) -> Flown {
  claim result.size == size and result.added.is_empty()

  wanted = areas.Index.new(spans.map(span => span.area(span.clearance).widened(size)))
  Flown { size, wanted, tiles: Map(), added: proof_only([]) }
}

pub fn Flown.square_of(self, position: Position) -> Square { square_holding(position, @size) }

pub fn Flown.has(self, square: Square) -> Bool {
  @tiles.get(square.tile()) is some(bits) and (bits & square.bit()) != 0
}

pub fn Flown.add(edit self, point: Point) {
  claim @added == old @added + [point]

  @added = proof_only(@added + [point])
  if point.label is :wire { return }
  square = @square_of(point.position)
  if edit @tiles.get(square.tile()) is some(bits) {
    bits |= square.bit()
  } else if @wanted.covers(point.position) {
    @tiles[square.tile()] = square.bit()
  }
}

// Whether a tree here would be too close to a wire, by more than the 2 mm that the proofs allow for
// rounding.
pub spec fn could_be_too_close(place: Position, span: Span) -> Bool {
  any wire in span.wires { wire.distance(place) < span.clearance - 2 }
}

// Returns the westernmost empty square that has a part nearer than the span's clearance to one of
// its wires, and the southernmost of those.
pub fn Flown.first_gap(self, span: Span) -> Square? {
  claim if result is some(square) { not @has(square) }
  claim every place: Position {
    if result is none and could_be_too_close(place, span) { @has(@square_of(place)) }
  }

  area = span.area(span.clearance)
  block = area.in_cells(@size)
  prove every place: Position {
    if area.holds(place) { @square_of(place).is_in(block) }
  }

  @first_gap_in(block, span)
}

// The edges of `block` are counted in squares. Halving it leaves out the land that's far from the
// wires in a few steps, however small the squares are. So the time goes with the squares that are
// full, and not with those that are needed, which may be trillions.
fn Flown.first_gap_in(self, block: Area, span: Span) -> Square? {
  proved require block.west <= block.east and block.south <= block.north
  proved require areas.is_near_grid(@land_of(block))

  claim if result is some(square) { not @has(square) }
  claim every place: Position {
    if result is none and could_be_too_close(place, span) and @square_of(place).is_in(block) {
      @has(@square_of(place))
    }
  }

  if block.west == block.east and block.south == block.north {
    square = Square { column: block.west, row: block.south }
    if @has(square) or not @is_near(block, span) { return none }
    return square
  }

  if not @is_near(block, span) { return none }
  (first, second) = halves(block)
  @first_gap_in(first, span) else @first_gap_in(second, span)
}

fn Flown.is_near(self, block: Area, span: Span) -> Bool {
  proved require areas.is_near_grid(@land_of(block))

  claim every place: Position {
    if could_be_too_close(place, span) and @square_of(place).is_in(block) { result }
  }

  land = @land_of(block)
  span.wires.any(wire => wire.area_distance(land) < span.clearance)
}

fn Flown.land_of(self, block: Area) -> Area {
  Area {
    west: block.west * @size,
    east: (block.east + 1) * @size,
    south: block.south * @size,
    north: (block.north + 1) * @size,
  }
}

spec fn Square.is_in(self, block: Area) -> Bool {
  block.west <= @column <= block.east and block.south <= @row <= block.north
}

// West and east, or for a single column, south and north.
fn halves(block: Area) -> (Area, Area) {
  if block.west < block.east {
    middle = (block.west + block.east).floor_div(2)
    (Area { ..block, east: middle }, Area { ..block, west: middle + 1 })
  } else {
    middle = (block.south + block.north).floor_div(2)
    (Area { ..block, north: middle }, Area { ..block, south: middle + 1 })
  }
}
