// Finds the squares near a span in which no land was measured.
import ./area_index
import ./areas
import ./line { Span }
import ./points { Point, Position }
import ./rounding
import ./squares { Square, SquareRange, SquareSize, square_holding, squares_under }
import ./wires { max_length }

// The sizes that `--square` allows.
pub type FlownSize = SquareSize where it <= max_length

// A tile is a larger square, which holds 8 by 8 of these.
fn tile_of(square: Square) -> Square {
  Square { column: square.column.floor_div(8), row: square.row.floor_div(8) }
}

fn bit_of(square: Square) -> u64 {
  u64(1) << (8 * square.column.floor_mod(8) + square.row.floor_mod(8))
}

// The squares that hold a ground or vegetation point. All the spans share them, so it doesn't
// matter where a point is stored, or whether it is.
pub type Flown {
  pub readonly size: FlownSize,
  // Land that no span could need isn't kept, since a survey may cover far more than the line.
  wanted: area_index.Index,
  // A bit for each square, in tiles of 8 by 8. Every point is looked up here, and with an entry for
  // each square a long line's wouldn't stay in the cache.
  tiles: Map<Square, u64>,
  pub readonly added: ProofOnly<List<Point>>,
}
  // A square is full only if ground or vegetation was really seen in it.
  claim every square: Square {
    if @has(square) { is_seen_in(@added, square, @size) }
  }

pub spec fn is_seen_in(points: [Point], square: Square, size: Int) -> Bool {
  any point in points {
    point.label != :wire
      and square.column * size <= point.position.x < (square.column + 1) * size
      and square.row * size <= point.position.y < (square.row + 1) * size
  }
}

pub fn Flown.new(spans: [Span], size: FlownSize) -> Flown {
  claim result.size == size and result.added.is_empty()

  Flown { size, wanted: line.wanted_land(spans, size), tiles: Map(), added: proof_only([]) }
}

pub fn Flown.square_of(self, position: Position) -> Square { square_holding(position, @size) }

pub fn Flown.has(self, square: Square) -> Bool {
  @tiles.get(tile_of(square)) is some(bits) and (bits & bit_of(square)) != 0
}

pub fn Flown.add(edit self, point: Point) {
  claim @added == old @added + [point]

  @added = proof_only(@added + [point])
  if point.label is :wire { return }
  square = @square_of(point.position)
  if edit @tiles.get(tile_of(square)) is some(bits) {
    bits |= bit_of(square)
  } else if @wanted.covers(point.position) {
    @tiles[tile_of(square)] = bit_of(square)
  }
}

// Whether a tree here would be too close to a wire, by more than rounding could hide.
pub spec fn could_be_too_close(place: Position, span: Span) -> Bool {
  any wire in span.wires {
    wire.distance(place) < span.clearance - rounding.area_to_space
  }
}

// Returns the westernmost empty square that has a part nearer than the span's clearance to one of
// its wires, and the southernmost of those.
pub fn Flown.first_gap(self, span: Span) -> Square? {
  claim if result is some(square) { not @has(square) }
  claim every place: Position {
    if result is none and could_be_too_close(place, span) { @has(@square_of(place)) }
  }

  area = span.area(span.clearance)
  range = squares_under(area, @size)
  prove every place: Position {
    if area.holds(place) { range.has(@square_of(place)) }
  }

  @first_gap_in(range, span)
}

// Halving the range leaves out the land that's far from the wires in a few steps, however small the
// squares are. So the time goes with the squares that are full, and not with those that are needed,
// which may be trillions.
fn Flown.first_gap_in(self, range: SquareRange, span: Span) -> Square? {
  proved require range.has(range.south_west)
  proved require areas.is_near_grid(range.land(@size))

  claim if result is some(square) { not @has(square) }
  claim every place: Position {
    if result is none and could_be_too_close(place, span) and range.has(@square_of(place)) {
      @has(@square_of(place))
    }
  }

  if range.south_west == range.north_east {
    square = range.south_west
    if @has(square) or not @is_near(range, span) { return none }
    return square
  }

  if not @is_near(range, span) { return none }
  (first, second) = range.halves()
  @first_gap_in(first, span) else @first_gap_in(second, span)
}

fn Flown.is_near(self, range: SquareRange, span: Span) -> Bool {
  proved require areas.is_near_grid(range.land(@size))

  claim every place: Position {
    if could_be_too_close(place, span) and range.has(@square_of(place)) { result }
  }

  land = range.land(@size)
  span.wires.any(wire => wire.area_distance(land) < span.clearance)
}
