// The lowest ground in each square near the line, which a tree's height is measured from.
import ./area_index
import ./line { Span }
import ./points { Coordinate, Point, Position }
import ./rounding
import ./squares { Square, SquareSize, square_holding }

// It keeps only the squares where a tree could be too close. A slanted span's rectangle holds far
// more than those, so `wanted` just says which spans to measure from.
pub type Terrain {
  spans: List<Span>,
  size: SquareSize,
  wanted: area_index.Index,
  lowest: Map<Square, Coordinate>,
}

pub fn Terrain.new(spans: [Span], size: SquareSize) -> Terrain {
  Terrain { spans, size, wanted: line.wanted_land(spans, size), lowest: Map() }
}

pub fn Terrain.add(edit self, point: Point) {
  if point.label is not :ground { return }
  square = square_holding(point.position, @size)
  if edit @lowest.get(square) is some(z) {
    z = min(z, point.position.z)
  } else if @needs_square_of(point.position) {
    @lowest[square] = point.position.z
  }
}

fn Terrain.needs_square_of(self, position: Position) -> Bool {
  land = square_holding(position, @size).land(@size)
  @wanted.candidates(position).any(span => {
    reach = @spans[span].clearance + rounding.area_to_space
    @wanted.areas[span].holds(position)
      and @spans[span].wires.any(wire => wire.area_distance(land) < reach)
  })
}

// The height of a tree that's too close, or none if its square has no ground.
pub fn Terrain.height(self, tree: Position) -> Int? {
  tree.z - try @lowest.get(square_holding(tree, @size))
}
