// Decides whether the surveys saw enough of the land under a wire to trust that no tree was missed.
import ./points { Point, Position }
import ./wires { Length, Wire }

// Points in one square of this size count once, so a survey that's delivered twice adds nothing.
const square_size = 100

pub type MinPoints = Int where it >= 1

// By its column and row.
type Square = (Int, Int)

pub type Coverage {
  pub readonly wire: Wire,
  pub readonly width: Length,
  pub readonly min_points: MinPoints,
  // The squares that were measured in each patch. A patch that has enough takes no more.
  squares: Map<Int, List<Square>>,
  pub readonly added: ProofOnly<List<Point>>,
}
  // Each measurement is a different 10 cm square, where ground or vegetation was really seen.
  claim every _, squares in @squares {
    every later in 0..squares.size {
      every earlier in 0..later { squares[earlier] != squares[later] }
    }
  }
  claim every patch, squares in @squares {
    every square in squares {
      any point in @added { @measures(point, patch, square) }
    }
  }
  // No such point is left out while its patch has too few.
  claim every point in @added {
    if point.label != :wire and @wire.patch(point.position, @width) is some(patch) {
      @squares.get(patch) is some(squares)
        and (squares.size >= @min_points or squares.any(square => lies_in(point.position, square)))
    }
  }

spec fn lies_in(position: Position, square: Square) -> Bool {
  0 <= position.x - 100 * square.0 < 100 and 0 <= position.y - 100 * square.1 < 100
}

spec fn Coverage.measures(self, point: Point, patch: Int, square: Square) -> Bool {
  point.label != :wire
    and @wire.patch(point.position, @width) == patch
    and lies_in(point.position, square)
}

pub fn Coverage.new(wire: Wire, width: Length, min_points: MinPoints) -> Coverage {
  claim every patch: Int { result.measurements(patch) == 0 }

  Coverage { wire, width, min_points, squares: Map(), added: proof_only([]) }
}

pub fn Coverage.measurements(self, patch: Int) -> Size { @squares.get(patch)?.size else 0 }

pub fn Coverage.add(edit self, point: Point) {
  // A point counts at most once, only where it lies, and never if it's a return from a wire.
  claim every patch: Int {
    @measurements(patch) == (old self).measurements(patch)
      or (@measurements(patch) == (old self).measurements(patch) + 1
        and @wire.patch(point.position, @width) == patch
        and point.label != :wire)
  }

  claim @added == old @added + [point]

  @added = proof_only(@added + [point])
  if point.label is :wire { return }
  patch = @wire.patch(point.position, @width) else return
  square = (point.position.x.floor_div(square_size), point.position.y.floor_div(square_size))
  edit squares = @squares.get_or_insert(patch, [])
  if squares.size < @min_points and not squares.has(square) { squares.push(square) }
}

// How many patches have too few measurements.
pub fn Coverage.thin_patches(self) -> Size {
  claim (result == 0)
    == every patch in 0..@wire.patch_count() { @measurements(patch) >= @min_points }

  var thin = 0
  for patch in 0..@wire.patch_count() {
    if @measurements(patch) < @min_points { thin += 1 }
  }

  thin
}
