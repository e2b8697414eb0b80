// Decides whether the surveys saw enough of the land under a wire to trust that no tree was missed.
import ./points { Point, Position }
import ./wires { Length, Wire }

// Points in one square of this size count once, so a survey that's delivered twice adds nothing.
const square_size = 100

pub type MinPoints = Int where it >= 1

pub type Coverage {
  pub readonly wire: Wire,
  pub readonly width: Length,
  pub readonly min_points: MinPoints,
  // The squares that were measured in each patch. A patch that has enough takes no more.
  squares: Map<Int, List<(Int, Int)>>,
}

pub fn Coverage.new(wire: Wire, width: Length, min_points: MinPoints) -> Coverage {
  claim every patch: Int { result.measurements(patch) == 0 }

  Coverage { wire, width, min_points, squares: Map() }
}

pub fn Coverage.measurements(self, patch: Int) -> Size { @squares.get(patch)?.size else 0 }

pub fn Coverage.add(edit self, point: Point) {
  // A point counts at most once, only where it lies, and never if it's a return from a wire.
  claim every patch: Int {
    @measurements(patch) == (old self).measurements(patch)
      or (@measurements(patch) == (old self).measurements(patch) + 1
        and @wire.patch(point.position, @width) == patch
        and point.label != :wire)
  }

  if point.label is :wire { return }
  patch = @wire.patch(point.position, @width) else return
  square = (point.position.x.floor_div(square_size), point.position.y.floor_div(square_size))
  edit squares = @squares.get_or_insert(patch, [])
  if squares.size < @min_points and not squares.has(square) { squares.push(square) }
}

// How many patches have too few measurements.
pub fn Coverage.thin_patches(self) -> Size {
  claim (result == 0)
    == every patch in 0..@wire.patch_count() { @measurements(patch) >= @min_points }

  var thin = 0
  for patch in 0..@wire.patch_count() {
    if @measurements(patch) < @min_points { thin += 1 }
  }

  thin
}
