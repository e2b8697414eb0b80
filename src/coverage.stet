// Decides whether the surveys saw enough of the land under a wire to trust that no tree was missed.
import ./points { Coordinate, Point }
import ./wires { Length, Wire }

// Points that are nearer together than this count once. Rounding to another scale moves a point by
// less, so a survey that's delivered twice doesn't count twice.
const min_spacing = 100

pub type MinPoints = Int where it >= 1

// A place on the map.
data Spot { x: Coordinate, y: Coordinate }

fn Spot.crowds(self, other: Spot) -> Bool {
  (@x - other.x).abs() < min_spacing and (@y - other.y).abs() < min_spacing
}

pub type Coverage {
  pub readonly wire: Wire,
  pub readonly width: Length,
  pub readonly min_points: MinPoints,
  // The spots that were measured in each patch. A patch that has enough takes no more.
  spots: Map<Int, List<Spot>>,
  pub readonly added: ProofOnly<List<Point>>,
}
  // A patch's measurements are at least 10 cm apart, where ground or vegetation was really seen.
  claim every _, spots in @spots {
    every later in 0..spots.size {
      every earlier in 0..later {
        is_10_cm_from(spots[earlier], spots[later].x, spots[later].y)
      }
    }
  }
  claim every patch, spots in @spots {
    every spot in spots {
      any point in @added { @measures(point, patch, spot) }
    }
  }
  // While a patch has too few, such a point is only left out if it's nearer than that to one.
  claim every point in @added {
    if point.label != :wire and @wire.patch(point.position, @width) is some(patch) {
      @spots.get(patch) is some(spots)
        and (spots.size >= @min_points
          or spots.any(spot => not is_10_cm_from(spot, point.position.x, point.position.y)))
    }
  }

spec fn is_10_cm_from(spot: Spot, x: Int, y: Int) -> Bool {
  not (-100 < spot.x - x < 100 and -100 < spot.y - y < 100)
}

spec fn Coverage.measures(self, point: Point, patch: Int, spot: Spot) -> Bool {
  point.label != :wire
    and @wire.patch(point.position, @width) == patch
    and point.position.x == spot.x
    and point.position.y == spot.y
}

pub fn Coverage.new(wire: Wire, width: Length, min_points: MinPoints) -> Coverage {
  claim every patch: Int { result.measurements(patch) == 0 }

  Coverage { wire, width, min_points, spots: Map(), added: proof_only([]) }
}

pub fn Coverage.measurements(self, patch: Int) -> Size { @spots.get(patch)?.size else 0 }

pub fn Coverage.add(edit self, point: Point) {
  // A point counts at most once, only where it lies, and never if it's a return from a wire.
  claim every patch: Int {
    @measurements(patch) == (old self).measurements(patch)
      or (@measurements(patch) == (old self).measurements(patch) + 1
        and @wire.patch(point.position, @width) == patch
        and point.label != :wire)
  }

  claim @added == old @added + [point]

  @added = proof_only(@added + [point])
  if point.label is :wire { return }
  patch = @wire.patch(point.position, @width) else return
  spot = Spot { x: point.position.x, y: point.position.y }
  edit spots = @spots.get_or_insert(patch, [])
  if spots.size < @min_points and not spots.any(known => known.crowds(spot)) { spots.push(spot) }
}

// How many patches have too few measurements.
pub fn Coverage.thin_patches(self) -> Size {
  claim (result == 0)
    == every patch in 0..@wire.patch_count() { @measurements(patch) >= @min_points }

  var thin = 0
  for patch in 0..@wire.patch_count() {
    if @measurements(patch) < @min_points { thin += 1 }
  }

  thin
}
