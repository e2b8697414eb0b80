// Rectangles on the map, in millimeters.
import ./points { Position, max_coordinate }

// A rectangle on the map, including its edges.
pub data Area { west: Int, east: Int, south: Int, north: Int }

pub fn around(position: Position, margin: Int) -> Area {
  Area {
    west: position.x - margin,
    east: position.x + margin,
    south: position.y - margin,
    north: position.y + margin,
  }
}

// The smallest area that holds both.
pub fn Area.joined(self, other: Area) -> Area {
  Area {
    west: min(@west, other.west),
    east: max(@east, other.east),
    south: min(@south, other.south),
    north: max(@north, other.north),
  }
}

pub fn Area.widened(self, margin: Int) -> Area {
  Area {
    west: @west - margin,
    east: @east + margin,
    south: @south - margin,
    north: @north + margin,
  }
}

pub fn Area.holds(self, position: Position) -> Bool {
  @west <= position.x <= @east and @south <= position.y <= @north
}

// An area may reach past the grid by a corridor and a square, each at most 2,000 km. The proofs
// about floats need some bound on that, and a tenth of the grid is ample.
pub const max_edge = max_coordinate + max_coordinate / 10

pub spec fn is_near_grid(area: Area) -> Bool {
  -max_edge <= min(area.west, area.south) and max(area.east, area.north) <= max_edge
}

// The distance to the nearest part, to the nearest millimeter.
pub fn Area.distance(self, position: Position) -> Int {
  east = F64(gap(@west, @east, position.x, position.x))
  north = F64(gap(@south, @north, position.y, position.y))
  rounded_root(east * east + north * north)
}

// The square of 1e13 mm, which is several times any distance within `max_edge`. Up to here, a
// float's root is off by far less than a millimeter.
pub const max_real_square = 1e26

// The proofs' bound on the square in `Wire.distance`. It takes the steepest slope, the sharpest
// bend and the longest wire together, though no wire has all three.
pub const max_searched_square = 1e59

pub fn rounded_root(square: F64) -> Int {
  claim if 0.0 <= square <= max_real_square { (F64(result) - square.sqrt()).abs() <= 0.51 }

  // A larger square needs no exact root, only one that's still beyond any real distance.
  claim if max_real_square <= square <= max_searched_square { result >= 9_000_000_000_000 }

  (square.sqrt() + 0.5).to_int() else panic("a distance on the grid fits in an Int")
}

// How far apart two ranges are on one axis, which is zero if they touch.
pub fn gap(low: Int, high: Int, other_low: Int, other_high: Int) -> Int {
  max(max(low - other_high, other_low - high), 0)
}

// The part that's inside `bounds`, which it has to touch.
pub fn Area.within(self, bounds: Area) -> Area {
  Area {
    west: max(@west, bounds.west),
    east: min(@east, bounds.east),
    south: max(@south, bounds.south),
    north: min(@north, bounds.north),
  }
}
