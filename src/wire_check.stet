// Checks that a wire hangs where the table says, by the points that are labeled wire.
import ./points { Point }
import ./wires { Length, Wire }

// With fewer points than this, the table is trusted.
const min_wire_points = 5

// It takes the wire points along the wire's middle third, and within `width` to either side.
pub type WireCheck {
  pub readonly wire: Wire,
  pub readonly width: Length,
  pub readonly tolerance: Length,
  count: Size,
  nearest: Int?,
  pub readonly added: ProofOnly<List<Point>>,
}
  claim @count == witness_count(@added, @wire, @width)
  claim (@nearest is none) == (@count == 0)
  claim if @nearest is some(distance) { is_least(distance, @added, @wire, @width) }

// Whether a point has a say in where the wire is.
pub spec fn is_witness(point: Point, wire: Wire, width: Length) -> Bool {
  point.label == :wire and wire.is_by_middle_third(point.position, width)
}

pub spec fn witness_count(points: [Point], wire: Wire, width: Length) -> Int {
  points.count(point => is_witness(point, wire, width))
}

spec fn is_least(distance: Int, points: [Point], wire: Wire, width: Length) -> Bool {
  (any point in points {
    is_witness(point, wire, width) and wire.clearance(point.position) == distance
  })
    and every point in points {
      if is_witness(point, wire, width) { distance <= wire.clearance(point.position) }
    }
}

pub spec fn is_misplaced(wire: Wire, points: [Point], width: Length, tolerance: Int) -> Bool {
  witness_count(points, wire, width) >= 5 and every point in points {
    if is_witness(point, wire, width) { wire.clearance(point.position) > tolerance }
  }
}

// Whether a point has a say in where the ground under the wire is.
pub spec fn is_footing(point: Point, wire: Wire, width: Length) -> Bool {
  point.label == :ground and wire.is_by_middle_third(point.position, width)
}

// Whether there's such ground, and all of it is over half a millimeter above the wire's midpoint.
pub spec fn is_buried(wire: Wire, points: [Point], width: Length) -> Bool {
  (any point in points { is_footing(point, wire, width) }) and every point in points {
    if is_footing(point, wire, width) {
      2 * (point.position.z + wire.sag) > wire.start.z + wire.end.z + 1
    }
  }
}

pub fn WireCheck.new(wire: Wire, width: Length, tolerance: Length) -> WireCheck {
  WireCheck { wire, width, tolerance, count: 0, nearest: none, added: proof_only([]) }
}

pub fn WireCheck.add(edit self, point: Point) {
  claim @added == old @added + [point]

  @added = proof_only(@added + [point])
  if point.label is not :wire or not @wire.is_by_middle_third(point.position, @width) { return }
  distance = @wire.clearance(point.position)
  @nearest = min(distance, @nearest else distance)
  @count += 1
}

// If the wire fails the check, returns how far it is from the nearest of its points.
pub fn WireCheck.miss(self) -> Int? {
  claim (result is not none) == is_misplaced(@wire, @added, @width, @tolerance)
  claim if result is some(distance) { is_least(distance, @added, @wire, @width) }

  distance = try @nearest
  if @count >= min_wire_points and distance > @tolerance { distance } else { none }
}
