// Checks that a wire hangs where the table says, by the points that are labeled wire or ground.
import ./points { Coordinate, Point }
import ./wires { Length, Wire }

// With fewer points than this, the table is trusted.
const min_wire_points = 5

// It takes the points along the wire's middle third, and within `width` to either side.
pub type WireCheck {
  pub readonly wire: Wire,
  pub readonly width: Length,
  pub readonly tolerance: Length,
  count: Size,
  nearest: Int?,
  lowest_ground: Coordinate?,
  pub readonly added: ProofOnly<List<Point>>,
}
  claim @count == witness_count(@added, @wire, @width)
  claim (@nearest is none) == (@count == 0)
  claim if @nearest is some(distance) { is_least(distance, @added, @wire, @width) }
  claim if @lowest_ground is some(z) {
    any point in @added { is_footing(point, @wire, @width) and point.position.z == z }
  }
  claim every point in @added {
    if is_footing(point, @wire, @width) { @lowest_ground is some(z) and z <= point.position.z }
  }

// Whether a point has a say in where the wire is.
pub spec fn is_witness(point: Point, wire: Wire, width: Length) -> Bool {
  point.label == :wire and wire.is_by_middle_third(point.position, width)
}

pub spec fn witness_count(points: [Point], wire: Wire, width: Length) -> Int {
  points.count(point => is_witness(point, wire, width))
}

spec fn is_least(distance: Int, points: [Point], wire: Wire, width: Length) -> Bool {
  (any point in points {
    is_witness(point, wire, width) and wire.distance(point.position) == distance
  })
    and every point in points {
      if is_witness(point, wire, width) { distance <= wire.distance(point.position) }
    }
}

pub spec fn is_misplaced(wire: Wire, points: [Point], width: Length, tolerance: Int) -> Bool {
  witness_count(points, wire, width) >= 5 and every point in points {
    if is_witness(point, wire, width) { wire.distance(point.position) > tolerance }
  }
}

// Whether a point has a say in where the ground under the wire is.
pub spec fn is_footing(point: Point, wire: Wire, width: Length) -> Bool {
  point.label == :ground and wire.is_by_middle_third(point.position, width)
}

// Whether there's such ground, and all of it is over half a millimeter above the wire's midpoint.
pub spec fn is_buried(wire: Wire, points: [Point], width: Length) -> Bool {
  (any point in points { is_footing(point, wire, width) }) and every point in points {
    if is_footing(point, wire, width) {
      2 * (point.position.z + wire.sag) > wire.start.z + wire.end.z + 1
    }
  }
}

pub fn WireCheck.new(wire: Wire, width: Length, tolerance: Length) -> WireCheck {
  WireCheck {
    wire,
    width,
    tolerance,
    count: 0,
    nearest: none,
    lowest_ground: none,
    added: proof_only([]),
  }
}

pub fn WireCheck.add(edit self, point: Point) {
  claim @added == old @added + [point]

  @added = proof_only(@added + [point])
  position = point.position
  match point.label {
    :wire => if @wire.is_by_middle_third(position, @width) {
      distance = @wire.distance(position)
      @nearest = min(distance, @nearest else distance)
      @count += 1
    }
    :ground => {
      if @lowest_ground is some(z) and z <= position.z { return }
      if @wire.is_by_middle_third(position, @width) { @lowest_ground = position.z }
    }
    :vegetation => {}
  }
}

// If the wire points show that the wire is misplaced, returns how far it is from the nearest.
pub fn WireCheck.miss(self) -> Int? {
  claim (result is not none) == is_misplaced(@wire, @added, @width, @tolerance)
  claim if result is some(distance) { is_least(distance, @added, @wire, @width) }

  distance = try @nearest
  if @count >= min_wire_points and distance > @tolerance { distance } else { none }
}

// If the wire's midpoint is below the lowest ground, returns by how much.
pub fn WireCheck.depth(self) -> Int? {
  claim (result is not none) == is_buried(@wire, @added, @width)

  depth = (try @lowest_ground) - @wire.midpoint_z()
  if depth > 0 { depth } else { none }
}
