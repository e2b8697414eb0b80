// Checks that a wire hangs where the table says, by the points that are labeled wire.
import ./points { Point }
import ./wires { Length, Wire }

// With fewer points than this, the table is trusted.
const min_wire_points = 5

// It takes the wire points along the wire's middle third, and within `width` to either side.
pub type WireCheck {
  pub readonly wire: Wire,
  pub readonly width: Length,
  pub readonly tolerance: Length,
  count: Size,
  nearest: Int?,
}

pub fn WireCheck.new(wire: Wire, width: Length, tolerance: Length) -> WireCheck {
  WireCheck { wire, width, tolerance, count: 0, nearest: none }
}

pub fn WireCheck.add(edit self, point: Point) {
  if point.label is not :wire or not @wire.is_by_middle_third(point.position, @width) { return }
  distance = @wire.clearance(point.position)
  @nearest = min(distance, @nearest else distance)
  @count += 1
}

// If the wire fails the check, returns how far it is from the nearest of its points.
pub fn WireCheck.miss(self) -> Int? {
  distance = try @nearest
  if @count >= min_wire_points and distance > @tolerance { distance } else { none }
}
