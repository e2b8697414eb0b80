// The shape of a hanging wire, and distances from it. It works in floats, and answers in Ints.
part proofs/wires

import ./areas { Area, is_near_grid, max_edge, max_real_square, max_searched_square, rounded_root }
import ./bundles { Block }
import ./points { Coordinate, Position }
import ./rounding

// 2,000 km, which is about as far as a span file's records can reach from their pole.
pub const max_length = 2_000_000_000

const max_patch_length = 5000.0

pub type Length = Int where 0 <= it <= max_length

// A parabola from `start` to `end`, whose middle is `sag` below the straight line between them.
pub type Wire {
  pub readonly name: Text,
  pub readonly start: Position,
  pub readonly end: Position,
  pub readonly sag: Length,
  heading: Heading,
  // After a distance d on the map, the wire is `start_slope * d + bend * d * d` above its start.
  start_slope: F64,
  bend: F64,
  stretches: Stretches,
}
  // Its heading leads from its start to its end, which were each rounded to the grid.
  claim @heading.leads(@start, @end, tolerance: 1.01)
  claim @start_slope.abs() <= 3e12 and 0.0 <= @bend <= 1e10
  // Its slope and its bend are those of that parabola.
  claim fits(@start_slope, @bend, @heading.length, F64(@end.z - @start.z), F64(@sag))

type Stretches = Int where 1 <= it <= max_length

// The way from one place to another on the map, as a unit vector and a length.
type Heading { east: F64, north: F64, length: F64 }
  claim @east.abs() <= 1.001 and @north.abs() <= 1.001 and 0.9 <= @length <= F64(max_length)
  claim (@east * @east + @north * @north - 1.0).abs() <= 1e-14

// A position as it's seen from a wire's start, looking toward its end.
type Relative { ahead: F64, right: F64, up: F64 }

// Returns none if the two are at one place on the map, or more than `max_length` apart.
fn heading(from: Position, to: Position) -> Heading? {
  claim if result is some(way) { way.leads(from, to, tolerance: 0.001) }

  (east, north) = (F64(to.x - from.x), F64(to.y - from.y))
  length = (east * east + north * north).sqrt()
  if length == 0.0 or length > F64(max_length) { return none }

  proof no_tiny_length(to.x - from.x, to.y - from.y)
  Heading { east: east / length, north: north / length, length }
}

fn Heading.step_right(self, position: Position, distance: Int) -> Position? {
  claim if result is some(moved) {
    (F64(moved.x - position.x) - @north * F64(distance)).abs() <= 0.502
      and (F64(moved.y - position.y) - -(@east * F64(distance))).abs() <= 0.502
  }

  x = (F64(position.x) + @north * F64(distance)).round()
  y = (F64(position.y) - @east * F64(distance)).round()
  Position {
    x: try Coordinate.of(try x.to_int()),
    y: try Coordinate.of(try y.to_int()),
    z: position.z,
  }
}

// Hangs a wire `offset` to the right of the line between two places. Returns none if they're at one
// place on the map, or too far apart, or if the wire would be off the grid.
pub fn hang(name: Str, from: Position, to: Position, offset: Int, sag: Length) -> Wire? {
  way = try heading(from, to)
  start = try way.step_right(from, offset)
  end = try way.step_right(to, offset)

  spec (step_east, step_north) = (way.north * F64(offset), -(way.east * F64(offset)))
  proof ends_move_together((from.x, to.x), (start.x, end.x), step_east, way.east * way.length)
  proof shape_fits(to.z - from.z, sag, way.length)
  proof ends_move_together((from.y, to.y), (start.y, end.y), step_north, way.north * way.length)
  Wire {
    name,
    start,
    end,
    sag,
    heading: way,
    start_slope: F64(to.z - from.z - 4 * sag) / way.length,
    bend: F64(4 * sag) / (way.length * way.length),
    stretches: (way.length / max_patch_length).ceil().to_int(1, max_length)
      else panic("a heading's length is above zero, and at most max_length"),
  }
}

pub spec fn is_between(place: Int, one: Int, other: Int, margin: Int) -> Bool {
  min(one, other) - margin <= place <= max(one, other) + margin
}

// The distance from the wire as seen from above, to the nearest millimeter.
pub fn Wire.map_distance(self, position: Position) -> Int {
  claim never panics

  // So a rectangle around the ends holds every position that's this near.
  claim is_between(position.x, @start.x, @end.x, result + rounding.around_ends)
  claim is_between(position.y, @start.y, @end.y, result + rounding.around_ends)

  seen = @relative(position)
  past_end = @past_end(seen)
  proof no_nearer_than_its_ends(self, position)
  rounded_root(past_end * past_end + seen.right * seen.right)
}

pub spec fn Wire.is_inside(self, area: Area) -> Bool {
  area.west <= min(@start.x, @end.x) - rounding.around_ends
    and area.east >= max(@start.x, @end.x) + rounding.around_ends
    and area.south <= min(@start.y, @end.y) - rounding.around_ends
    and area.north >= max(@start.y, @end.y) + rounding.around_ends
}

fn Wire.past_end(self, seen: Relative) -> F64 {
  seen.ahead - seen.ahead.clamp(0.0, @heading.length)
}

// The distance to the nearest part of an area as seen from above, to the nearest millimeter.
pub fn Wire.area_distance(self, area: Area) -> Int {
  // No place in the area is nearer, except that the two may be rounded different ways.
  claim every position: Position {
    if is_near_grid(area) and area.holds(position) {
      result <= @map_distance(position) + rounding.area_to_map
    }
  } by {
    no_place_in_area_is_nearer(self, area, position)
  }

  rounded_root(@squared_gap_to(area))
}

// A distance in space that no part of a block is nearer than, except by rounding.
pub fn Wire.block_distance(self, block: Block) -> Int {
  up = F64(areas.gap(@bottom(), @top(), block.bottom, block.top))
  rounded_root(@squared_gap_to(block.area) + up * up)
}

// The whole wire is between these heights.
fn Wire.bottom(self) -> Int { min(@start.z, @end.z) - @sag - rounding.around_heights }
fn Wire.top(self) -> Int { max(@start.z, @end.z) + rounding.around_heights }

fn Wire.squared_gap_to(self, area: Area) -> F64 {
  east = Extent { low: F64(area.west - @start.x), high: F64(area.east - @start.x) }
  north = Extent { low: F64(area.south - @start.y), high: F64(area.north - @start.y) }
  @heading.squared_gap_beyond(0.0, outward: -1.0, east, north)
    else @heading.squared_gap_beyond(@heading.length, outward: 1.0, east, north)
    else @heading.squared_gap_beside(east, north)
}

// How far an area reaches on one axis, measured from a wire's start.
type Extent { low: F64, high: F64 }

// The step from `place` to the nearest part of the extent.
fn Extent.gap_from(self, place: F64) -> F64 { place.clamp(@low, @high) - place }

fn Extent.times(self, factor: F64) -> Extent {
  Extent { low: min(@low * factor, @high * factor), high: max(@low * factor, @high * factor) }
}

// Returns none unless the end at `ahead` is the wire's nearest place to the area, which it is if
// the shortest way from there leads away from the wire.
fn Heading.squared_gap_beyond(self, ahead: F64, outward: F64, east: Extent, north: Extent) -> F64? {
  (x, y) = (east.gap_from(ahead * @east), north.gap_from(ahead * @north))
  if (x * @east + y * @north) * outward >= 0.0 { x * x + y * y } else { none }
}

// This is for a wire that passes the area, or crosses it.
fn Heading.squared_gap_beside(self, east: Extent, north: Extent) -> F64 {
  (plus, minus) = (east.times(@north), north.times(@east))
  right = Extent { low: plus.low - minus.high, high: plus.high - minus.low }.gap_from(0.0)
  right * right
}

// The shortest distance in space to any part of the wire, to the nearest millimeter.
pub fn Wire.distance(self, position: Position) -> Int {
  claim never panics
  claim terminates

  // So nothing that's too close to a wire can be outside a corridor that's as wide.
  claim result >= @map_distance(position) - rounding.map_to_space

  seen = @relative(position)

  // Above a deep sag, each half of the wire has a nearest place of its own.
  from_start = @least_squared_gap(seen, from: 0.0, inward: 1.0)
  from_end = @least_squared_gap(seen, from: @heading.length, inward: -1.0)
  proof roots_keep_order(@past_end(seen), min(from_start, from_end), seen.right)
  rounded_root(min(from_start, from_end) + seen.right * seen.right)
}

// Walks in from one end of the wire to the first place that's nearest to `seen` in the wire's own
// plane, and returns the square of that distance.
//
// It's Newton's method, on the derivative of the square. That's a cubic, which is concave before
// the parabola's lowest place and convex after it, so no step passes a minimum in the half that
// it's in.
fn Wire.least_squared_gap(self, seen: Relative, from: F64, inward: F64) -> F64 {
  proved require seen.is_in_range() and 0.0 <= from <= @heading.length
  proved require inward == 1.0 or inward == -1.0

  claim is_at_least_square_of(result, @past_end(seen))
  claim @is_beyond_gaps(result, seen)
  claim if from == 0.0 { result <= 4e25 }

  var ahead = from, least = F64.infinity()
  while 0.0 <= ahead <= @heading.length {
    decreases floats_left(ahead, inward)
    invariant (least == F64.infinity() and ahead == from)
      or is_at_least_square_of(least, @past_end(seen))
    invariant (least == F64.infinity() and ahead == from) or @is_beyond_gaps(least, seen)
    invariant from != 0.0 or least <= 4e25 or (least == F64.infinity() and ahead == from)

    slope = @start_slope + 2.0 * @bend * ahead
    gap_ahead = ahead - seen.ahead
    gap_up = (@start_slope + @bend * ahead) * ahead - seen.up
    proof no_place_is_nearer(self, seen, ahead, gap_up)
    proof no_place_is_nearer_in_height(self, seen, ahead)
    least = min(least, gap_ahead * gap_ahead + gap_up * gap_up)

    curvature = 1.0 + slope * slope + 2.0 * @bend * gap_up
    if curvature <= 0.0 { break }
    next = ahead - (gap_ahead + gap_up * slope) / curvature

    // On a steep wire, a short step on the map is a long one along the wire.
    if (next - ahead) * inward * (1.0 + slope.abs()) < 0.001 { break }
    proof steps_inward(ahead, next, inward, slope)
    ahead = next
  }

  least
}

// The land under a wire is cut into equal stretches, and each has a left patch and a right one.
pub fn Wire.patch_count(self) -> Size { 2 * @stretches }

// Returns the patch that a position is in, if it's beside the wire and within `width` of it.
pub fn Wire.patch(self, position: Position, width: Length) -> Size? {
  seen = @relative(position)
  if not (0.0 <= seen.ahead < @heading.length and seen.right.abs() <= F64(width)) { return none }

  stretch = try (seen.ahead * F64(@stretches) / @heading.length).to_int(0, @stretches - 1)
  2 * stretch + Int(seen.right >= 0.0)
}

// Whether a position is along the wire's middle third and within `width` to either side, as seen
// from above. The edges are included, after each distance is rounded to the millimeter.
pub fn Wire.is_by_middle_third(self, position: Position, width: Length) -> Bool {
  third = @heading.length / 3.0
  third.round() <= @relative(position).ahead.round() <= (2.0 * third).round()
    and @map_distance(position) <= width
}

// It's rounded to the millimeter, with halves going up.
pub fn Wire.midpoint_z(self) -> Int { (@start.z + @end.z + 1).floor_div(2) - @sag }

pub type Side = left | right

// Where a position is against a line, as seen from above. `along` is a distance on it.
pub data Place { side: Side, along: Int }

// Places a position against the line from `pole` that has this wire's direction and length. It's
// rounded to the millimeter first, and a position that's then on the line is to its right.
pub fn Wire.place_from(self, pole: Position, position: Position) -> Place {
  claim never panics

  seen = @heading.relative(pole, position)
  along = seen.ahead.clamp(0.0, @heading.length).round().to_int()
    else panic("a heading's length fits in an Int")
  Place { side: if seen.right.round() < 0.0 { :left } else { :right }, along }
}

fn Wire.relative(self, position: Position) -> Relative { @heading.relative(@start, position) }

fn Heading.relative(self, start: Position, position: Position) -> Relative {
  claim result.is_in_range()

  (east, north) = (F64(position.x - start.x), F64(position.y - start.y))
  Relative {
    ahead: east * @east + north * @north,
    right: east * @north - north * @east,
    up: F64(position.z - start.z),
  }
}
