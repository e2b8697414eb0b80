// Why rounding can't spoil the claims on a wire's distances. Each tolerance is in millimeters, and
// is enough for the far corners of the grid.
part of wires

// Going `length` this way from `from` ends at `to`, to within `tolerance` on each axis.
spec fn Heading.leads(self, from: Position, to: Position, tolerance: F64) -> Bool {
  (@east * @length - F64(to.x - from.x)).abs() <= tolerance
    and (@north * @length - F64(to.y - from.y)).abs() <= tolerance
}

spec fn Relative.is_in_range(self) -> Bool {
  @ahead.abs() <= 4.1e12 and @right.abs() <= 4.1e12 and @up.abs() <= 4.1e12
}

// Two places on the grid are the same, or about a millimeter apart at least.
proof fn no_tiny_length(columns: Int, rows: Int) {
  require columns.abs() <= 2_000_000_000_000, rows.abs() <= 2_000_000_000_000

  spec east = F64(columns)
  spec north = F64(rows)
  spec length = (east * east + north * north).sqrt()
  claim length == 0.0 or length >= 0.9
}

// On one axis, a wire's ends took the same step from their poles, so they're as far apart as those.
proof fn ends_move_together(
  poles: (Coordinate, Coordinate),
  ends: (Coordinate, Coordinate),
  step: F64,
  run: F64,
) {
  require (run - F64(poles.1 - poles.0)).abs() <= 0.001
  require (F64(ends.0 - poles.0) - step).abs() <= 0.502
  require (F64(ends.1 - poles.1) - step).abs() <= 0.502

  claim (run - F64(ends.1 - ends.0)).abs() <= 1.01
}

// A position is reached by going along the wire, and then a gap whose length is the map distance.
// On each axis, the first part stays between the wire's ends, and the second is within that length.
proof fn no_nearer_than_its_ends(wire: Wire, position: Position) {
  spec seen = wire.relative(position)
  spec past_end = wire.past_end(seen)
  spec square = past_end * past_end + seen.right * seen.right
  spec distance = rounded_root(square)
  claim is_between(position.x, wire.start.x, wire.end.x, distance + rounding.around_ends)
  claim is_between(position.y, wire.start.y, wire.end.y, distance + rounding.around_ends)

  spec way = wire.heading
  spec along = seen.ahead.clamp(0.0, way.length)
  spec gap_east = past_end * way.east + seen.right * way.north
  spec gap_north = past_end * way.north - seen.right * way.east
  parts_add_up(way, F64(position.x - wire.start.x), F64(position.y - wire.start.y), along)
  no_side_is_longer(way, past_end, seen.right)
  stays_between_ends(way.east, along, way.length, F64(wire.end.x - wire.start.x))
  stays_between_ends(way.north, along, way.length, F64(wire.end.y - wire.start.y))
  on_one_axis(position.x, wire.start.x, wire.end.x, along * way.east, gap_east, square)
  on_one_axis(position.y, wire.start.y, wire.end.y, along * way.north, gap_north, square)
}

proof fn parts_add_up(way: Heading, east: F64, north: F64, along: F64) {
  require east.abs() <= 2e12, north.abs() <= 2e12, 0.0 <= along <= 2e9

  spec past_end = east * way.east + north * way.north - along
  spec right = east * way.north - north * way.east
  claim (along * way.east + (past_end * way.east + right * way.north) - east).abs() <= 0.1
  claim (along * way.north + (past_end * way.north - right * way.east) - north).abs() <= 0.1
}

proof fn no_side_is_longer(way: Heading, ahead: F64, right: F64) {
  require ahead.abs() <= 5e12, right.abs() <= 5e12

  spec square = ahead * ahead + right * right
  spec east = ahead * way.east + right * way.north
  spec north = ahead * way.north - right * way.east
  claim east.abs() <= square.sqrt() + 0.3 and north.abs() <= square.sqrt() + 0.3

  prove (east * east + north * north - square).abs() <= square * 3e-14 + 1e-6
  root_of_square(east, square)
  root_of_square(north, square)
}

proof fn root_of_square(side: F64, square: F64) {
  require side.abs() <= 2e13,
    0.0 <= square <= max_real_square,
    side * side <= square * (1.0 + 4e-14) + 1e-6

  claim side.abs() <= square.sqrt() + 0.3
}

proof fn stays_between_ends(rate: F64, along: F64, length: F64, run: F64) {
  require rate.abs() <= 1.001, 0.0 <= along <= length <= 2e9, (rate * length - run).abs() <= 1.01

  claim min(0.0, run) - 1.02 <= along * rate <= max(0.0, run) + 1.02
}

proof fn on_one_axis(
  place: Coordinate,
  start: Coordinate,
  end: Coordinate,
  along: F64,
  gap: F64,
  square: F64,
) {
  require min(0.0, F64(end - start)) - 1.02 <= along <= max(0.0, F64(end - start)) + 1.02
  require (along + gap - F64(place - start)).abs() <= 0.1
  require 0.0 <= square <= max_real_square, gap.abs() <= square.sqrt() + 0.3

  claim is_between(place, start, end, rounded_root(square) + rounding.around_ends)
}

spec fn is_at_least_square_of(square: F64, side: F64) -> Bool {
  0.0 <= square <= 1e58 and side * side * (1.0 - 1e-14) - 1e-6 <= square
}

// No place on the wire is nearer to `seen` than the end that it's beyond is on the map.
proof fn no_place_is_nearer(wire: Wire, seen: Relative, ahead: F64, gap_up: F64) {
  require seen.is_in_range(), 0.0 <= ahead <= wire.heading.length, gap_up.abs() <= 5e28

  spec gap_ahead = ahead - seen.ahead
  claim is_at_least_square_of(gap_ahead * gap_ahead + gap_up * gap_up, wire.past_end(seen))

  squares_keep_order(wire.past_end(seen).abs(), gap_ahead.abs(), gap_up)
}

proof fn squares_keep_order(less: F64, more: F64, up: F64) {
  require 0.0 <= less <= more * (1.0 + 1e-15) + 1e-30, 0.0 <= more <= 5e12, up.abs() <= 5e28

  claim is_at_least_square_of(more * more + up * up, less)
}

proof fn roots_keep_order(past_end: F64, square: F64, right: F64) {
  require past_end.abs() <= 5e12, right.abs() <= 5e12, is_at_least_square_of(square, past_end)

  spec on_map = past_end * past_end + right * right
  spec in_space = square + right * right
  claim if rounded_root(in_space) returns distance {
    rounded_root(on_map) <= distance + rounding.map_to_space
  }

  prove on_map.sqrt() <= in_space.sqrt() + 0.3
}

// A walk along a wire only goes one way, so it runs out of floats to stand on.
spec fn floats_left(ahead: F64, inward: F64) -> Int {
  if not (0.0 <= ahead <= 2e9) { return 0 }
  below = Int(ahead.abs().bits())
  if inward > 0.0 { (1 << 63) - below } else { 1 + below }
}

proof fn steps_inward(ahead: F64, next: F64, inward: F64, slope: F64) {
  require 0.0 <= ahead <= 2e9, slope.abs() <= 1e20, inward == 1.0 or inward == -1.0
  require not ((next - ahead) * inward * (1.0 + slope.abs()) < 0.001)

  claim 0 <= floats_left(next, inward) < floats_left(ahead, inward)

  if 0.0 <= next <= 2e9 {
    prove if inward > 0.0 { ahead < next } else { next < ahead }
  }
}

spec fn Extent.holds(self, place: F64) -> Bool {
  -2.2e12 <= @low <= place <= @high <= 2.2e12 and place.abs() <= 2e12
}

// The square of the distance on the map to a place that's measured from the wire's start.
spec fn Heading.squared_distance(self, x: F64, y: F64) -> F64 {
  ahead = x * @east + y * @north
  past_end = ahead - ahead.clamp(0.0, @length)
  right = x * @north - y * @east
  past_end * past_end + right * right
}

spec fn is_no_farther(square: F64, other: F64) -> Bool {
  0.0 <= square <= max_real_square
    and 0.0 <= other <= max_real_square
    and square.sqrt() <= other.sqrt() + 0.96
}

// Each way of measuring to an area gives a lower bound, so it doesn't matter which one is used.
proof fn no_place_in_area_is_nearer(wire: Wire, area: Area, position: Position) {
  require is_near_grid(area), area.holds(position)

  spec way = wire.heading
  spec (x, y) = (F64(position.x - wire.start.x), F64(position.y - wire.start.y))
  claim is_no_farther(wire.squared_gap_to(area), way.squared_distance(x, y))
  claim rounded_root(wire.squared_gap_to(area))
    <= wire.map_distance(position) + rounding.area_to_map

  spec east = Extent { low: F64(area.west - wire.start.x), high: F64(area.east - wire.start.x) }
  spec north = Extent { low: F64(area.south - wire.start.y), high: F64(area.north - wire.start.y) }
  none_beyond_is_nearer(way, 0.0, -1.0, east, north, x, y)
  none_beyond_is_nearer(way, way.length, 1.0, east, north, x, y)
  none_beside_is_nearer(way, east, north, x, y)
  rounds_no_farther(wire.squared_gap_to(area), way.squared_distance(x, y))
}

proof fn rounds_no_farther(square: F64, other: F64) {
  require is_no_farther(square, other)

  claim rounded_root(square) <= rounded_root(other) + rounding.area_to_map
}

proof fn none_beside_is_nearer(way: Heading, east: Extent, north: Extent, x: F64, y: F64) {
  require east.holds(x), north.holds(y)

  claim is_no_farther(way.squared_gap_beside(east, north), way.squared_distance(x, y))

  spec (plus, minus) = (east.times(way.north), north.times(way.east))
  spec gap = Extent { low: plus.low - minus.high, high: plus.high - minus.low }.gap_from(0.0)
  spec ahead = x * way.east + y * way.north
  products_stay_between(east, x, way.north)
  products_stay_between(north, y, way.east)
  one_side_is_no_longer(gap, ahead - ahead.clamp(0.0, way.length), x * way.north - y * way.east)
}

proof fn products_stay_between(extent: Extent, place: F64, factor: F64) {
  require extent.holds(place), factor.abs() <= 1.001

  spec scaled = extent.times(factor)
  claim -2.3e12 <= scaled.low <= scaled.high <= 2.3e12
  claim scaled.low - 0.01 <= place * factor <= scaled.high + 0.01
}

proof fn one_side_is_no_longer(gap: F64, ahead: F64, right: F64) {
  require ahead.abs() <= 5e12, right.abs() <= 5e12, gap.abs() <= right.abs() + 0.1

  claim is_no_farther(gap * gap, ahead * ahead + right * right)

  root_of_square(right, ahead * ahead + right * right)
  prove (gap * gap).sqrt() <= gap.abs() + 0.1
}

// Seen along the shortest way from an end to the area, the whole area is at least that far ahead,
// and no part of the wire is ahead at all.
proof fn none_beyond_is_nearer(
  way: Heading,
  end: F64,
  outward: F64,
  east: Extent,
  north: Extent,
  x: F64,
  y: F64,
) {
  require east.holds(x), north.holds(y)
  require (end == 0.0 and outward == -1.0) or (end == way.length and outward == 1.0)

  claim if way.squared_gap_beyond(end, outward, east, north) is some(square) {
    is_no_farther(square, way.squared_distance(x, y))
  }

  spec (gap_x, gap_y) = (east.gap_from(end * way.east), north.gap_from(end * way.north))
  spec shortest = (gap_x * gap_x + gap_y * gap_y).sqrt()
  spec ahead = x * way.east + y * way.north
  spec along = ahead.clamp(0.0, way.length)
  prove gap_x.abs() <= 2.3e12 and gap_y.abs() <= 2.3e12
  prove 0.0 <= gap_x * gap_x + gap_y * gap_y <= max_real_square
  prove 0.0 <= way.squared_distance(x, y) <= max_real_square
  if shortest >= 0.9 and (gap_x * way.east + gap_y * way.north) * outward >= 0.0 {
    points_outward(way, gap_x, gap_y, outward)
    spec toward = Heading { east: gap_x / shortest, north: gap_y / shortest, length: 1.0 }
    lies_further_on(east, x, end * way.east, toward.east)
    lies_further_on(north, y, end * way.north, toward.north)
    lies_behind(way, toward, along, end, outward)
    no_shadow_is_longer(way, toward, x, y, along)
    shadows_add_up(way, toward, (x, y), (gap_x, gap_y), along, end)
    spec to_area = toward.east * gap_x + toward.north * gap_y
    spec to_place = toward.east * (x - along * way.east) + toward.north * (y - along * way.north)
    in_a_row(shortest, to_area, to_place, way.squared_distance(x, y).sqrt())
  }
}

proof fn in_a_row(shortest: F64, to_area: F64, to_place: F64, distance: F64) {
  require 0.0 <= shortest <= 1e13, 0.0 <= distance <= 1e13
  require to_area >= shortest - 0.02, to_place >= to_area - 0.07, to_place <= distance + 0.85

  claim shortest <= distance + 0.96
}

proof fn points_outward(way: Heading, x: F64, y: F64, outward: F64) {
  require x.abs() <= 2.3e12, y.abs() <= 2.3e12, outward == 1.0 or outward == -1.0
  require (x * x + y * y).sqrt() >= 0.9, (x * way.east + y * way.north) * outward >= 0.0

  spec length = (x * x + y * y).sqrt()
  spec (east, north) = (x / length, y / length)
  claim east.abs() <= 1.001 and north.abs() <= 1.001
  claim (east * east + north * north - 1.0).abs() <= 1e-14
  claim (x <= 0.0 or east >= 0.0) and (x >= 0.0 or east <= 0.0) and (x != 0.0 or east == 0.0)
  claim (y <= 0.0 or north >= 0.0) and (y >= 0.0 or north <= 0.0) and (y != 0.0 or north == 0.0)
  claim east * x + north * y >= length - 0.02
  claim (east * way.east + north * way.north) * outward >= -1e-12
}

proof fn lies_further_on(extent: Extent, place: F64, from: F64, rate: F64) {
  spec gap = extent.gap_from(from)

  require extent.holds(place), from.abs() <= 3e9, rate.abs() <= 1.001
  require (gap <= 0.0 or rate >= 0.0)
    and (gap >= 0.0 or rate <= 0.0)
    and (gap != 0.0 or rate == 0.0)

  claim rate * (place - from) >= rate * gap - 0.02
}

proof fn lies_behind(way: Heading, toward: Heading, along: F64, end: F64, outward: F64) {
  require 0.0 <= along <= way.length
  require (end == 0.0 and outward == -1.0) or (end == way.length and outward == 1.0)
  require (toward.east * way.east + toward.north * way.north) * outward >= -1e-12

  claim (end - along) * (toward.east * way.east + toward.north * way.north) >= -0.01
}

// The gap from a place on the wire to (x, y) looks no longer from any direction than it is.
proof fn no_shadow_is_longer(way: Heading, toward: Heading, x: F64, y: F64, along: F64) {
  require x.abs() <= 2e12, y.abs() <= 2e12, 0.0 <= along <= 2e9

  spec (past_end, right) = (x * way.east + y * way.north - along, x * way.north - y * way.east)
  spec square = past_end * past_end + right * right
  claim toward.east * (x - along * way.east) + toward.north * (y - along * way.north)
    <= square.sqrt() + 0.85

  spec east = past_end * way.east + right * way.north
  spec north = past_end * way.north - right * way.east
  parts_add_up(way, x, y, along)
  turning_keeps_length(way, past_end, right)
  no_side_is_longer(toward, east, north)
  close_shadows(toward.east, x - along * way.east, east)
  close_shadows(toward.north, y - along * way.north, north)
}

proof fn close_shadows(rate: F64, one: F64, other: F64) {
  require rate.abs() <= 1.001, one.abs() <= 3e12, (one - other).abs() <= 0.11

  claim rate * one <= other * rate + 0.115
}

proof fn turning_keeps_length(way: Heading, ahead: F64, right: F64) {
  require ahead.abs() <= 5e12, right.abs() <= 5e12

  spec square = ahead * ahead + right * right
  spec east = ahead * way.east + right * way.north
  spec north = ahead * way.north - right * way.east
  claim (east * east + north * north).sqrt() <= square.sqrt() + 0.3

  prove (east * east + north * north - square).abs() <= square * 3e-14 + 1e-6
}

proof fn shadows_add_up(
  way: Heading,
  toward: Heading,
  place: (F64, F64),
  gap: (F64, F64),
  along: F64,
  end: F64,
) {
  spec (x, y) = (place.0, place.1)

  require x.abs() <= 2e12, y.abs() <= 2e12, gap.0.abs() <= 2.3e12, gap.1.abs() <= 2.3e12
  require 0.0 <= along <= 2e9, 0.0 <= end <= 2e9
  require toward.east * (x - end * way.east) >= toward.east * gap.0 - 0.02
  require toward.north * (y - end * way.north) >= toward.north * gap.1 - 0.02
  require (end - along) * (toward.east * way.east + toward.north * way.north) >= -0.01

  claim toward.east * (x - along * way.east) + toward.north * (y - along * way.north)
    >= toward.east * gap.0 + toward.north * gap.1 - 0.07
}

// On each axis, the gap to a rectangle around the wire is within the gap to the wire itself.
pub proof fn no_area_around_is_further(wire: Wire, area: Area, position: Position) {
  require is_near_grid(area), wire.is_inside(area)

  claim area.distance(position) <= wire.map_distance(position) + rounding.area_to_map

  spec seen = wire.relative(position)
  spec past_end = wire.past_end(seen)
  spec square = past_end * past_end + seen.right * seen.right
  spec way = wire.heading
  spec along = seen.ahead.clamp(0.0, way.length)
  spec gap_east = past_end * way.east + seen.right * way.north
  spec gap_north = past_end * way.north - seen.right * way.east
  spec east = F64(areas.gap(area.west, area.east, position.x, position.x))
  spec north = F64(areas.gap(area.south, area.north, position.y, position.y))
  parts_add_up(way, F64(position.x - wire.start.x), F64(position.y - wire.start.y), along)
  stays_between_ends(way.east, along, way.length, F64(wire.end.x - wire.start.x))
  stays_between_ends(way.north, along, way.length, F64(wire.end.y - wire.start.y))
  within_gap(position.x, wire.start.x, wire.end.x, along * way.east, gap_east, area.west, area.east)
  within_gap(
    position.y,
    wire.start.y,
    wire.end.y,
    along * way.north,
    gap_north,
    area.south,
    area.north,
  )
  shorter_sides(east, north, gap_east, gap_north)
  turning_keeps_length(way, past_end, seen.right)
  prove 0.0 <= square <= max_real_square
  prove 0.0 <= gap_east * gap_east + gap_north * gap_north <= 1e27
  roots_in_a_row(east * east + north * north, gap_east * gap_east + gap_north * gap_north, square)
}

proof fn roots_in_a_row(first: F64, second: F64, third: F64) {
  require 0.0 <= first <= max_real_square, 0.0 <= second <= 1e27, 0.0 <= third <= max_real_square
  require first.sqrt() <= second.sqrt() + 0.3, second.sqrt() <= third.sqrt() + 0.3

  claim rounded_root(first) <= rounded_root(third) + rounding.area_to_map
}

proof fn within_gap(
  place: Coordinate,
  start: Coordinate,
  end: Coordinate,
  along: F64,
  gap: F64,
  low: Int,
  high: Int,
) {
  require min(0.0, F64(end - start)) - 1.02 <= along <= max(0.0, F64(end - start)) + 1.02
  require (along + gap - F64(place - start)).abs() <= 0.1, gap.abs() <= 1e13
  require -max_edge <= low <= min(start, end) - rounding.around_ends
  require max(start, end) + rounding.around_ends <= high <= max_edge

  claim 0.0 <= F64(areas.gap(low, high, place, place)) <= min(gap.abs(), 2e12)
}

proof fn shorter_sides(east: F64, north: F64, long_east: F64, long_north: F64) {
  require 0.0 <= east <= min(long_east.abs(), 2e12), 0.0 <= north <= min(long_north.abs(), 2e12)
  require long_east.abs() <= 1.1e13, long_north.abs() <= 1.1e13

  spec (square, long) =
    (east * east + north * north, long_east * long_east + long_north * long_north)
  claim 0.0 <= square <= max_real_square and square.sqrt() <= long.sqrt() + 0.3

  prove square <= long * (1.0 + 1e-14) + 1e-6
}

spec fn fits(slope: F64, bend: F64, length: F64, rise: F64, sag: F64) -> Bool {
  (slope * length - (rise - 4.0 * sag)).abs() <= 0.01
    and (bend * length * length - 4.0 * sag).abs() <= 0.01
}

proof fn shape_fits(rise: Int, sag: Length, length: F64) {
  require rise.abs() <= 2_000_000_000_000, 0.9 <= length <= 2e9

  claim fits(
    F64(rise - 4 * sag) / length,
    F64(4 * sag) / (length * length),
    length,
    F64(rise),
    F64(sag),
  )
}

// A wire never rises above its higher end, or drops more than its sag below its lower one.
proof fn stays_between_heights(
  slope: F64,
  bend: F64,
  length: F64,
  rise: F64,
  sag: F64,
  ahead: F64,
) {
  require slope.abs() <= 3e12, 0.0 <= bend <= 1e10, 0.9 <= length <= 2e9, 0.0 <= ahead <= length
  require rise.abs() <= 2e12, 0.0 <= sag <= 2e9, fits(slope, bend, length, rise, sag)

  claim min(rise, 0.0) - sag - 0.5 <= (slope + bend * ahead) * ahead <= max(rise, 0.0) + 0.5

  spec part = ahead / length
  spec (linear, curved) = (slope * length, bend * length * length)
  in_parts(slope, bend, length, ahead)
  parabola_between(linear, curved, rise, sag, part)
  nearly_between((slope + bend * ahead) * ahead, linear * part + curved * part * part, rise, sag)
}

proof fn nearly_between(height: F64, near: F64, rise: F64, sag: F64) {
  require rise.abs() <= 2e12, 0.0 <= sag <= 2e9, (height - near).abs() <= 0.1
  require min(rise, 0.0) - sag - 0.2 <= near <= max(rise, 0.0) + 0.2

  claim min(rise, 0.0) - sag - 0.5 <= height <= max(rise, 0.0) + 0.5
}

proof fn in_parts(slope: F64, bend: F64, length: F64, ahead: F64) {
  require slope.abs() <= 3e12, 0.0 <= bend <= 1e10, 0.9 <= length <= 2e9, 0.0 <= ahead <= length

  spec part = ahead / length
  spec (linear, curved) = (slope * length, bend * length * length)

  require linear.abs() <= 2.1e12, 0.0 <= curved <= 9e9

  claim ((slope + bend * ahead) * ahead - (linear * part + curved * part * part)).abs() <= 0.1

  linear_part(slope, length, ahead)
  multiplied_out(slope, bend, ahead)
  sums_agree(
    (slope + bend * ahead) * ahead,
    slope * ahead,
    bend * ahead * ahead,
    linear * part,
    curved * part * part,
  )
}

proof fn linear_part(slope: F64, length: F64, ahead: F64) {
  require slope.abs() <= 3e12, 0.9 <= length <= 2e9, 0.0 <= ahead <= length
  require (slope * length).abs() <= 2.1e12

  claim (slope * ahead - slope * length * (ahead / length)).abs() <= 0.01
  claim (slope * ahead).abs() <= 2.2e12

  prove (slope * ahead).abs() <= 2.2e12 by { cases slope >= 0.0 }
}

proof fn multiplied_out(slope: F64, bend: F64, ahead: F64) {
  require slope.abs() <= 3e12, 0.0 <= bend <= 1e10, 0.0 <= ahead <= 2e9
  require (slope * ahead).abs() <= 2.2e12, 0.0 <= bend * ahead * ahead <= 1e10

  claim ((slope + bend * ahead) * ahead - (slope * ahead + bend * ahead * ahead)).abs() <= 0.01

  product_of_sum(slope, bend * ahead, ahead)
}

proof fn product_of_sum(one: F64, other: F64, factor: F64) {
  require one.abs() <= 3e12, 0.0 <= other <= 3e19, 0.0 <= factor <= 2e9
  require (one * factor).abs() <= 2.2e12, 0.0 <= other * factor <= 1e10

  claim ((one + other) * factor - (one * factor + other * factor)).abs() <= 0.01 by {
    cases one >= 0.0
  }
}

proof fn sums_agree(sum: F64, first: F64, second: F64, near_first: F64, near_second: F64) {
  require first.abs() <= 2.2e12, second.abs() <= 1e10, (sum - (first + second)).abs() <= 0.01
  require (first - near_first).abs() <= 0.01, (second - near_second).abs() <= 0.01

  claim (sum - (near_first + near_second)).abs() <= 0.1
}

proof fn parabola_between(linear: F64, curved: F64, rise: F64, sag: F64, part: F64) {
  require rise.abs() <= 2e12, 0.0 <= sag <= 2e9, 0.0 <= part <= 1.0
  require (linear - (rise - 4.0 * sag)).abs() <= 0.01, (curved - 4.0 * sag).abs() <= 0.01

  spec height = linear * part + curved * part * part
  claim min(rise, 0.0) - sag - 0.2 <= height <= max(rise, 0.0) + 0.2

  spec dip = 4.0 * part * (1.0 - part)
  prove 0.0 <= dip <= 1.0 + 1e-14
  prove (height - (rise * part - sag * dip)).abs() <= 0.1
  prove min(rise, 0.0) - 0.01 <= rise * part <= max(rise, 0.0) + 0.01
  prove 0.0 <= sag * dip <= sag + 0.01
}

// A height that `seen` is at least this far above or below all of the wire.
spec fn Wire.past_heights(self, seen: Relative) -> F64 {
  (rise, sag) = (F64(@end.z - @start.z), F64(@sag))
  max(max(min(rise, 0.0) - sag - 0.75 - seen.up, seen.up - max(rise, 0.0) - 0.75), 0.0)
}

spec fn Wire.is_beyond_gaps(self, square: F64, seen: Relative) -> Bool {
  (ahead, up) = (@past_end(seen), @past_heights(seen))
  (ahead * ahead + up * up) * (1.0 - 1e-14) - 1e-6 <= square
}

proof fn no_place_is_nearer_in_height(wire: Wire, seen: Relative, ahead: F64) {
  require seen.is_in_range(), 0.0 <= ahead <= wire.heading.length

  spec height = (wire.start_slope + wire.bend * ahead) * ahead
  spec (gap_ahead, gap_up) = (ahead - seen.ahead, height - seen.up)
  claim wire.is_beyond_gaps(gap_ahead * gap_ahead + gap_up * gap_up, seen)

  spec (rise, sag) = (F64(wire.end.z - wire.start.z), F64(wire.sag))
  stays_between_heights(wire.start_slope, wire.bend, wire.heading.length, rise, sag, ahead)
  further_in_height(height, seen.up, rise, sag)
  both_squares_keep_order(wire.past_end(seen), wire.past_heights(seen), gap_ahead, gap_up)
}

proof fn further_in_height(height: F64, up: F64, rise: F64, sag: F64) {
  require rise.abs() <= 2e12, 0.0 <= sag <= 2e9, up.abs() <= 4.1e12
  require min(rise, 0.0) - sag - 0.5 <= height <= max(rise, 0.0) + 0.5

  claim max(max(min(rise, 0.0) - sag - 0.75 - up, up - max(rise, 0.0) - 0.75), 0.0)
    <= (height - up).abs()
    <= 7e12
}

proof fn both_squares_keep_order(ahead: F64, up: F64, more_ahead: F64, more_up: F64) {
  require ahead.abs() <= more_ahead.abs() * (1.0 + 1e-15) + 1e-30, more_ahead.abs() <= 5e12
  require 0.0 <= up <= more_up.abs() <= 7e12

  claim (ahead * ahead + up * up) * (1.0 - 1e-14) - 1e-6
    <= more_ahead * more_ahead + more_up * more_up
}

pub proof fn no_block_around_is_further(wire: Wire, block: Block, position: Position) {
  require block.is_near_grid(), block.holds(position)

  claim wire.block_distance(block) <= wire.distance(position) + rounding.area_to_space

  spec seen = wire.relative(position)
  spec from_start = wire.least_squared_gap(seen, from: 0.0, inward: 1.0)
  spec from_end = wire.least_squared_gap(seen, from: wire.heading.length, inward: -1.0)
  block_is_no_further(wire, block, position, min(from_start, from_end))
}

// `square` is that of the distance in the wire's own plane.
proof fn block_is_no_further(wire: Wire, block: Block, position: Position, square: F64) {
  spec seen = wire.relative(position)

  require block.is_near_grid(), block.holds(position)
  require 0.0 <= square <= 1e58, wire.is_beyond_gaps(square, seen)

  claim if rounded_root(square + seen.right * seen.right) returns distance {
    wire.block_distance(block) <= distance + rounding.area_to_space
  }

  spec up = F64(areas.gap(wire.bottom(), wire.top(), block.bottom, block.top))
  spec past_end = wire.past_end(seen)
  spec on_map = past_end * past_end + seen.right * seen.right
  no_place_in_area_is_nearer(wire, block.area, position)
  prove is_no_farther(wire.squared_gap_to(block.area), on_map)
  block_is_nearer_in_height(wire, block, position)
  raising_keeps_order(wire.squared_gap_to(block.area), on_map, up)
  sides_add_up(past_end, seen.right, up, wire.past_heights(seen), square)
  rounds_within_two(
    wire.squared_gap_to(block.area) + up * up,
    on_map + up * up,
    square + seen.right * seen.right,
  )
}

proof fn block_is_nearer_in_height(wire: Wire, block: Block, position: Position) {
  require -max_edge <= block.bottom <= position.z <= block.top <= max_edge

  spec up = F64(areas.gap(wire.bottom(), wire.top(), block.bottom, block.top))
  claim 0.0 <= up <= wire.past_heights(wire.relative(position)) <= 3e12
}

// Two distances on the map differ no more in space, if both are raised as far.
proof fn raising_keeps_order(square: F64, other: F64, up: F64) {
  require is_no_farther(square, other), other <= 6e25, 0.0 <= up <= 3e12

  claim (square + up * up).sqrt() <= (other + up * up).sqrt() + 1.2

  spec (low, high) = (other.sqrt(), (other + up * up).sqrt())
  prove low <= high + 0.01
  prove low * low + up * up <= high * high * (1.0 + 2e-15) + 1e-6
}

proof fn sides_add_up(ahead: F64, right: F64, up: F64, more_up: F64, square: F64) {
  require ahead.abs() <= 5e12,
    right.abs() <= 5e12,
    0.0 <= up <= more_up <= 3e12,
    0.0 <= square <= 1e58
  require (ahead * ahead + more_up * more_up) * (1.0 - 1e-14) - 1e-6 <= square

  spec (least, in_space) = (ahead * ahead + right * right + up * up, square + right * right)
  claim 0.0 <= least <= 6e25
    and 0.0 <= in_space <= max_searched_square
    and least.sqrt() <= in_space.sqrt() + 0.3

  prove least * (1.0 - 2e-14) - 2e-6 <= in_space
}

proof fn rounds_within_two(first: F64, second: F64, third: F64) {
  require 0.0 <= first <= 2e26, 0.0 <= second <= 6e25, 0.0 <= third <= max_searched_square
  require first.sqrt() <= second.sqrt() + 1.2, second.sqrt() <= third.sqrt() + 0.3

  claim if rounded_root(third) returns distance {
    rounded_root(first) <= distance + rounding.area_to_space
  }
}
