// Why rounding can't spoil the claims on a wire's distances. Each tolerance is in millimeters, and
// is enough for the far corners of the grid.
part of wires

// Going `length` this way from `from` ends at `to`, to within `tolerance` on each axis.
spec fn Heading.leads(self, from: Position, to: Position, tolerance: F64) -> Bool {
  (@east * @length - F64(to.x - from.x)).abs() <= tolerance
    and (@north * @length - F64(to.y - from.y)).abs() <= tolerance
}

spec fn Relative.is_in_range(self) -> Bool {
  @ahead.abs() <= 4.1e12 and @right.abs() <= 4.1e12 and @up.abs() <= 4.1e12
}

// Two places on the grid are the same, or about a millimeter apart at least.
proof fn no_tiny_length(columns: Int, rows: Int) {
  require columns.abs() <= 2_000_000_000_000, rows.abs() <= 2_000_000_000_000

  spec east = F64(columns)
  spec north = F64(rows)
  spec length = (east * east + north * north).sqrt()
  claim length == 0.0 or length >= 0.9
}

// On one axis, a wire's ends took the same step from their poles, so they're as far apart as those.
proof fn ends_move_together(
  poles: (Coordinate, Coordinate),
  ends: (Coordinate, Coordinate),
  step: F64,
  run: F64,
) {
  require (run - F64(poles.1 - poles.0)).abs() <= 0.001
  require (F64(ends.0 - poles.0) - step).abs() <= 0.502
  require (F64(ends.1 - poles.1) - step).abs() <= 0.502

  claim (run - F64(ends.1 - ends.0)).abs() <= 1.01
}

// A position is reached by going along the wire, and then a gap whose length is the map distance.
// On each axis, the first part stays between the wire's ends, and the second is within that length.
proof fn no_nearer_than_its_ends(wire: Wire, position: Position) {
  spec seen = wire.relative(position)
  spec past_end = wire.past_end(seen)
  spec square = past_end * past_end + seen.right * seen.right
  spec distance = rounded_root(square)
  claim is_between(position.x, wire.start.x, wire.end.x, distance + 2)
  claim is_between(position.y, wire.start.y, wire.end.y, distance + 2)

  spec way = wire.heading
  spec along = seen.ahead.clamp(0.0, way.length)
  spec gap_east = past_end * way.east + seen.right * way.north
  spec gap_north = past_end * way.north - seen.right * way.east
  parts_add_up(way, F64(position.x - wire.start.x), F64(position.y - wire.start.y), along)
  no_side_is_longer(way, past_end, seen.right)
  stays_between_ends(way.east, along, way.length, F64(wire.end.x - wire.start.x))
  stays_between_ends(way.north, along, way.length, F64(wire.end.y - wire.start.y))
  on_one_axis(position.x, wire.start.x, wire.end.x, along * way.east, gap_east, square)
  on_one_axis(position.y, wire.start.y, wire.end.y, along * way.north, gap_north, square)
}

proof fn parts_add_up(way: Heading, east: F64, north: F64, along: F64) {
  require east.abs() <= 2e12, north.abs() <= 2e12, 0.0 <= along <= 2e9

  spec past_end = east * way.east + north * way.north - along
  spec right = east * way.north - north * way.east
  claim (along * way.east + (past_end * way.east + right * way.north) - east).abs() <= 0.1
  claim (along * way.north + (past_end * way.north - right * way.east) - north).abs() <= 0.1
}

proof fn no_side_is_longer(way: Heading, ahead: F64, right: F64) {
  require ahead.abs() <= 5e12, right.abs() <= 5e12

  spec square = ahead * ahead + right * right
  spec east = ahead * way.east + right * way.north
  spec north = ahead * way.north - right * way.east
  claim east.abs() <= square.sqrt() + 0.3 and north.abs() <= square.sqrt() + 0.3

  prove (east * east + north * north - square).abs() <= square * 3e-14 + 1e-6
  root_of_square(east, square)
  root_of_square(north, square)
}

proof fn root_of_square(side: F64, square: F64) {
  require side.abs() <= 2e13, 0.0 <= square <= 1e26, side * side <= square * (1.0 + 4e-14) + 1e-6

  claim side.abs() <= square.sqrt() + 0.3
}

proof fn stays_between_ends(rate: F64, along: F64, length: F64, run: F64) {
  require rate.abs() <= 1.001, 0.0 <= along <= length <= 2e9, (rate * length - run).abs() <= 1.01

  claim min(0.0, run) - 1.02 <= along * rate <= max(0.0, run) + 1.02
}

proof fn on_one_axis(
  place: Coordinate,
  start: Coordinate,
  end: Coordinate,
  along: F64,
  gap: F64,
  square: F64,
) {
  require min(0.0, F64(end - start)) - 1.02 <= along <= max(0.0, F64(end - start)) + 1.02
  require (along + gap - F64(place - start)).abs() <= 0.1
  require 0.0 <= square <= 1e26, gap.abs() <= square.sqrt() + 0.3

  claim is_between(place, start, end, rounded_root(square) + 2)
}

spec fn is_at_least_square_of(square: F64, side: F64) -> Bool {
  0.0 <= square <= 1e58 and side * side * (1.0 - 1e-14) - 1e-6 <= square
}

// No place on the wire is nearer to `seen` than the end that it's beyond is on the map.
proof fn no_place_is_nearer(wire: Wire, seen: Relative, ahead: F64, gap_up: F64) {
  require seen.is_in_range(), 0.0 <= ahead <= wire.heading.length, gap_up.abs() <= 5e28

  spec gap_ahead = ahead - seen.ahead
  claim is_at_least_square_of(gap_ahead * gap_ahead + gap_up * gap_up, wire.past_end(seen))

  squares_keep_order(wire.past_end(seen).abs(), gap_ahead.abs(), gap_up)
}

proof fn squares_keep_order(less: F64, more: F64, up: F64) {
  require 0.0 <= less <= more * (1.0 + 1e-15) + 1e-30, 0.0 <= more <= 5e12, up.abs() <= 5e28

  claim is_at_least_square_of(more * more + up * up, less)
}

proof fn roots_keep_order(past_end: F64, square: F64, right: F64) {
  require past_end.abs() <= 5e12, right.abs() <= 5e12, is_at_least_square_of(square, past_end)

  spec on_map = past_end * past_end + right * right
  spec in_space = square + right * right
  claim if rounded_root(in_space) returns distance { rounded_root(on_map) <= distance + 1 }

  prove on_map.sqrt() <= in_space.sqrt() + 0.3
}

// A walk along a wire only goes one way, so it runs out of floats to stand on.
spec fn floats_left(ahead: F64, inward: F64) -> Int {
  if not (0.0 <= ahead <= 2e9) { return 0 }
  below = Int(ahead.abs().bits())
  if inward > 0.0 { (1 << 63) - below } else { 1 + below }
}

proof fn steps_inward(ahead: F64, next: F64, inward: F64, slope: F64) {
  require 0.0 <= ahead <= 2e9, slope.abs() <= 1e20, inward == 1.0 or inward == -1.0
  require not ((next - ahead) * inward * (1.0 + slope.abs()) < 0.001)

  claim 0 <= floats_left(next, inward) < floats_left(ahead, inward)

  if 0.0 <= next <= 2e9 {
    prove if inward > 0.0 { ahead < next } else { next < ahead }
  }
}
