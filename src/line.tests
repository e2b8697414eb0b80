import ./samples { span_of, three_pole_spans, wire_between }

fn place_in(span: Span, x: Int, y: Int) -> (wires.Side, Int) {
  place = span.place(Position { x, y, z: 0 })
  (place.side, place.along)
}

test "a point is placed against the poles as the span names them, wherever its wires hang" {
  span = three_pole_spans("P2,P1,A,9,9,2,1\nP1,P2,B,9,9,1,1\n")[0]
  expect place_in(span, 130_000, 199_999) == (:left, 10_000)
  expect place_in(span, 130_000, each(200_000, 200_001)) == (:right, 10_000)
}

test "a point beyond a pole has that pole's distance, and keeps its side" {
  span = three_pole_spans("P1,P2,A,9,9,0,1")[0]
  expect place_in(span, 99_000, 201_000) == (:left, 0)
  expect place_in(span, 141_000, 199_000) == (:right, 40_000)
}

test "a place on a slanted line is rounded to the millimeter" {
  span = three_pole_spans("P1,P3,A,9,9,1.234,1")[0]
  expect place_in(span, 100_001, 200_001) == (:right, 1)  // 0.2 mm to the left
  expect place_in(span, 100_002, 200_002) == (:right, 3)  // 0.4 mm
  expect place_in(span, 100_003, 200_003) == (:left, 4)   // 0.6 mm

  steps = each(1..200)
  expect place_in(span, 100_000 + 196 * steps, 200_000 + 147 * steps) == (:right, 245 * steps)
}

// The lengths are a few millimeters, where rounding matters most.
test "a span's area holds all of its corridor" (end: (i8, i8), offset: i8, place: (i8, i8)) {
  origin = Position { x: 0, y: 0, z: 0 }
  wire = wires.hang("A", origin, Position { x: end.0, y: end.1, z: 0 }, offset, 0) else return
  span = span_of(origin, [wire], clearance: 1)
  position = Position { x: place.0, y: place.1, z: 0 }
  expect span.area(span.map_distance(position)).holds(position)
}

data DrawnWire { offset: i16, is_reversed: Bool }

// `place` is measured from a wire's end, since that's where a corridor meets its rectangle.
test "the area of a long span holds the corridor of each of its wires" (
  first_pole: (i32, i32),
  step: (i32, i32),
  drawn: [DrawnWire; 3],
  place: (i16, i16),
) {
  from = Position { x: Int(first_pole.0) * 400, y: Int(first_pole.1) * 400, z: 0 }
  to = Position { x: from.x + step.0 / 2, y: from.y + step.1 / 2, z: 0 }
  if from == to { return }

  hung = drawn.map(wire => {
    (start, end) = if wire.is_reversed { (to, from) } else { (from, to) }
    wire_between(start, end, wire.offset)
  })

  span = span_of(from, hung, clearance: 1)
  for wire in hung {
    for end in [wire.start, wire.end] {
      position = Position { x: end.x + place.0, y: end.y + place.1, z: 0 }
      expect span.area(wire.map_distance(position)).holds(position)
    }
  }
}
