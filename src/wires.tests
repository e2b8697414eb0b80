import ./samples { at, wire_between }

test "the middle of a wire hangs lower by its sag" {
  sagging = wire_between(at(0, 0, 10_000), at(40_000, 0, 10_000), sag: 1500)
  expect sagging.distance(at(20_000, 0, 8500)) == 0
  expect sagging.distance(at(20_000, 0, 6000)) == 2500
  expect sagging.distance(at(20_000, -3000, 4500)) == 5000
  expect sagging.distance(at(20_000, 0, 10_500)) == 2000
  expect sagging.map_distance(at(20_000, -3000, 4500)) == 3000
}

test "past a pole, the distance is to the wire's end" {
  sagging = wire_between(at(0, 0, 10_000), at(40_000, 0, 10_000), sag: 1500)
  expect sagging.distance(at(each(-3000, 43_000), 0, 14_000)) == 5000
  expect sagging.map_distance(at(each(-3000, 43_000), 4000, 0)) == 5000
}

test "an offset is to the right, looking from the first pole" {
  beside = wire_between(at(0, 0, 9000), at(30_000, 40_000, 8000), offset: 1000)
  expect (beside.start, beside.end) == (at(800, -600, 9000), at(30_800, 39_400, 8000))
}

test "a wire needs a length, and has to stay on the grid" {
  edge = points.max_coordinate
  expect hang("a", at(5, 5, 0), at(5, 5, 9000), 0, 0) is none
  expect hang("a", at(0, 0, 0), at(max_length + 1, 0, 0), 0, 0) is none
  expect hang("a", at(edge, 0, 0), at(edge, 9000, 0), 1, 0) is none
}

test "the far corner of the grid is as exact as its middle" {
  edge = points.max_coordinate
  far = wire_between(at(edge - 40_000, edge, edge), at(edge, edge, edge), sag: 1500)
  expect far.distance(at(edge - 20_000, edge, edge - 4001)) == 2501
}

test "any wire and any place have a clearance, which is no less than the map shows" (
  from: Position,
  step: (i32, i32),
  height: Coordinate,
  sag: Length,
  place: Position,
) {
  x = Coordinate.of(from.x + step.0) else return
  y = Coordinate.of(from.y + step.1) else return
  odd = hang("a", from, at(x, y, height), 0, sag) else return
  expect odd.distance(place) >= odd.map_distance(place)
}

// The lengths are drawn in steps of 10 cm, so many of these wires are steep or sag deeply.
test "the clearance matches a walk along the whole wire" (
  end: (i8, i8, i8),
  sag: u8,
  place: (i8, i8, i8),
) {
  to = at(Int(end.0) * 100, Int(end.1) * 100, Int(end.2) * 100)
  tree = at(Int(place.0) * 100, Int(place.1) * 100, Int(place.2) * 100)
  hung = hang("a", at(0, 0, 0), to, 0, Int(sag) * 100) else return

  // A step is at most 0.6 mm long, so the walk is off by at most 0.3 mm. Rounding adds 0.5 mm.
  var least = F64.infinity()
  for step in 0..=200_000 {
    part = F64(step) / 200_000.0
    x = part * F64(to.x) - F64(tree.x)
    y = part * F64(to.y) - F64(tree.y)
    z = part * F64(to.z) - 400.0 * F64(sag) * part * (1.0 - part) - F64(tree.z)
    least = min(least, x * x + y * y + z * z)
  }

  expect (F64(hung.distance(tree)) - least.sqrt()).abs() <= 0.8
}

test "an area is measured from its nearest edge or corner, and is at zero if it's crossed" {
  slanted = wire_between(at(0, 0, 0), at(40_000, 30_000, 0))
  areas = [
    Area { west: -9000, east: -2000, south: -5000, north: 5000 },
    Area { west: 43_000, east: 50_000, south: 34_000, north: 50_000 },
    Area { west: 25_000, east: 90_000, south: -9000, north: 10_000 },
    Area { west: 20_000, east: 20_001, south: -90_000, north: 90_000 },
    Area { west: -1, east: 40_001, south: -1, north: 30_001 },
  ]
  expect areas.map(area => slanted.area_distance(area)) == [2000, 5000, 7000, 0, 0]
}

// The lengths are a few millimeters, where rounding matters most.
test "an area is as near as the nearest place in it" (
  end: (i8, i8),
  offset: i8,
  corner: (i8, i8),
  size: (u8, u8),
) {
  hung = hang("a", at(0, 0, 0), at(end.0, end.1, 0), offset, 0) else return
  (west, south) = (Int(corner.0), Int(corner.1))
  area = Area { west, east: west + size.0, south, north: south + size.1 }

  var least = Int.max_value()
  for x in area.west..=area.east {
    for y in area.south..=area.north { least = min(least, hung.map_distance(at(x, y, 0))) }
  }

  expect hung.area_distance(area) == least
}
