import ./samples { at, ground, leaf, wire_between, wire_point }

// A level wire from zero, at a height of 10 m. The width is 3 m, and the tolerance 1 m.
fn miss_after(measured: [Point], end: (Int, Int) = (15_000, 0)) -> Int? {
  wire = wire_between(at(0, 0, 10_000), at(end.0, end.1, 10_000))
  var check = WireCheck.new(wire, 3000, 1000)
  for point in measured { check.add(point) }
  check.miss()
}

// Equal points in the middle of the default wire, 6 m under it.
fn strays(count: Size) -> List<Point> { List.filled(count, wire_point(7500, 0, 4000)) }

test "it takes five wire points to doubt the table" {
  expect [0, 4, 5].map(count => miss_after(strays(count))) == [none, none, 6000]
}

test "one point within the tolerance confirms the wire, whenever it comes" {
  expect miss_after(strays(9) + [wire_point(7000, 600, 10_800)] + strays(each(0, 9))) is none
  expect miss_after(strays(9) + [wire_point(7000, 0, 11_001)] + strays(each(0, 9))) == 1001
}

test "the edges of the middle third count" {
  corner = wire_point(each(5000, 10_000), each(-3000, 3000), 6000)
  expect miss_after(strays(4) + [corner]) == 5000
}

test "other points neither count nor confirm the wire" {
  other = each(
    wire_point(4999, 0, 10_000),
    wire_point(10_001, 0, 10_000),
    wire_point(7500, 3001, 10_000),
    wire_point(7500, -3001, 10_000),
    ground(7500, 0, 10_000),
    leaf(7500, 0, 10_000),
  )

  expect miss_after(strays(4) + [other]) is none
  expect miss_after(strays(5) + [other]) == 6000
}

test "the edges count on a slanted wire too, where floats can't hold them exactly" {
  (third, side) = (each(1, 2), each(-1, 1))
  (east, north) = each((3, 4), (-4, 3), (-3, -4), (4, -3))
  corner = wire_point(
    third * east * 1000 + side * north * 600,
    third * north * 1000 - side * east * 600,
    6000,
  )
  expect miss_after(List.filled(5, corner), (east * 3000, north * 3000)) == 5000
}

test "the thirds are rounded to the millimeter" {
  misses = [3332, 3333, 6667, 6668].map(
    x => miss_after(List.filled(5, wire_point(x, 0, 4000)), (10_000, 0))
  )
  expect misses == [none, 6000, 6000, none]
}

// The wire runs 15 m east from zero, and the width is 3 m.
fn depth_after(measured: [Point], heights: (Int, Int) = (10_000, 10_000), sag: Length = 0) -> Int? {
  wire = wire_between(at(0, 0, heights.0), at(15_000, 0, heights.1), sag: sag)
  var check = WireCheck.new(wire, 3000, 1000)
  for point in measured { check.add(point) }
  check.depth()
}

test "a depth is from the lowest ground, even at a corner of the middle third" {
  hill = ground(7500, 0, 90_000)
  corner = ground(each(5000, 10_000), each(-3000, 3000), 10_001)
  expect depth_after([hill]) == 80_000
  expect depth_after([hill, corner]) == 1 and depth_after([corner, hill]) == 1
}

test "other points neither bury a wire nor uncover it" {
  z = each(0, 99_000)
  other = each(
    ground(4999, 0, z),
    ground(10_001, 0, z),
    ground(7500, 3001, z),
    ground(7500, -3001, z),
    wire_point(7500, 0, z),
    leaf(7500, 0, z),
  )

  expect depth_after([other]) is none
  expect depth_after([other, ground(7500, 0, 90_000)]) == 80_000
}

test "half a millimeter at the midpoint goes up, above zero or below it" {
  level = each(7000, 0, -1, -7000)
  heights = (level + 1500, level - 1)
  expect depth_after([ground(7500, 0, level)], heights, sag: 750) is none
  expect depth_after([ground(7500, 0, level + 1)], heights, sag: 750) == 1
}
