import ./samples { at, ground, leaf, wire_between }

// A wire that runs east from zero.
fn eastward(length: Int) -> Wire { wire_between(at(0, 0, 9000), at(length, 0, 9000), sag: 500) }

// Each patch is 3 m wide, and needs two points.
fn thin_after(measured: [Point], length: Int = 10_000) -> Int {
  var coverage = Coverage.new(eastward(length), 3000, 2)
  for point in measured { coverage.add(point) }
  coverage.thin_patches()
}

test "a stretch is at most 5 m long, and has two sides" {
  expect [1, 5000, 5001, 10_000].map(length => thin_after([], length)) == [2, 2, 4, 4]
}

test "every patch needs its own points" {
  var measured = List<Point>()
  for x in [0, 4999, 5000, 9999] { measured.extend([ground(x, 3000), leaf(x, -1, 2000)]) }
  expect thin_after(measured) == 0

  _ = measured.remove(each(0..8))
  expect thin_after(measured) == 1
}

test "a crowd of points at one end, or on one side, doesn't cover the rest" {
  expect thin_after(List.filled_by(500, i => ground(i * 9, i * 10 - 2500))) == 2
  expect thin_after(List.filled_by(500, i => ground(i * 20, 1000))) == 2
}

test "a place that's measured again counts once" {
  expect thin_after([ground(100, 100), ground(100, 100), leaf(199, 199, 4000)]) == 4
  expect thin_after([ground(199, 199), ground(200, 200)]) == 4
  expect thin_after([ground(100, 100), each(ground(200, 100), ground(100, 200))]) == 3
}

test "wire returns, and points beyond the strip or the poles, don't count" {
  useless = each(
    Point { ..ground(2000, 10, 8600), label: :wire },
    ground(2000, 3001),
    ground(-1, 10),
    ground(10_001, 10),
  )

  expect thin_after([ground(1000, 10), ground(9000, 10), useless]) == 4
}

// How far a survey's rounding has moved a point, with any scale under 10 cm.
type Slip = Int where -50 < it < 50

data Shot { east: u8, north: u8, copies: List<(Slip, Slip)> }

// Every copy lands in patch 0.
test "a laser shot counts at most once, however its copies were rounded" (shots: List<Shot>) {
  var coverage = Coverage.new(eastward(5000), 3000, 1000)
  for shot in shots {
    for (east, north) in shot.copies {
      coverage.add(ground(1000 + Int(shot.east) + east, 1000 + Int(shot.north) + north))
    }
  }

  expect coverage.measurements(0) <= shots.count(shot => not shot.copies.is_empty())
}
