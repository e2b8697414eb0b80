import ./samples { corner_spans, ground, leaf, wire_point }
import ./wires

fn height_after(measured: [Point], tree: Point, size: SquareSize = 2000) -> Int? {
  var terrain = Terrain.new(corner_spans(), size)
  for point in measured { terrain.add(point) }
  terrain.height(tree.position)
}

test "a height is from the lowest ground in the square, with its west and south edges" {
  measured = [ground(3999, -1, 700), ground(2000, -2000, -300), ground(3000, -1000, 100)]
  expect height_after(measured, leaf(2500, -500, 8000)) == 8300
  expect height_after(measured.reversed(), leaf(2500, -500, 8000)) == 8300
  expect height_after([ground(2000, -1, 9000)], leaf(2500, -500, 8000)) == -1000
}

test "there's no height without ground in the same square" {
  others = [ground(4000, -1), ground(2000, 0), leaf(2500, -500, 0), wire_point(2500, -500, 0)]
  expect height_after(others, leaf(2500, -500, 8000)) is none
}

test "ground counts in a large square, however far it is from the line" {
  far = ground(1_999_999_999, 1_999_999_999, -points.max_coordinate)
  expect height_after([far], leaf(0, 0, 8000), 2_000_000_000) == points.max_coordinate + 8000
}

test "land beside a slanted span takes no memory, unless a tree there could be too close" {
  table = samples.wires_table(["A,B,mid,9,9,0,1"])
  spans = samples.spans_from("pole,x,y,z\nA,0,0,0\nB,900,900,0", table)
  var terrain = Terrain.new(spans, 2000)
  terrain.add(ground(400_000, 410_000))
  expect terrain.lowest.is_empty()
}

type Small = Int where -20 <= it <= 20
type Reach = Int where 1 <= it <= 30

// The lengths are a few millimeters, where rounding matters most.
test "any tree that's too close has a height, wherever in its square the ground is" (
  end: (Small, Small),
  offset: Small,
  place: (Small, Small),
  size: Reach,
  corner: (u8, u8),
) {
  origin = Position { x: 0, y: 0, z: 0 }
  wire = wires.hang("A", origin, Position { x: end.0, y: end.1, z: 0 }, offset, 0) else return
  tree = Position { x: place.0, y: place.1, z: 0 }
  span = samples.span_of(origin, [wire], clearance: wire.distance(tree) + 1)
  var terrain = Terrain.new([span], size)
  (west, south) = (tree.x.floor_div(size) * size, tree.y.floor_div(size) * size)
  terrain.add(ground(west + corner.0 % size, south + corner.1 % size, -7))
  expect terrain.height(tree) == 7
}
