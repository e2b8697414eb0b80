import ./areas { Area }
import ./samples { at, ground, leaf, span_of, wire_between }

fn span_between(from: (Int, Int), to: (Int, Int), offsets: [Int] = [0]) -> Span {
  (start, end) = (at(from.0, from.1), at(to.0, to.1))
  span_of(start, offsets.map(offset => wire_between(start, end, offset)))
}

fn gap_after(
  measured: [Point],
  span: Span,
  clearance: wires.Length,
  size: FlownSize,
) -> (Int, Int)? {
  judged = Span { ..span, clearance }
  var flown = Flown.new([judged], size)
  for point in measured { flown.add(point) }
  flown.first_gap(judged).map(square => (square.column, square.row))
}

test "a square that's exactly at the clearance isn't needed" {
  span = span_between((5000, 5000), (9000, 5000))
  expect gap_after([], span, 3000, 2000) == (1, 1)
  expect gap_after([], span, 3001, 2000) == (0, 2)
}

test "a square has its west and south edges, and a wire return doesn't fill it" {
  span = span_between((-6000, -5000), (-4000, -5000))
  inside = each(ground(-10_000, -10_000), leaf(-1, -1, 30_000))
  expect gap_after([inside], span, 3000, 10_000) is none

  useless = [ground(0, -1), ground(-1, 0), Point { ..inside, label: :wire }]
  expect gap_after(useless, span, 3000, 10_000) == (-1, -1)
}

test "the smallest and the largest squares take no time, even on the longest span" {
  span = span_between((0, 0), (1_200_000_000, 1_600_000_000))
  expect gap_after([], span, 2_000_000_000, 1) == (-2_000_000_000, -44_722)
  expect gap_after([], span, 2_000_000_000, 2_000_000_000) == (-1, -1)
}

test "a square that's off the grid can't have been flown" {
  edge = points.max_coordinate
  span = span_between((1000 - edge, 5000), (2000 - edge, 5000))
  expect gap_after([ground(-edge, 0)], span, 3000, 10_000) == (-100_000_001, 0)
}

test "land that's far from the line takes no memory" {
  var flown = Flown.new([span_between((0, 0), (9000, 0))], 2000)
  flown.add(ground(0, 5003))
  expect flown.tiles.is_empty()
}

type Small = Int where -20 <= it <= 20
type Side = Int where 1 <= it <= 30

// Each square that's reported is then filled, at any place in it.
test "the gaps come in order, and are just the squares that the span needs" (
  from: (Small, Small),
  to: (Small, Small),
  offsets: [Small; 2],
  clearance: Side,
  size: Side,
  place: (u8, u8),
) {
  if from == to { return }
  span = Span { ..span_between(from, to, offsets.map(offset => Int(offset))), clearance }
  var flown = Flown.new([span], size)
  var filled = 0
  reach = 80 / size + 1
  for column in -reach..reach {
    for row in -reach..reach {
      (west, south) = (column * size, row * size)
      land = Area { west, east: west + size, south, north: south + size }
      if span.wires.all(wire => wire.area_distance(land) >= clearance) { continue }

      // Asking at every square would be slow when there are thousands.
      if size > 3 or filled % 50 == 0 { expect flown.first_gap(span) == Square { column, row } }

      flown.add(ground(west + place.0 % size, south + place.1 % size))
      filled += 1
    }
  }

  expect flown.first_gap(span) is none
}
