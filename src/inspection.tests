import ./points { Position }
import ./samples { corner_spans, ground, lawn, leaf, limits, span_of }

fn home_of(point: Point) -> Size? {
  var inspection = Inspection.new(corner_spans(), limits)
  inspection.add(point)
}

fn inspected(measured: [Point]) -> Inspection {
  var inspection = Inspection.new(corner_spans(), limits)
  for point in measured { _ = inspection.add(point) }
  inspection
}

test "the corridor is measured from the outer wire, and is round at a pole" {
  expect home_of(ground(5000, -16_000)) == 0
  expect home_of(ground(5000, -16_001)) is none
  expect home_of(ground(29_000, 32_000)) == 1
  expect home_of(ground(29_001, 32_001)) is none
}

test "a point goes to the nearer span, or in a tie to the first" {
  expect home_of(ground(15_000, 6001)) == 1
  expect home_of(ground(15_000, 6000)) == 0
}

test "a tree in the corner counts against both spans, in one site" {
  inspection = inspected(lawn() + [leaf(18_000, 2000, 9640)])
  expect inspection.findings.map(found => found.status(inspection.flown)) == [:trim, :trim]
  expect inspection.work_sites().map(site => (site.points, site.span_indexes)) == [(1, [0, 1])]
}

test "a tree is caught by a low wire, though it's stored under a high one" {
  table = samples.wires_table(["P1,P2,A,30,30,0,0", "P2,P3,A,8,8,0,0"])
  var inspection = Inspection.new(samples.spans_from(samples.corner_poles, table), limits)
  expect inspection.add(leaf(18_000, 0, 8000)) == 0
  expect inspection.findings.map(found => found.closest?.distance) == [22_000, 2000]
}

test "a span is checked as far as its clearance, but only its corridor is stored" {
  spans = corner_spans()
  var inspection = Inspection.new([Span { ..spans[0], clearance: 20_000 }, spans[1]], limits)
  expect inspection.add(leaf(0, -16_000, 10_000)) == 0
  for y in [-16_001, -20_999, -21_000] { expect inspection.add(leaf(0, y, 10_000)) is none }
  expect inspection.work_sites().map(site => (site.closest.distance, site.points))
    == [(15_000, 2), (19_999, 1)]
}

type Figure = Int where 1 <= it <= 8000

data Shot { east: u8, north: u8, up: u8, label: points.Label }

// The corridor is narrower than many of the figures.
fn outcome(figures: [Figure; 2], measured: [Point]) -> (List<findings.Status>, List<Size?>) {
  spans = corner_spans()
  judged = List.filled_by(2, i => Span { ..spans[i], clearance: figures[i] })
  var inspection = Inspection.new(judged, Limits { ..limits, corridor: 3000, min_points: 1 })
  var homes = List<Size?>()
  for point in measured { homes.push(inspection.add(point)) }
  (inspection.findings.map(found => found.status(inspection.flown)), homes)
}

test "a span's clearance changes neither another's status nor where a point is stored" (
  figures: [Figure; 2],
  changed: Figure,
  shots: List<Shot>,
) {
  measured = lawn() + shots.map(shot => {
    (x, y) = (Int(shot.east) * 140 - 8000, Int(shot.north) * 140 - 8000)
    Point { position: Position { x, y, z: Int(shot.up) * 50 }, label: shot.label }
  })

  (statuses, homes) = outcome(figures, measured)
  for span in 0..2 {
    var others = [changed; 2]
    others[span] = figures[span]
    (later_statuses, later_homes) = outcome(others, measured)
    expect later_statuses[span] == statuses[span] and later_homes == homes
  }
}

type Step = Int where -12 <= it <= 12
type Level = Int where 0 <= it <= 3

// Everything is on a lattice of 10 m, so that many distances tie, or are exactly at a limit.
data Spot { east: Step, north: Step, up: Level }

fn Spot.position(self) -> Position {
  Position { x: 10_000 * @east, y: 10_000 * @north, z: 10_000 * @up }
}

data DrawnSpan { from: Spot, to: Spot, offset: Level, sag: Level, tens: Level }

fn DrawnSpan.span(self) -> Span? {
  (from, to) = (@from.position(), @to.position())
  first = try wires.hang("A", from, to, 0, 0)
  second = try wires.hang("B", to, from, 10_000 * @offset, 10_000 * @sag)
  span_of(from, [first, second], clearance: 1 + 15_000 * @tens)
}

// A town of 20 spans is added to those that are drawn, so that its bundles have halves.
test "in any corridor, each point has its nearest span, and each span its nearest tree" (
  drawn: List<DrawnSpan>,
  trees: List<(Spot, Bool)>,
  tens: Step,
) {
  town = List.filled_by(20, i => {
    from = Spot { east: 2 * (i % 5), north: 2 * (i / 5), up: 1 }
    DrawnSpan { from, to: Spot { ..from, east: from.east + 2 }, offset: 0, sag: 0, tens: 0 }
  })

  spans = (drawn + town.reversed()).filter_map(each => each.span())
  corridor = 130_000 + 10_000 * tens
  var inspection = Inspection.new(spans, Limits { ..limits, corridor })
  var approaches = List.filled(spans.size, List<Approach>())
  for (spot, ends_batch) in trees
      + List.filled_by(25, i => (Spot { east: 12, north: i - 12, up: 1 }, false)) {
    position = spot.position()
    distances = spans.map(span => span.map_distance(position))
    home = distances.find_min_by(distance => distance) else panic("the town has spans")
    expect inspection.add(Point { position, label: :vegetation })
      == if distances[home] <= corridor { home } else { none }
    if ends_batch { inspection.catch_up() }

    for i, span in spans {
      if distances[i] > max(corridor, span.clearance) { continue }
      for wire, hung in span.wires {
        approaches[i].push(Approach {
          distance: hung.distance(position),
          position,
          span_index: i,
          wire_index: wire,
        })
      }
    }
  }

  inspection.catch_up()
  expect inspection.findings.map(found => found.closest) == approaches.map(own => own.min())
}

test "a full batch of trees is checked without being asked for" {
  var inspection = Inspection.new(corner_spans(), Limits { ..limits, corridor: 900_000 })
  for i in 0..=outer_trees.batch_size { _ = inspection.add(leaf(0, -101_000 - i, 10_000)) }
  expect inspection.findings[0].closest?.distance == 100_000
    and inspection.outer_trees.waiting.size == 1
}
