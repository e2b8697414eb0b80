import ./inspection { Inspection, Limits }
import ./line { Span }
import ./points { Point, Position }
import ./samples { at, corner_spans, lawn, leaf, limits, span_of, wire_between, wire_point }
import ./wires

fn rows_for(measured: [Point], spans: [Span] = corner_spans()) -> List<Text> {
  var checked = Inspection.new(spans, Limits { ..limits, corridor: 5000 })
  for point in measured { _ = checked.add(point) }
  list = to_csv(checked.findings, checked.flown, checked.work_sites())
  expect list.starts_with("rank,status,clearance,span,poles,wire,x,y,z,points,other_spans,note\n")
  list.lines()[1..].map(row => "{row}")
}

test "sites are ranked by clearance, and name every span that they threaten" {
  trees = [leaf(10_000, -1000, 6500), leaf(10_200, -1300, 6400), leaf(19_000, 1500, 9723)]
  expect rows_for(lawn() + trees) == [
    "1,trim,0.507,1,P1 to P2,north,19.000,1.500,9.723,1,2,0.000 m east-west by 0.000 m north-south",
    // The writer quotes a row that has a minus sign, so that no spreadsheet sees a formula in it.
    `"2","trim","2.500","1","P1 to P2","south","10.000","-1.000","6.500","2","",`
      + `"0.200 m east-west by 0.300 m north-south"`,
  ]
}

test "clear spans go by clearance, and one with no vegetation comes last" {
  expect rows_for(lawn() + [leaf(20_000, 10_000, 4000)])
    == [",clear,5.000,2,P2 to P3,middle,20.000,10.000,4.000,,,", ",clear,,1,P1 to P2,,,,,,,"]
}

test "a thinly measured span comes before the clear ones, even if it also has a site" {
  near_half = lawn().filter(point => point.position.y < 10_000)
  expect rows_for(near_half + [leaf(20_000, 10_000, 8000)])[1..]
    == [",resurvey,,2,P2 to P3,,,,,,,too few points in 4 of 8 patches", ",clear,,1,P1 to P2,,,,,,,"]
}

test "the note names the span's first misplaced wire in the table" {
  strays = List.filled(5, wire_point(10_000, -1000, 7000))
  expect rows_for(lawn() + strays)[0]
    == ",resurvey,,1,P1 to P2,,,,,,,wire north is 2.828 m from the nearest wire point"
  expect rows_for(lawn() + strays + [wire_point(10_000, 1000, 9000)])[0]
    == ",resurvey,,1,P1 to P2,,,,,,,wire south is 2.000 m from the nearest wire point"
}

type Step = Int where -8000 <= it <= 8000
type Reach = Int where -3000 <= it <= 3000

// A span from zero, with a level wire 10 m up on each side.
fn span_to(end: (Step, Step), offset: Reach) -> Span? {
  (from, to) = (at(0, 0, 10_000), at(end.0, end.1, 10_000))
  hung = [try wires.hang("A", from, to, offset, 0), try wires.hang("B", to, from, offset, 0)]
  span_of(from, hung)
}

// A ground point every half meter, well beyond any such span.
fn meadow() -> List<Point> {
  samples.ground_grid((-15_750, -15_750), (15_750, 15_750), step: 500)
}

fn square_at(place: Position) -> (Int, Int) { (place.x.floor_div(2000), place.y.floor_div(2000)) }

// Everything was flown but the 2 m square that the tree is in, where only a wire was seen.
test "no tree can hide from a clear span in land that wasn't flown" (
  end: (Step, Step),
  offset: Reach,
  along: u8,
  aside: (Reach, Reach),
) {
  span = span_to(end, offset) else return
  wire = span.wires[each(0, 1)]
  tree = Position {
    x: wire.start.x + (wire.end.x - wire.start.x) * along / 255 + aside.0,
    y: wire.start.y + (wire.end.y - wire.start.y) * along / 255 + aside.1,
    z: 10_000,
  }

  if wire.distance(tree) >= 3000 { return }
  flown = meadow().filter(point => square_at(point.position) != square_at(tree))
  rows = rows_for(flown + [wire_point(tree.x, tree.y, tree.z)], [span])
  expect rows.size == 1 and rows[0].contains("resurvey")
}

type Height = Int where -40_000 <= it <= 40_000
type Sag = Int where 0 <= it <= 20_000

// A wire of 8 m, as a row of the table could describe it.
data Hanging { from_z: Height, to_z: Height, offset: Reach, sag: Sag }

// The scanner sees the real wire every 10 cm. Its offset is measured from the listed one.
test "a span is clear just if its table puts the wire above ground, near where it was seen" (
  listed: Hanging,
  real: Hanging,
) {
  from = at(0, 0, listed.from_z)
  wire = wire_between(from, at(8000, 0, listed.to_z), listed.offset, listed.sag)
  seen = List.filled_by(81, i => {
    z = real.from_z + (real.to_z - real.from_z) * i / 80 - real.sag * i * (80 - i) / 1600
    wire_point(i * 100, -listed.offset + real.offset, z)
  })

  rows = rows_for(meadow() + seen, [span_of(from, [wire])])
  is_confirmed = seen[27..54].any(point => wire.distance(point.position) <= 1000)
  is_above_ground = F64(listed.from_z + listed.to_z) / 2.0 - F64(listed.sag) >= -0.5
  is_clear = is_confirmed and is_above_ground
  expect rows.size == 1 and rows[0].starts_with(if is_clear { ",clear," } else { ",resurvey," })
  expect rows[0].ends_with("below the ground") == (is_confirmed and not is_above_ground)
}
