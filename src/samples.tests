// Sample data that the tests of several modules share.
import ./inspection { Limits }
import ./line { Span }
import ./points { Point, Position }
import ./sites { Approach }
import ./tables
import ./wires { Length, Wire }

pub fn at(x: Int, y: Int, z: Int = 0) -> Position { Position { x, y, z } }

pub fn ground(x: Int, y: Int, z: Int = 0) -> Point {
  Point { position: at(x, y, z), label: :ground }
}

pub fn leaf(x: Int, y: Int, z: Int) -> Point { Point { position: at(x, y, z), label: :vegetation } }

pub fn wire_point(x: Int, y: Int, z: Int) -> Point { Point { position: at(x, y, z), label: :wire } }

// A ground point every `step`, from one corner to the other, a column at a time.
pub fn ground_grid(from: (Int, Int), to: (Int, Int), step: Int, z: Int = 0) -> List<Point> {
  var grid = List<Point>()
  for x in from.0..=to.0 by step {
    for y in from.1..=to.1 by step { grid.push(ground(x, y, z)) }
  }

  grid
}

// A tree that's too close to a span's first wire.
pub fn twig(x: Int, y: Int, distance: Int = 1000, span_index: Size = 0) -> Approach {
  Approach { distance, position: at(x, y, 7000), span_index, wire_index: 0 }
}

pub fn wire_between(from: Position, to: Position, offset: Int = 0, sag: Length = 0) -> Wire {
  wires.hang("A", from, to, offset, sag) else panic("the test's wire can be hung")
}

pub fn span_of(origin: Position, hung: [Wire], clearance: Length = 3000) -> Span {
  Span { name: "span", origin, wires: hung, clearance }
}

pub const wires_heading = "from,to,wire,from_height,to_height,offset,sag"

// `more_columns` follow the ones that every table has.
pub fn wires_table(rows: [Str], more_columns: [Str] = []) -> Text {
  heading = ([wires_heading] + more_columns).join(",")
  "{heading}\n{rows.join("\n")}"
}

// The spans that two tables make, with the default clearance.
pub fn spans_from(poles: Str, wires_text: Str) -> List<Span> {
  tables.read_spans(wires_text, tables.read_poles(poles), 3000)
}

pub const three_poles = "pole,x,y,z\nP1,100,200,5\nP2, 140, 200, 6.25\nP3,140,230,7\n"

// The spans of some rows of wires between those poles.
pub fn three_pole_spans(rows: Str) -> List<Span> { spans_from(three_poles, wires_table([rows])) }

// A line that runs 20 m east and then 20 m north. The first span has a wire 1 m to each side, and
// the second has one down its middle. All hang from a height of 10 m, and sag by 1 m.
pub const corner_poles = "pole,x,y,z\nP1,0,0,0\nP2,20,0,0\nP3,20,20,0\n"

pub const corner_wires =
  wires_table(["P1,P2,north,10,10,-1,1", "P1,P2,south,10,10,1,1", "P2,P3,middle,10,10,0,1"])

pub fn corner_spans() -> List<Span> { spans_from(corner_poles, corner_wires) }

// A ground point in each square meter, to 3 m beyond that line's poles on every side.
pub fn lawn() -> List<Point> { ground_grid((-2500, -2500), (22_500, 22_500), step: 1000) }

// The command's defaults.
pub const limits = Limits {
  corridor: 15_000,
  site_gap: 2000,
  min_points: 5,
  square: 2000,
  wire_tolerance: 1000,
}

// How a survey is written. The scales and the origins are in micrometers.
pub data Layout {
  scales: [u32; 3] = [1000, 1000, 1000],
  origins: [Int; 3] = [0, 0, 0],
  record_size: u16 = 13,
}

pub fn Layout.header(self, point_count: u64) -> List<u8> {
  var bytes = copy "LASERSV1".bytes
  bytes.put_le64(point_count)
  bytes.put_le16(@record_size)
  for axis in 0..3 {
    bytes.put_le32(@scales[axis])
    bytes.put_le64(u64.wrap(@origins[axis]))
  }

  bytes
}

pub fn Layout.record(self, numbers: [i32; 3], label: u8) -> List<u8> {
  var bytes = List<u8>()
  for number in numbers { bytes.put_le32(u32.wrap(number)) }
  bytes.push(label)
  bytes.grow_to(@record_size, 0xee)
  bytes
}

// The layout has to be able to hold each of the points exactly.
pub fn Layout.survey(self, measured: [Point]) -> List<u8> {
  var bytes = @header(u64(measured.size))
  for point in measured {
    Position { x, y, z } = point.position
    bytes.extend(@record([@number(0, x), @number(1, y), @number(2, z)], point.label.code))
  }

  bytes
}

fn Layout.number(self, axis: Int, millimeters: Int) -> i32 {
  from_origin = millimeters * 1000 - @origins[axis]
  expect from_origin % @scales[axis] == 0
  i32(from_origin / @scales[axis])
}

// Centimeters across and half millimeters up, from a distant origin, in long records.
pub const other_layout = Layout {
  scales: [10_000, 10_000, 500],
  origins: [-700_000_000_000, 4_000_000_000_000, 250_000],
  record_size: 34,
}
