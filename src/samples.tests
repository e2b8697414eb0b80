// Sample data that the tests of several modules share.
import ./line { Span }
import ./points { Point, Position }

pub fn ground(x: Int, y: Int, z: Int = 0) -> Point {
  Point { position: Position { x, y, z }, label: :ground }
}

pub fn leaf(x: Int, y: Int, z: Int) -> Point {
  Point { position: Position { x, y, z }, label: :vegetation }
}

pub fn wire_point(x: Int, y: Int, z: Int) -> Point {
  Point { position: Position { x, y, z }, label: :wire }
}

// How a survey is written. The scales and the origins are in micrometers.
pub data Layout {
  scales: [u32; 3] = [1000, 1000, 1000],
  origins: [Int; 3] = [0, 0, 0],
  record_size: u16 = 13,
}

pub fn Layout.header(self, point_count: u64) -> List<u8> {
  var bytes = copy "LASERSV1".bytes
  bytes.put_le64(point_count)
  bytes.put_le16(@record_size)
  for axis in 0..3 {
    bytes.put_le32(@scales[axis])
    bytes.put_le64(u64.wrap(@origins[axis]))
  }

  bytes
}

pub fn Layout.record(self, numbers: [i32; 3], label: u8) -> List<u8> {
  var bytes = List<u8>()
  for number in numbers { bytes.put_le32(u32.wrap(number)) }
  bytes.push(label)
  bytes.grow_to(@record_size, 0xee)
  bytes
}

// A line that runs 20 m east and then 20 m north. The first span has a wire 1 m to each side, and
// the second has one down its middle. All hang from a height of 10 m, and sag by 1 m.
pub const poles_table = "pole,x,y,z\nP1,0,0,0\nP2,20,0,0\nP3,20,20,0\n"
pub const wires_table = """
  from,to,wire,from_height,to_height,offset,sag
  P1,P2,north,10,10,-1,1
  P1,P2,south,10,10,1,1
  P2,P3,middle,10,10,0,1
  """

pub fn corner_spans() -> List<Span> {
  line.read_spans(wires_table, line.read_poles(poles_table), 3000)
}

// A ground point in each square meter, to 3 m beyond the poles on every side.
pub fn lawn() -> List<Point> {
  List.filled_by(26 * 26, i => ground(i / 26 * 1000 - 2500, i % 26 * 1000 - 2500))
}

// The layout has to be able to hold each of the points exactly.
pub fn Layout.survey(self, measured: [Point]) -> List<u8> {
  var bytes = @header(u64(measured.size))
  for point in measured {
    Position { x, y, z } = point.position
    bytes.extend(@record([@number(0, x), @number(1, y), @number(2, z)], point.label.code))
  }

  bytes
}

fn Layout.number(self, axis: Int, millimeters: Int) -> i32 {
  from_origin = millimeters * 1000 - @origins[axis]
  expect from_origin % @scales[axis] == 0
  i32(from_origin / @scales[axis])
}

// Centimeters across and half millimeters up, from a distant origin, in long records.
pub const other_layout = Layout {
  scales: [10_000, 10_000, 500],
  origins: [-700_000_000_000, 4_000_000_000_000, 250_000],
  record_size: 34,
}
