// Sample data that the tests of several modules share.
import ./points { Point, Position }

pub fn ground(x: Int, y: Int, z: Int = 0) -> Point {
  Point { position: Position { x, y, z }, label: :ground }
}

pub fn leaf(x: Int, y: Int, z: Int) -> Point {
  Point { position: Position { x, y, z }, label: :vegetation }
}

// How a survey is written. The scales and the origins are in micrometers.
pub data Layout {
  scales: [u32; 3] = [1000, 1000, 1000],
  origins: [Int; 3] = [0, 0, 0],
  record_size: u16 = 13,
}

pub fn Layout.header(self, point_count: u64) -> List<u8> {
  var bytes = copy "LASERSV1".bytes
  bytes.put_le64(point_count)
  bytes.put_le16(@record_size)
  for axis in 0..3 {
    bytes.put_le32(@scales[axis])
    bytes.put_le64(u64.wrap(@origins[axis]))
  }

  bytes
}

pub fn Layout.record(self, numbers: [i32; 3], label: u8) -> List<u8> {
  var bytes = List<u8>()
  for number in numbers { bytes.put_le32(u32.wrap(number)) }
  bytes.push(label)
  bytes.grow_to(@record_size, 0xee)
  bytes
}
