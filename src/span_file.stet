// The format of the file that holds the points by span, which FORMATS.md describes.
import ./findings { Status }
import ./points { Coordinate, Label, Point, Position }

const magic = "SPANPTS1"
pub const record_size = 13

pub type Record = [u8; record_size]

spec fn fits_in_record(offset: Int) -> Bool { -2_147_483_648 <= offset <= 2_147_483_647 }

// Returns none if the point is too far from its span's origin.
pub fn encode_record(point: Point, origin: Position) -> Record? {
  // The change of origin loses nothing.
  claim if result is some(record) { decode_record(record, origin) == point }
  claim (result is not none)
    == (fits_in_record(point.position.x - origin.x)
      and fits_in_record(point.position.y - origin.y)
      and fits_in_record(point.position.z - origin.z))

  var record = [u8(0); record_size]
  record.store_le32(0, u32.wrap(try i32.of(point.position.x - origin.x)))
  record.store_le32(4, u32.wrap(try i32.of(point.position.y - origin.y)))
  record.store_le32(8, u32.wrap(try i32.of(point.position.z - origin.z)))
  record[12] = point.label.code
  record
}

pub fn decode_record(record: [u8], origin: Position) -> Point? {
  require record.size == record_size

  position = Position {
    x: try Coordinate.of(origin.x + i32.wrap(record.load_le32(0))),
    y: try Coordinate.of(origin.y + i32.wrap(record.load_le32(4))),
    z: try Coordinate.of(origin.z + i32.wrap(record.load_le32(8))),
  }

  Point { position, label: try Label.from_code(record[12]) }
}

// `first_point` is the number of records that come before this span's.
pub data Entry {
  name: Text,
  origin: Position,
  status: Status,
  first_point: Size,
  point_count: Size,
}

pub type Index { pub readonly entries: List<Entry>, pub readonly point_count: Size }
  // The spans share out the records, with no gap or overlap.
  claim @point_count == @entries.sum(entry => entry.point_count)
  claim every i, entry in @entries {
    entry.first_point == @entries[..i].sum(earlier => earlier.point_count)
  }

pub fn Index.new() -> Index { Index { entries: [], point_count: 0 } }

pub fn Index.add(edit self, name: Str, origin: Position, status: Status, point_count: Size) {
  @entries.push(Entry { name, origin, status, first_point: @point_count, point_count })
  @point_count += point_count
}

// Returns the header and the index, which is all that comes before the records.
pub fn Index.encode(self) -> List<u8> {
  var entries = List<u8>()
  for entry in @entries {
    for coordinate in [entry.origin.x, entry.origin.y, entry.origin.z] {
      entries.put_le64(u64.wrap(coordinate))
    }

    entries.put_le64(u64(entry.first_point))
    entries.put_le64(u64(entry.point_count))
    entries.push(entry.status.code)
    entries.put_le64(u64(entry.name.size))
    entries.extend(entry.name)
  }

  var header = copy magic.bytes
  for count in [@entries.size, @point_count, entries.size] { header.put_le64(u64(count)) }
  header + entries
}
