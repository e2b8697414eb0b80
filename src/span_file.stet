// The format of the file that holds the points by span, which FORMATS.md describes.
import cursor
import ./findings { Status }
import ./points { Coordinate, Label, Point, Position }

const magic = "SPANPTS1"
pub const header_size = 32
pub const record_size = 13

pub type Record = [u8; record_size]

spec fn fits_in_record(offset: Int) -> Bool { -2_147_483_648 <= offset <= 2_147_483_647 }

// Returns none if the point is too far from its span's origin.
pub fn encode_record(point: Point, origin: Position) -> Record? {
  // The change of origin loses nothing.
  claim if result is some(record) { decode_record(record, origin) == point }
  claim (result is not none)
    == (fits_in_record(point.position.x - origin.x)
      and fits_in_record(point.position.y - origin.y)
      and fits_in_record(point.position.z - origin.z))

  var record = [u8(0); record_size]
  record.store_le32(0, u32.wrap(try i32.of(point.position.x - origin.x)))
  record.store_le32(4, u32.wrap(try i32.of(point.position.y - origin.y)))
  record.store_le32(8, u32.wrap(try i32.of(point.position.z - origin.z)))
  record[12] = point.label.code
  record
}

pub fn decode_record(record: [u8], origin: Position) -> Point? {
  require record.size == record_size

  position = Position {
    x: try Coordinate.of(origin.x + i32.wrap(record.load_le32(0))),
    y: try Coordinate.of(origin.y + i32.wrap(record.load_le32(4))),
    z: try Coordinate.of(origin.z + i32.wrap(record.load_le32(8))),
  }

  Point { position, label: try Label.from_code(record[12]) }
}

// `first_point` is the number of records that come before this span's.
pub data Entry {
  name: Text,
  origin: Position,
  status: Status,
  first_point: Size,
  point_count: Size,
}

pub type Index { pub readonly entries: List<Entry>, pub readonly point_count: Size }
  // The spans share out the records, with no gap or overlap.
  claim @point_count == @entries.sum(entry => entry.point_count)
  claim every i, entry in @entries {
    entry.first_point == @entries[..i].sum(earlier => earlier.point_count)
  }

pub fn Index.new() -> Index { Index { entries: [], point_count: 0 } }

pub fn Index.add(edit self, name: Str, origin: Position, status: Status, point_count: Size) {
  @entries.push(Entry { name, origin, status, first_point: @point_count, point_count })
  @point_count += point_count
}

// Returns the header and the index, which is all that comes before the records.
pub fn Index.encode(self) -> List<u8> {
  claim result.size >= header_size
  claim result.le64(8) == @entries.size
    and result.le64(16) == @point_count
    and result.le64(24) == result.size - header_size

  var entries = List<u8>()
  for entry in @entries {
    for coordinate in [entry.origin.x, entry.origin.y, entry.origin.z] {
      entries.put_le64(u64.wrap(coordinate))
    }

    entries.put_le64(u64(entry.first_point))
    entries.put_le64(u64(entry.point_count))
    entries.push(entry.status.code)
    entries.put_le64(u64(entry.name.size))
    entries.extend(entry.name)
  }

  var header = copy magic.bytes
  for count in [@entries.size, @point_count, entries.size] { header.put_le64(u64(count)) }
  header + entries
}

pub table Damaged | message: Str {
  not_a_span_file | "it isn't a span file"
  wrong_size      | "its size doesn't match its header"
  bad_index       | "its index is damaged"
  bad_record      | "one of its points is damaged"
}

pub data Header { span_count: Size, point_count: Size, index_size: Size }

pub fn decode_header(bytes: [u8], file_size: Size) -> Header fails Damaged {
  require bytes.size == header_size

  claim if succeeds {
    file_size == 32 + result.index_size + 13 * result.point_count
  }

  if not bytes.starts_with(magic) { fail :not_a_span_file }
  header = Header {
    span_count: Size.of(bytes.load_le64(8)) else fail :wrong_size,
    point_count: Size.of(bytes.load_le64(16)) else fail :wrong_size,
    index_size: Size.of(bytes.load_le64(24)) else fail :wrong_size,
  }

  if header.offset_of(header.point_count) != file_size { fail :wrong_size }
  header
}

// Where a record is in the file, given how many come before it.
pub fn Header.offset_of(self, point: Size) -> Int {
  header_size + @index_size + point * record_size
}

pub fn decode_index(bytes: [u8], header: Header) -> Index fails Damaged {
  claim if succeeds {
    result.entries.size == header.span_count and result.point_count == header.point_count
  }

  var input = cursor.new(bytes), index = Index.new()
  for _ in 0..header.span_count {
    entry = (decode_entry(edit input) catch _ { fail :bad_index }) else fail :bad_index
    points_left = header.point_count - index.point_count
    if entry.first_point != index.point_count or entry.point_count > points_left { fail :bad_index }
    index.add(entry.name, entry.origin, entry.status, entry.point_count)
  }

  if not input.is_at_end() or index.point_count != header.point_count { fail :bad_index }
  index
}

// Returns none if a field holds something impossible.
fn decode_entry(edit input: cursor.Cursor) -> Entry? {
  x = try Coordinate.of(Int.wrap(input.le64()))
  y = try Coordinate.of(Int.wrap(input.le64()))
  z = try Coordinate.of(Int.wrap(input.le64()))
  first_point = try Size.of(input.le64())
  point_count = try Size.of(input.le64())
  code = input.u8()
  status = try Status.all.first_where(known => known.code == code)
  name_size = try Size.of(input.le64())
  name = try input.bytes(name_size).utf8()
  Entry { name, origin: Position { x, y, z }, status, first_point, point_count }
}
