// The format of a survey file, which FORMATS.md describes.
must not panic

import ./points { Coordinate, Label, Point, Position }

pub const header_size = 54
pub const magic = "LASERSV1"

// A record has three coordinates and a label, and then whatever else the scanner added.
pub type RecordSize = Int where 13 <= it <= 0xffff
type Scale = u32 where it > 0

// Says what a record's number on one axis means. Both fields are in micrometers.
type Axis { scale: Scale, origin: Int }

pub type Header {
  pub readonly point_count: u64,
  pub readonly record_size: RecordSize,
  x: Axis,
  y: Axis,
  z: Axis,
}

pub table BadHeader | message: Str {
  not_a_survey      | "it isn't a survey file"
  cut_short         | "its header is cut short"
  short_records     | "its records are shorter than 13 bytes"
  zero_scale        | "one of its scales is zero"
}

pub table BadRecord | message: Str {
  unknown_label     | "its label isn't ground, wire or vegetation"
  off_the_grid      | "it's more than a million kilometers from the grid's zero"
}

// Whether each field is what FORMATS.md says that a survey with these bytes has.
pub spec fn Header.is_read_from(self, bytes: [u8]) -> Bool {
  bytes.size >= 54
    and bytes.le64(8) == @point_count
    and bytes.le16(16) == @record_size
    and @x.is_read_from(bytes, 18)
    and @y.is_read_from(bytes, 30)
    and @z.is_read_from(bytes, 42)
}

spec fn Axis.is_read_from(self, bytes: [u8], at: Int) -> Bool {
  bytes.le32(at) == @scale and bytes.le64(at + 4) is some(origin) and Int.wrap(origin) == @origin
}

pub fn read_header(bytes: [u8]) -> Header fails BadHeader {
  claim if succeeds { result.is_read_from(bytes) }

  if not bytes.starts_with(magic) { fail :not_a_survey }
  if bytes.size < header_size { fail :cut_short }

  Header {
    point_count: bytes.load_le64(8),
    record_size: RecordSize.of(bytes.load_le16(16)) else fail :short_records,
    x: read_axis(bytes[18..30]),
    y: read_axis(bytes[30..42]),
    z: read_axis(bytes[42..54]),
  }
}

fn read_axis(bytes: [u8]) -> Axis fails BadHeader {
  require bytes.size == 12

  scale = Scale.of(bytes.load_le32(0)) else fail :zero_scale
  Axis { scale, origin: Int.wrap(bytes.load_le64(4)) }
}

// Where the number at offset `at` of a record really lies, in micrometers, with no limit on size.
spec fn Axis.exact(self, record: [u8], at: Int) -> Int {
  @origin + @scale * i32.wrap(record.le32(at) else 0)
}

spec fn is_nearest_millimeter(millimeters: Int, micrometers: Int) -> Bool {
  -500 <= micrometers - 1000 * millimeters < 500
}

spec fn is_on_grid(micrometers: Int) -> Bool {
  -1_000_000_000_000_500 <= micrometers < 1_000_000_000_000_500
}

fn Axis.coordinate(self, record: [u8], at: Size) -> Coordinate fails BadRecord {
  require at + 4 <= record.size

  claim succeeds == is_on_grid(@exact(record, at))
  claim if succeeds { is_nearest_millimeter(result, @exact(record, at)) }

  // An i32 times a u32 always fits in an Int, but adding the origin may not.
  from_origin = Int(i32.wrap(record.load_le32(at))) * Int(@scale)
  rounded = @origin.checked_add(from_origin + 500) else fail :off_the_grid
  Coordinate.of(rounded.floor_div(1000)) else fail :off_the_grid
}

pub fn Header.read_point(self, record: [u8]) -> Point fails BadRecord {
  require record.size == @record_size

  // A point lands on the nearest millimeter, whatever the scale and the origin.
  claim if succeeds {
    is_nearest_millimeter(result.position.x, @x.exact(record, 0))
      and is_nearest_millimeter(result.position.y, @y.exact(record, 4))
      and is_nearest_millimeter(result.position.z, @z.exact(record, 8))
      and result.label.code == record[12]
  }

  // No good point is refused.
  claim succeeds
    == (1 <= record[12] <= 3
      and is_on_grid(@x.exact(record, 0))
      and is_on_grid(@y.exact(record, 4))
      and is_on_grid(@z.exact(record, 8)))

  label = Label.from_code(record[12]) else fail :unknown_label
  position = Position {
    x: @x.coordinate(record, 0),
    y: @y.coordinate(record, 4),
    z: @z.coordinate(record, 8),
  }

  Point { position, label }
}
