import ./samples { leaf }

const pole = Position { x: 1000, y: -2, z: 0 }

test "a record, worked by hand" {
  expect encode_record(leaf(1258, -3, 7), pole) == [2, 1, 0, 0, 255, 255, 255, 255, 7, 0, 0, 0, 3]
}

test "a point that's one millimeter out of reach is refused" {
  expect encode_record(leaf(0, 0, each(2_147_483_647, -2_147_483_648)), pole) is not none
  expect encode_record(leaf(0, 0, each(2_147_483_648, -2_147_483_649)), pole) is none
}

fn words(numbers: [Int]) -> List<u8> {
  var bytes = List<u8>()
  for number in numbers { bytes.put_le64(u64.wrap(number)) }
  bytes
}

fn two_spans() -> Index {
  var index = Index.new()
  index.add("A to B", pole, :trim, 5)
  index.add("B to C", pole, :resurvey, 2)
  index
}

test "a header and an index, worked by hand" {
  header = concat(["SPANPTS1", words([2, 7, 110])])
  first = concat([words([1000, -2, 0, 0, 5]), [2], words([6]), "A to B"])
  second = concat([words([1000, -2, 0, 5, 2]), [3], words([6]), "B to C"])
  expect two_spans().encode() == header + first + second
}

// Reads the start of a file that has seven records after it.
fn decoded(start: [u8]) -> Index {
  header = decode_header(start[..32], start.size + 7 * 13)
  decode_index(start[32..], header)
}

test "an index reads back as it was written" {
  expect decoded(two_spans().encode()).entries == two_spans().entries
}

test "any index reads back, whatever its names and statuses" (
  spans: List<(Text, Position, Status, u32)>,
) {
  var index = Index.new()
  for (name, origin, status, count) in spans { index.add(name, origin, status, count) }
  start = index.encode()
  header = decode_header(start[..32], start.size + index.point_count * 13)
  expect decode_index(start[32..], header).entries == index.entries
}

test "no damaged byte changes a count unnoticed" {
  whole = two_spans().encode()
  for at in 0..whole.size {
    for byte in 0..=255 {
      var damaged = copy whole
      damaged[at] = u8(byte)
      index = decoded(damaged) catch _ { continue }
      expect index.entries.map(entry => (entry.first_point, entry.point_count)) == [(0, 5), (5, 2)]
    }
  }
}
