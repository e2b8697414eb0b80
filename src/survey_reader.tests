import system { FakeDisk }
import ./samples { Layout, ground }

with Fs, Disk, FileInfo, FileControl = FakeDisk.new()

fn read_back(bytes: [u8], batch_bytes: Size = 40) -> List<Point> {
  io.save("survey", bytes)
  var seen = List<Point>()
  count = each_point("survey", batch_bytes, point => seen.push(point))
  expect count == u64(seen.size)
  seen
}

fn row_of(count: Size) -> List<Point> { List.filled_by(count, i => ground(i, -i, 7)) }

test "every point is read once, wherever the batches end" {
  measured = row_of(each(0..8))
  layout = Layout { record_size: each(13, 20, 65_535) }
  expect read_back(layout.survey(measured)) == measured
}

test "a survey that's cut short anywhere is refused" {
  whole = Layout {}.survey(row_of(7))
  for size in 0..54 { expect read_back(whole[..size]) fails Damaged.header(_) }
  for size in 54..whole.size {
    found = u64((size - 54) / 13)
    _ = read_back(whole[..size]) catch Damaged(damage) {
      expect damage == :too_short(7, found)
      continue
    }

    expect false
  }
}

test "anything after the counted points is refused" {
  extra = List.filled(each(1, 13), u8(1))
  expect read_back(Layout {}.survey(row_of(3)) + extra) fails Damaged.too_long(3)
}

test "a huge count in the header allocates nothing" {
  expect read_back(Layout {}.header(u64.max_value())) fails Damaged.too_short(_, 0)
}

test "a bad record is named by its number" {
  var bytes = Layout {}.survey(row_of(7))
  bytes[54 + 4 * 13 + 12] = 9
  expect read_back(bytes) fails Damaged.record(5, :unknown_label)
}

test "a survey that's written over while it's read is refused" {
  layout = Layout { record_size: 65_535 }
  io.save("survey", layout.survey(row_of(7)))
  file = io.open_to_write("survey")
  newer = layout.survey(row_of(7).reversed())
  expect each_point("survey", 40, _ => file.write_at(0, newer)) fails io.Error {
    reason: :changed,
    ..,
  }
}

type Rewrite = write_over | empty_and_write | replace_by_rename

fn rewrite(how: Rewrite, bytes: [u8]) {
  if how is :replace_by_rename { return io.save("survey", bytes) }
  file = io.open_to_write("survey")
  if how is :empty_and_write { file.resize(0) }
  file.write_at(0, bytes)
}

type Few = Int where 0 <= it <= 8

test "whenever a survey is rewritten, it's refused or read as it was" (
  how: Rewrite,
  at_point: Few,
  newer_count: Few,
) {
  layout = Layout { record_size: 5000 }
  (older, newer) = (row_of(7), List.filled(newer_count, ground(1, 2, 3)))
  io.save("survey", layout.survey(older))
  var seen = List<Point>()
  _ = each_point("survey", 40, point => {
    if seen.size == at_point { rewrite(how, layout.survey(newer)) }
    seen.push(point)
  }) catch _ {
    // Only a change to the very file that's being read is a reason to refuse it.
    expect at_point < older.size and how != :replace_by_rename
    return
  }

  expect seen == older
}
