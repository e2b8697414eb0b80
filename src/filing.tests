import system { FakeDisk }

with Fs, Disk, FileInfo, FileControl = FakeDisk.new()

type SmallSpan = Int where 0 <= it < 3
type SmallLimit = Int where 1 <= it <= 6

fn expect_filed_in_order(homes: [SmallSpan], max_held: Size) {
  var filing = Filing.new(3, "scratch", max_held), expected = List.filled(3, List<u8>())
  for i, home in homes {
    record = [u8.wrap(i); record_size]
    filing.add(home, record)
    expected[home].extend(record)
    expect filing.shelves.sum(shelf => shelf.held.size) <= max_held * record_size
  }

  for span in 0..3 {
    var written = List<u8>(), sent: Sent = proof_only([])
    filing.write(span, bytes => written.extend(bytes), edit sent)
    expect written == expected[span]
    expect filing.count(span) == homes.count(home => home == span)
  }
}

test "each span gets back its own records, however often they're spilled" (
  homes: List<SmallSpan>,
  max_held: SmallLimit,
) {
  io.make_folders("scratch")
  expect_filed_in_order(homes, max_held)
}

test "a failing disk may stop the filing, but never loses a record silently" {
  io.make_folders("scratch")
  simulate(() => expect_filed_in_order([0, 1, 0, 2, 2, 0, 1], 2) catch io.Error(_) {})
}

test "only a large job needs a scratch folder" {
  expect_filed_in_order([0, 1], 2)
  expect expect_filed_in_order([0, 1, 2], 2) fails io.Error { reason: :missing, .. }
}
