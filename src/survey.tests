import ./samples { Layout, ground, leaf }

fn point_from(layout: Layout, numbers: [i32; 3], label: u8 = 1) -> Point {
  read_header(layout.header(1)).read_point(layout.record(numbers, label))
}

test "each axis has its own scale and origin" {
  layout = Layout {
    scales: [10_000, 250, 1000],
    origins: [500_000_000_000, -2_000_000, 7000],
    record_size: 20,
  }

  expect point_from(layout, [-3, 8, 5], 3) == leaf(499_999_970, -1998, 12)
  expect read_header(layout.header(77)).point_count == 77
}

test "half a millimeter rounds up, on both sides of zero" {
  layout = Layout { scales: [1, 1, 1] }
  expect point_from(layout, [499, 500, 1500]) == ground(0, 1, 2)
  expect point_from(layout, [-500, -501, -1500]) == ground(0, -1, -1)
}

test "a huge origin and a huge offset can cancel" {
  layout = Layout { scales: [u32.max_value(), 1, 1], origins: [Int.max_value(), 0, 0] }
  expect point_from(layout, [i32.min_value(), 0, 0]) == ground(2_147_484, 0)
}

test "a sum that would wrap around to a believable place is refused" {
  layout = Layout { scales: [u32.max_value(), 1, 1], origins: [Int.max_value(), 0, 0] }
  expect point_from(layout, [i32.max_value(), 0, 0]) fails BadRecord.off_the_grid
}

test "an unknown label is refused" {
  expect point_from(Layout {}, [0, 0, 0], each(0, 4, 255)) fails BadRecord.unknown_label
}

test "an impossible header is refused" {
  expect read_header("pole,x,y,z") fails :not_a_survey
  expect read_header(Layout {}.header(0)[..53]) fails :cut_short
  expect read_header(Layout { record_size: 12 }.header(0)) fails :short_records
  expect read_header(Layout { scales: [1, 1, 0] }.header(0)) fails :zero_scale
}
