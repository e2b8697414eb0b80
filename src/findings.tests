import ./samples { corner_spans, ground, lawn, leaf }

fn findings_of(measured: [Point]) -> Findings {
  var findings = Findings.new(corner_spans()[0], 0, min_points: 5, wire_tolerance: 1000)
  for point in measured { _ = findings.add(point) }
  findings
}

fn status_of(measured: [Point]) -> Status {
  var flown = Flown.new(corner_spans(), size: 2000)
  for point in measured { flown.add(point) }
  findings_of(measured).status(flown)
}

test "a span is clear only if it was measured and has no close tree" {
  branch = leaf(10_000, -1000, 8000)
  expect status_of(lawn()) == :clear
  expect status_of(lawn() + [branch]) == :trim
  expect status_of([]) == :resurvey
  expect status_of([branch]) == :trim_and_resurvey
}

test "a tree exactly at the clearance isn't too close" {
  expect status_of(lawn() + [leaf(10_000, 1000, 6000)]) == :clear
  expect status_of(lawn() + [leaf(10_000, 1000, 6001)]) == :trim
}

test "the ground and the wire itself are never too close" {
  touching = Point { ..ground(10_000, 1000, 9000), label: each(:ground, :wire) }
  expect status_of(lawn() + [touching]) == :clear
}

test "a survey that stops at the outer wire leaves the span unmeasured" {
  measured = lawn().filter(point => point.position.y > -1000)
  expect (status_of(measured), findings_of(measured).thin_patches()) == (:resurvey, 4)
}

test "a span with an empty square needs a new survey, and trimming too if it has a close tree" {
  measured = lawn().filter(point => point.position.x > -2000)
  expect status_of(measured) == :resurvey
  expect status_of(measured + [leaf(10_000, -1000, 8000)]) == :trim_and_resurvey
}

test "the closest tree is kept, with the wire that it's closest to" {
  branch = leaf(10_000, -1000, 8000)
  findings = findings_of([leaf(10_000, 1000, 7000), branch, leaf(10_000, 0, 0)])
  expect findings.closest
    == Approach { distance: 1000, position: branch.position, span_index: 0, wire_index: 1 }
}
