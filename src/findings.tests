import ./samples { corner_spans, ground, lawn, leaf }

fn findings_of(measured: [Point]) -> Findings {
  var findings = Findings.new(corner_spans()[0], 0, clearance: 3000, min_points: 5)
  for point in measured { _ = findings.add(point) }
  findings
}

test "a span is clear only if it was measured and has no close tree" {
  branch = leaf(10_000, -1000, 8000)
  expect findings_of(lawn()).status() == :clear
  expect findings_of(lawn() + [branch]).status() == :trim
  expect findings_of([]).status() == :resurvey
  expect findings_of([branch]).status() == :trim_and_resurvey
}

test "a tree exactly at the clearance isn't too close" {
  expect findings_of(lawn() + [leaf(10_000, 1000, 6000)]).status() == :clear
  expect findings_of(lawn() + [leaf(10_000, 1000, 6001)]).status() == :trim
}

test "the ground and the wire itself are never too close" {
  touching = Point { ..ground(10_000, 1000, 9000), label: each(:ground, :wire) }
  expect findings_of(lawn() + [touching]).status() == :clear
}

test "a survey that stops at the outer wire leaves the span unmeasured" {
  findings = findings_of(lawn().filter(point => point.position.y > -1000))
  expect (findings.status(), findings.thin_patches()) == (:resurvey, 4)
}

test "the closest tree is kept, with the wire that it's closest to" {
  branch = leaf(10_000, -1000, 8000)
  findings = findings_of([leaf(10_000, 1000, 7000), branch, leaf(10_000, 0, 0)])
  expect findings.closest
    == Approach { clearance: 1000, position: branch.position, span: 0, wire: 1 }
}
