// What the points near one span have shown about it, and the status that follows.
import ./coverage { Coverage, MinPoints }
import ./flown { Flown, could_be_too_close }
import ./line { Span }
import ./points { Point, Position }
import ./sites { Approach }
import ./squares { Square }
import ./wire_check { WireCheck, is_buried, is_misplaced, witness_count }
import ./wires { Length }

// `code` is the status's byte in a span file.
pub table Status    | code: u8 | words: Str {
  clear             | 1        | "clear"
  trim              | 2        | "trim"
  resurvey          | 3        | "resurvey"
  trim_and_resurvey | 4        | "trim and resurvey"
}

// Why a span needs a new survey.
pub type Doubt =
  | misplaced_wire(name: Text, distance: Int)
  | buried_wire(name: Text, depth: Int)
  | thin_patches
  | empty_square(Square)

// `closest` is the nearest vegetation so far, whether or not it's too close.
pub type Findings {
  pub readonly span: Span,
  pub readonly span_index: Size,
  pub readonly min_points: MinPoints,
  pub readonly wire_tolerance: Length,
  pub readonly closest: Approach?,
  coverages: List<Coverage>,
  wire_checks: List<WireCheck>,
  pub readonly checked: ProofOnly<List<Point>>,
}
  // Each wire's coverage is counted, as far to each side as a tree could be too close.
  claim @coverages.size == @span.wires.size and every i, under in @coverages {
    identical(under.wire, @span.wires[i])
      and under.width == @span.clearance
      and under.min_points == @min_points
      and under.added == @checked
  }
  // Each wire is checked against the wire points and the ground, as far to each side.
  claim @wire_checks.size == @span.wires.size and every i, check in @wire_checks {
    identical(check.wire, @span.wires[i])
      and check.width == @span.clearance
      and check.tolerance == @wire_tolerance
      and check.added == @checked
  }
  // `closest` is a tree that was checked, with its true distance, and no other was closer.
  claim if @closest is some(known) {
    @checked.has(Point { position: known.position, label: :vegetation }) and @is_true(known)
  }
  claim every point in @checked { @accounts_for(point) }

pub fn Findings.new(
  span: Span,
  span_index: Size,
  min_points: MinPoints,
  wire_tolerance: Length,
) -> Findings {
  coverages = span.wires.map(wire => Coverage.new(wire, span.clearance, min_points))
  wire_checks = span.wires.map(wire => WireCheck.new(wire, span.clearance, wire_tolerance))
  Findings {
    span,
    span_index,
    min_points,
    wire_tolerance,
    closest: none,
    coverages,
    wire_checks,
    checked: proof_only([]),
  }
}

// Whether the closest vegetation on record is at least as close as this point is to any wire.
pub spec fn Findings.accounts_for(self, point: Point) -> Bool {
  point.label != :vegetation
    or (@closest is some(known)
      and every wire in @span.wires { known.distance <= wire.distance(point.position) })
}

// Whether the approach names one of this span's wires, and gives the distance to it.
pub spec fn Findings.is_true(self, approach: Approach) -> Bool {
  approach.span_index == @span_index
    and approach.wire_index < @span.wires.size
    and approach.distance == @span.wires[approach.wire_index].distance(approach.position)
}

// Whether the approach is from this position to whichever of the wires is nearest.
pub spec fn Findings.is_nearest(self, approach: Approach, position: Position) -> Bool {
  approach.position == position
    and @is_true(approach)
    and every wire in @span.wires { approach.distance <= wire.distance(position) }
}

pub spec fn Findings.is_too_close(self, point: Point) -> Bool {
  point.label == :vegetation
    and any wire in @span.wires { wire.distance(point.position) < @span.clearance }
}

pub spec fn Findings.has_close_tree(self) -> Bool {
  @closest is some(known) and known.distance < @span.clearance
}

// Whether these are the `earlier` findings, perhaps after more points. They're of the same span,
// with the same limits, and have lost no point, no wire's witness and no closer tree.
pub spec fn Findings.forgets_nothing_of(self, earlier: Findings) -> Bool {
  identical(@span, earlier.span)
    and @span_index == earlier.span_index
    and @min_points == earlier.min_points
    and @wire_tolerance == earlier.wire_tolerance
    and (every point in earlier.checked { @checked.has(point) })
    and (every wire in earlier.span.wires {
      witness_count(@checked, wire, earlier.span.clearance)
        >= witness_count(earlier.checked, wire, earlier.span.clearance)
    })
    and if earlier.closest is some(known) {
      @closest is some(kept) and kept.distance <= known.distance
    } else {
      true
    }
}

// Returns how close the point comes, if it's vegetation that's too close.
pub fn Findings.add(edit self, point: Point) -> Approach? {
  claim @checked == old @checked + [point]
  claim @accounts_for(point)
  claim if old @closest is some(before) {
    @closest is some(after) and after.distance <= before.distance
  }

  claim (result is not none) == @is_too_close(point)
  claim if result is some(approach) { @is_nearest(approach, point.position) }

  tree: Approach? = if point.label is :vegetation { @approach(point.position) } else { none }
  @checked = proof_only(@checked + [point])
  for edit under in @coverages { under.add(point) }
  for edit check in @wire_checks { check.add(point) }

  approach = try tree
  @closest = if @closest is some(known) and known < approach { known } else { approach }
  if approach.distance < @span.clearance { approach } else { none }
}

fn Findings.approach(self, position: Position) -> Approach {
  claim @is_nearest(result, position)

  var nearest: Size = 0, least = @span.wires[0].distance(position)
  for i in 1..@span.wires.size {
    distance = @span.wires[i].distance(position)
    if distance < least { (nearest, least) = (i, distance) }
  }

  Approach { distance: least, position, span_index: @span_index, wire_index: nearest }
}

pub fn Findings.thin_patches(self) -> Int { @coverages.sum(under => under.thin_patches()) }

pub spec fn Findings.is_well_measured(self) -> Bool {
  every under in @coverages {
    every patch in 0..under.wire.patch_count() { under.measurements(patch) >= @min_points }
  }
}

pub spec fn Findings.has_misplaced_wire(self, points: [Point]) -> Bool {
  any wire in @span.wires { is_misplaced(wire, points, @span.clearance, @wire_tolerance) }
}

pub spec fn Findings.has_buried_wire(self, points: [Point]) -> Bool {
  any wire in @span.wires { is_buried(wire, points, @span.clearance) }
}

pub spec fn Findings.is_beyond_doubt(self, flown: Flown) -> Bool {
  not @has_misplaced_wire(@checked)
    and not @has_buried_wire(@checked)
    and @is_well_measured()
    and flown.first_gap(@span) is none
}

// Returns the first that applies.
pub fn Findings.doubt(self, flown: Flown) -> Doubt? {
  claim (result is none) == @is_beyond_doubt(flown)

  for check in @wire_checks {
    if check.miss() is some(distance) { return :misplaced_wire(check.wire.name, distance) }
  }

  for check in @wire_checks {
    if check.depth() is some(depth) { return :buried_wire(check.wire.name, depth) }
  }

  if not @coverages.all(under => under.thin_patches() == 0) { return :thin_patches }
  :empty_square(try flown.first_gap(@span))
}

pub fn Findings.status(self, flown: Flown) -> Status {
  // A span that's in doubt is never clear, and no other is sent for a new survey.
  claim (result is :clear | :trim) == @is_beyond_doubt(flown)
  claim (result is :trim | :trim_and_resurvey) == @has_close_tree()

  claim (result is :trim | :trim_and_resurvey) == any point in @checked { @is_too_close(point) }

  // No tree that was checked is too close to any wire of a clear span.
  claim every tree: Point {
    if result is :clear and tree.label is :vegetation and @accounts_for(tree) {
      every wire in @span.wires { wire.distance(tree.position) >= @span.clearance }
    }
  }

  // Wherever a tree could be too close to a clear span, the square is full.
  claim every place: Position {
    if result is :clear and could_be_too_close(place, @span) { flown.has(flown.square_of(place)) }
  }

  status_for(@doubt(flown) is none, @closest is some(known) and known.distance < @span.clearance)
}

table status_for(is_beyond_doubt: Bool, has_close_tree: Bool) -> Status {
  true  | false => :clear
  true  | true  => :trim
  false | false => :resurvey
  false | true  => :trim_and_resurvey
}
