// Gathers all that the points show about the line. corridor.stet says which spans see each point.
import ./corridor { Corridor, Neighbor }
import ./coverage { MinPoints }
import ./cuts { Cut }
import ./findings { Findings }
import ./flown { Flown, FlownSize }
import ./line { Span }
import ./outer_trees { OuterTrees }
import ./points { Point }
import ./sheet_details { SheetDetails }
import ./sites { Approach, Site, Thickets }
import ./squares { SquareSize }
import ./wire_check { is_witness, witness_count }
import ./wires { Length, Place }

pub data Limits {
  corridor: Length,
  site_gap: SquareSize,
  min_points: MinPoints,
  square: FlownSize,
  wire_tolerance: Length,
}

// A point that's near the line, and the span that stores it.
pub data Kept { point: Point, home: Size }

// `findings` has an item for each span, in order. `seen` has every point that was added, and `kept`
// has those that were given a span. `sheet` is none unless the run is for a crew's sheet.
pub type Inspection {
  pub readonly findings: List<Findings>,
  pub readonly thickets: Thickets,
  pub readonly flown: Flown,
  pub readonly seen: ProofOnly<List<Point>>,
  pub readonly kept: ProofOnly<List<Kept>>,
  corridor: Corridor,
  outer_trees: OuterTrees,
  sheet: SheetDetails?,
}
  claim @corridor.goes_with(@findings) and every i, found in @findings { found.span_index == i }
  // Each span was checked against all the points in its inner reach, and against none that's made
  // up.
  claim every found in @findings {
    every point in @seen {
      if @corridor.is_inner(found.span, point.position) { found.checked.has(point) }
    }
  }
  claim every found in @findings {
    every point in found.checked { @seen.has(point) }
  }
  // A tree further out has been accounted for, unless it's still waiting.
  claim every found in @findings {
    every point in @seen {
      if @corridor.holds(found.span, point.position) {
        found.accounts_for(point) or @outer_trees.waiting.has(point.position)
      }
    }
  }
  claim every position in @outer_trees.waiting { @seen.has(Point { position, label: :vegetation }) }
  // None of a wire's points is left out of its count.
  claim every found in @findings {
    every wire in found.span.wires {
      witness_count(found.checked, wire, found.span.clearance)
        >= witness_count(@seen, wire, found.span.clearance)
    }
  }
  claim @flown.added == @seen
  // The thickets have just the trees that are too close, under each span that they're too close to.
  claim has_every_tree(@thickets.trees, @findings)
  claim every tree in @thickets.trees { was_found(tree, @findings) }
  // The sheet has the same trees and spans as the list.
  claim if @sheet is some(details) {
    details.trees == @thickets.trees
      and details.hedges.size == @findings.size
      and every i, hedge in details.hedges { identical(hedge.span, @findings[i].span) }
  }

spec fn has_every_tree(trees: [Approach], findings: [Findings]) -> Bool {
  every found in findings {
    every point in found.checked {
      if found.is_too_close(point) {
        any tree in trees { found.is_nearest(tree, point.position) }
      }
    }
  }
}

spec fn was_found(tree: Approach, findings: [Findings]) -> Bool {
  findings.get(tree.span_index) is some(found)
    and found.checked.has(Point { position: tree.position, label: :vegetation })
    and found.is_true(tree)
    and tree.distance < found.span.clearance
}

pub fn Inspection.new(spans: [Span], limits: Limits, for_sheet: Bool = false) -> Inspection {
  claim result.seen.is_empty() and result.kept.is_empty() and result.thickets.points() == 0
  claim result.corridor.width == limits.corridor and result.flown.size == limits.square
  claim result.findings.size == spans.size and every i, found in result.findings {
    identical(found.span, spans[i])
      and found.min_points == limits.min_points
      and found.wire_tolerance == limits.wire_tolerance
  }

  Inspection {
    findings: List.filled_by(
      spans.size,
      i => Findings.new(spans[i], i, limits.min_points, limits.wire_tolerance),
    ),
    thickets: Thickets.new(limits.site_gap),
    flown: Flown.new(spans, limits.square),
    sheet: if for_sheet { SheetDetails.new(spans, limits.site_gap, limits.square) } else { none },
    seen: proof_only([]),
    kept: proof_only([]),
    corridor: Corridor.new(spans, limits.corridor),
    outer_trees: OuterTrees.new(),
  }
}

spec fn forgets_nothing(later: [Findings], earlier: [Findings]) -> Bool {
  later.size == earlier.size and every i, found in later { found.forgets_nothing_of(earlier[i]) }
}

// Returns the span that stores the point, or none if it isn't near the line.
pub fn Inspection.add(edit self, point: Point) -> Size? {
  claim @seen == old @seen + [point] and forgets_nothing(@findings, old @findings)

  // It's kept just if it's near a span, and then under the nearest.
  claim identical(@corridor, old @corridor) and @corridor.is_home(result, point.position)
  claim @kept == if result is some(home) { old @kept + [Kept { point, home }] } else { old @kept }

  // A point near several spans is checked against each of them, now or with its batch.
  claim every found in @findings {
    if @corridor.reaches(found.span, point.position) {
      found.accounts_for(point) or @outer_trees.waiting.has(point.position)
    }
  }

  // A tree that's too close is counted once, however many spans it's too close to.
  claim @thickets.points()
    == (old @thickets).points() + Int(any found in old @findings { found.is_too_close(point) })

  neighbors = @corridor.neighbors(point.position, @findings)
  nearest_span = @corridor.home(point.position, neighbors, @findings)
  too_close = check_neighbors(edit @findings, neighbors, point)
  prove has_every_tree(@thickets.trees + too_close, @findings)

  @thickets.add(too_close)
  @flown.add(point)
  if edit @sheet is some(details) { details.add(point, too_close) }
  @seen = proof_only(@seen + [point])

  home = try nearest_span
  @kept = proof_only(@kept + [Kept { point, home }])
  @outer_trees.add(point, @corridor)
  prove every found in @findings {
    if @corridor.holds(found.span, point.position) {
      found.accounts_for(point) or @outer_trees.waiting.has(point.position)
    }
  }

  if @outer_trees.is_full() { @catch_up() }
  home
}

// Whether each span's closest tree is at least as close as any that was seen in its reach.
pub spec fn Inspection.has_checked_all(self) -> Bool {
  every found in @findings {
    every point in @seen {
      if @corridor.reaches(found.span, point.position) { found.accounts_for(point) }
    }
  }
}

// Checks each span against the waiting trees. This has to follow the last point, or a span's
// closest tree may be missed, though never one that's too close.
pub fn Inspection.catch_up(edit self) {
  claim @has_checked_all() and forgets_nothing(@findings, old @findings)
  claim identical(self, Inspection { ..old self, findings: @findings, outer_trees: @outer_trees })

  @outer_trees.catch_up(@corridor, edit @findings)
}

// The closest come first.
pub fn Inspection.work_sites(self) -> List<Site> {
  // No tree that's too close to a wire is left out. A site's rectangle holds it, that site names
  // the wire's span, and it ranks at least as high as the tree would.
  claim every point in @seen {
    every i, found in @findings {
      every wire in found.span.wires {
        if point.label == :vegetation and wire.distance(point.position) < found.span.clearance {
          any site in result {
            site.area.holds(point.position)
              and site.span_indexes.has(i)
              and site.closest.distance <= wire.distance(point.position)
          }
        }
      }
    }
  }

  // No crew is sent to a place where there's no such tree.
  claim every site in result { was_found(site.closest, @findings) }

  claim result.sum(site => site.points) == @thickets.points()
  claim every i in 1..result.size { result[i - 1].closest.distance <= result[i].closest.distance }

  @thickets.ranked_sites()
}

pub fn Inspection.sheet_details(self) -> read SheetDetails {
  @sheet else panic("the inspection was made for a sheet")
}

// One span's cuts, in order. Like the details, they need an inspection that was made for a sheet.
pub fn Inspection.cuts(self, span: Size) -> List<Cut> {
  proved require span < @findings.size

  spec found = @findings[span]

  // A tree that's too close to a wire is in a cut, and is no closer than that cut says.
  claim every point in @seen {
    every wire in found.span.wires {
      if point.label == :vegetation and wire.distance(point.position) < found.span.clearance {
        any cut in result {
          cut.holds(found.span.place(point.position))
            and cut.closest.distance <= wire.distance(point.position)
        }
      }
    }
  }

  claim every place: Place { result.count(cut => cut.holds(place)) <= 1 }

  // No crew is sent to a place where there's no such tree.
  claim every cut in result {
    cut.closest.span_index == span
      and was_found(cut.closest, @findings)
      and cut.holds(found.span.place(cut.closest.position))
  }

  claim result.is_empty() == not found.has_close_tree()

  hedge = @sheet_details().hedges[span]
  prove every tree in hedge.trees { tree.span_index == span and was_found(tree, @findings) }
  prove every point in @seen {
    if found.is_too_close(point) { found.checked.has(point) }
  }

  prove every point in @seen {
    if found.is_too_close(point) {
      any tree in hedge.trees { found.is_nearest(tree, point.position) }
    }
  }

  in_order = hedge.cuts()
  prove if in_order.first() is some(cut) {
    found.is_too_close(Point { position: cut.closest.position, label: :vegetation })
      and found.checked.has(Point { position: cut.closest.position, label: :vegetation })
  }

  in_order
}

// Checks the spans that see a point at once, and returns how near it comes to each one that it's
// too close to.
fn check_neighbors(
  edit findings: List<Findings>,
  neighbors: [Neighbor],
  point: Point,
) -> List<Approach> {
  proved require every i, found in findings { found.span_index == i }

  // Any span that the point could matter to is a neighbor.
  proved require every i, found in findings {
    if found.span.map_distance(point.position) <= found.span.clearance {
      any neighbor in neighbors { neighbor.span_index == i }
    }
  }

  claim gains_only(point, findings, old findings)
  claim every neighbor in neighbors { findings[neighbor.span_index].checked.has(point) }
  claim every i, found in findings { has_counted_witness(point, found, (old findings)[i]) }

  // The result has just the spans that the point is too close to.
  claim every found in findings {
    if found.is_too_close(point) {
      any approach in result { found.is_nearest(approach, point.position) }
    }
  }

  claim result.is_empty() == not any found in old findings { found.is_too_close(point) }
  claim every approach in result {
    approach.position == point.position and was_found(approach, findings)
  }

  var too_close = List<Approach>()
  for at, neighbor in neighbors {
    invariant gains_only(point, findings, old findings)
    invariant every done in neighbors[..at] {
      has_counted_witness(point, findings[done.span_index], (old findings)[done.span_index])
    }

    invariant every done in neighbors[..at] {
      if (old findings)[done.span_index].is_too_close(point) {
        any approach in too_close {
          (old findings)[done.span_index].is_nearest(approach, point.position)
        }
      }
    }

    invariant too_close.is_empty() or any found in old findings { found.is_too_close(point) }

    spec before = findings
    if findings[neighbor.span_index].add(point) is some(approach) { too_close.push(approach) }
    prove has_counted_witness(point, findings[neighbor.span_index], before[neighbor.span_index])
  }

  too_close
}

// Whether the findings are as they were, except that some may have been checked against the point.
spec fn gains_only(point: Point, later: [Findings], earlier: [Findings]) -> Bool {
  forgets_nothing(later, earlier) and every i, found in later {
    every checked in found.checked { checked == point or earlier[i].checked.has(checked) }
  }
}

// Whether the point has been counted for each of the span's wires that it has a say on.
spec fn has_counted_witness(point: Point, later: Findings, earlier: Findings) -> Bool {
  every wire in earlier.span.wires {
    witness_count(later.checked, wire, earlier.span.clearance)
      >= witness_count(earlier.checked, wire, earlier.span.clearance)
        + Int(is_witness(point, wire, earlier.span.clearance))
  }
}
