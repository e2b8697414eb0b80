// Checks each point against all the spans that it's near, and chooses the one that stores it.
import ./bundles { Bundle }
import ./corridor { Corridor, Neighbor }
import ./coverage { MinPoints }
import ./cuts { Cut }
import ./details { Details }
import ./findings { Findings }
import ./line { Span }
import ./nearest
import ./points { Point, Position }
import ./sites { Approach, PlotSize, Site, Thickets }
import ./squares { Flown, SquareSize }
import ./wire_check { is_witness, witness_count }
import ./wires { Length, Place }

pub data Limits {
  corridor: Length,
  site_gap: PlotSize,
  min_points: MinPoints,
  square: SquareSize,
  wire_tolerance: Length,
}

// The trees of a wide corridor are searched this many at a time.
const batch_size = 65_536

// A point that's near the line, and the span that stores it.
pub data Kept { point: Point, home: Size }

// `findings` has an item for each span, in order. `seen` has every point that was added, and `kept`
// has those that were given a span. `details` are only gathered for a crew's sheet. `waiting` has
// the trees that have only been checked against the spans whose inner corridors they're in.
pub type Inspection {
  pub readonly findings: List<Findings>,
  pub readonly thickets: Thickets,
  pub readonly flown: Flown,
  pub readonly details: Details?,
  pub readonly seen: ProofOnly<List<Point>>,
  pub readonly kept: ProofOnly<List<Kept>>,
  corridor: Corridor,
  waiting: List<Position>,
}
  claim @corridor.goes_with(@findings) and every i, found in @findings { found.span_index == i }
  // Each span was checked against all the points in its inner reach, and against none that's made
  // up.
  claim every found in @findings {
    every point in @seen {
      if @corridor.is_inner(found.span, point.position) { found.checked.has(point) }
    }
  }
  claim every found in @findings {
    every point in found.checked { @seen.has(point) }
  }
  // A tree further out has been accounted for, unless it's still waiting.
  claim every found in @findings {
    every point in @seen {
      if @corridor.holds(found.span, point.position) {
        found.accounts_for(point) or @waiting.has(point.position)
      }
    }
  }
  claim every position in @waiting { @seen.has(Point { position, label: :vegetation }) }
  // None of a wire's points is left out of its count.
  claim every found in @findings {
    every wire in found.span.wires {
      witness_count(found.checked, wire, found.span.clearance)
        >= witness_count(@seen, wire, found.span.clearance)
    }
  }
  claim @flown.added == @seen
  // The thickets have just the trees that are too close, under each span that they're too close to.
  claim has_every_tree(@thickets.trees, @findings)
  claim every tree in @thickets.trees { was_found(tree, @findings) }
  // The sheet has the same trees and spans as the list.
  claim if @details is some(details) {
    details.trees == @thickets.trees
      and details.hedges.size == @findings.size
      and every i, hedge in details.hedges { identical(hedge.span, @findings[i].span) }
  }

spec fn has_every_tree(trees: [Approach], findings: [Findings]) -> Bool {
  every found in findings {
    every point in found.checked {
      if found.is_too_close(point) {
        any tree in trees { found.is_nearest(tree, point.position) }
      }
    }
  }
}

spec fn was_found(tree: Approach, findings: [Findings]) -> Bool {
  findings.get(tree.span_index) is some(found)
    and found.checked.has(Point { position: tree.position, label: :vegetation })
    and found.is_true(tree)
    and tree.distance < found.span.clearance
}

pub fn Inspection.new(spans: [Span], limits: Limits, for_sheet: Bool = false) -> Inspection {
  claim result.seen.is_empty() and result.kept.is_empty() and result.thickets.points() == 0
  claim result.corridor.width == limits.corridor and result.flown.size == limits.square
  claim result.findings.size == spans.size and every i, found in result.findings {
    identical(found.span, spans[i])
      and found.min_points == limits.min_points
      and found.wire_tolerance == limits.wire_tolerance
  }

  Inspection {
    findings: List.filled_by(
      spans.size,
      i => Findings.new(spans[i], i, limits.min_points, limits.wire_tolerance),
    ),
    thickets: Thickets.new(limits.site_gap),
    flown: Flown.new(spans, limits.square),
    details: if for_sheet { Details.new(spans, limits.site_gap, limits.square) } else { none },
    seen: proof_only([]),
    kept: proof_only([]),
    corridor: Corridor.new(spans, limits.corridor),
    waiting: [],
  }
}

spec fn forgets_no_tree(after: [Findings], before: [Findings]) -> Bool {
  after.size == before.size and every span, earlier in before {
    if earlier.closest is some(known) {
      after[span].closest is some(kept) and kept.distance <= known.distance
    }
  }
}

// Returns the span that stores the point, or none if it isn't near the line.
pub fn Inspection.add(edit self, point: Point) -> Size? {
  claim @seen == old @seen + [point]
  claim @kept == if result is some(home) { old @kept + [Kept { point, home }] } else { old @kept }
  claim @findings.size == (old @findings).size
    and every i, found in @findings { identical(found.span, (old @findings)[i].span) }

  // A point near several spans is checked against each of them, now or with its batch.
  claim every span in 0..@findings.size {
    if @corridor.reaches(@findings[span].span, point.position) {
      @findings[span].accounts_for(point) or @waiting.has(point.position)
    }
  }

  claim forgets_no_tree(@findings, old @findings)

  // A tree that's too close is counted once, however many spans it's too close to.
  claim @thickets.points()
    == (old @thickets).points() + Int(any found in old @findings { found.is_too_close(point) })

  // It's kept just if it's near a span, and then under the nearest.
  claim identical(@corridor, old @corridor) and @corridor.is_home(result, point.position)

  prove every found in @findings {
    if found.is_too_close(point) { @corridor.is_inner(found.span, point.position) }
  }

  neighbors = @corridor.neighbors(point.position, @findings)
  nearest_span = @corridor.home(point.position, neighbors, @findings)
  too_close = check_against(edit @findings, neighbors, point)
  prove every found in @findings {
    if found.is_too_close(point) {
      any tree in too_close { found.is_nearest(tree, point.position) }
    }
  }

  prove has_every_tree(@thickets.trees + too_close, @findings)
  prove too_close.is_empty() == not any found in old @findings { found.is_too_close(point) }

  @thickets.add(too_close)
  @flown.add(point)
  if edit @details is some(details) { details.add(point, too_close) }
  @seen = proof_only(@seen + [point])

  prove every span in 0..@findings.size {
    if @corridor.is_inner(@findings[span].span, point.position) {
      @findings[span].checked.has(point)
    }
  }

  // If the point has a say on a wire, that wire's span was a neighbor, and has counted it.
  prove every span, before in old @findings {
    every wire in before.span.wires {
      if is_witness(point, wire, before.span.clearance) { counts(@findings[span], before, point) }
    }
  }

  prove every span, before in old @findings {
    every wire in before.span.wires {
      witness_count(@findings[span].checked, wire, before.span.clearance)
        >= witness_count(before.checked, wire, before.span.clearance)
          + Int(is_witness(point, wire, before.span.clearance))
    }
  }

  prove every span, before in old @findings {
    every wire in before.span.wires {
      witness_count(@findings[span].checked, wire, before.span.clearance)
        >= witness_count(@seen, wire, before.span.clearance)
    }
  }

  home = try nearest_span
  @kept = proof_only(@kept + [Kept { point, home }])
  if point.label is :vegetation and @corridor.is_wide() {
    @waiting.push(point.position)
    if @waiting.size >= batch_size { @catch_up() }
    prove @seen.has(point)
    prove every span in 0..@findings.size {
      if @corridor.reaches(@findings[span].span, point.position) {
        @findings[span].accounts_for(point) or @waiting.has(point.position)
      }
    }
  }

  home
}

// Whether each span's closest tree is at least as close as any that was seen in its reach.
pub spec fn Inspection.has_checked_all(self) -> Bool {
  every found in @findings {
    every point in @seen {
      if @corridor.reaches(found.span, point.position) { found.accounts_for(point) }
    }
  }
}

// Checks each span against the waiting trees. This has to follow the last point, or a span's
// closest tree may be missed, though never one that's too close.
pub fn Inspection.catch_up(edit self) {
  claim @has_checked_all()
  claim identical(self, Inspection { ..old self, findings: @findings, waiting: @waiting })
  claim forgets_no_tree(@findings, old @findings)
  claim every i, found in @findings { identical(found.span, (old @findings)[i].span) }

  if @waiting.is_empty() { return }
  trees = bundles.bundle(@waiting)
  for edit found in @findings { check_outer_trees(edit found, trees, @corridor) }
  @waiting.clear()
}

// Whether `after` is `before`, except that it may have been checked against some of these trees,
// and only ones that aren't too close.
spec fn gains_only_outer_trees(after: Findings, before: Findings, trees: [Position]) -> Bool {
  keeps_findings(after, before)
    and (if before.closest is some(known) {
      after.closest is some(kept) and kept.distance <= known.distance
    } else {
      true
    })
    and every later in after.checked {
      before.checked.has(later)
        or (later.label == :vegetation
          and trees.has(later.position)
          and not before.is_too_close(later))
    }
}

fn check_outer_trees(edit found: Findings, trees: Bundle<Position>, corridor: Corridor) {
  claim gains_only_outer_trees(found, old found, trees.contents)
  claim every position in trees.contents {
    if corridor.outer_ring(found.span).holds(position, found.span) {
      found.accounts_for(Point { position, label: :vegetation })
    }
  }

  ring = corridor.outer_ring(found.span)
  limit = found.closest?.distance else Int.max_value()
  if limit < ring.inner { return }  // No tree in the ring could be as close.

  position = nearest.tree_to(found.span, trees, ring, limit) else return
  _ = found.add(Point { position, label: :vegetation })
}

// The closest come first.
pub fn Inspection.work_sites(self) -> List<Site> {
  // No tree that's too close to a wire is left out. A site's rectangle holds it, that site names
  // the wire's span, and it ranks at least as high as the tree would.
  claim every point in @seen {
    every i, found in @findings {
      every wire in found.span.wires {
        if point.label == :vegetation and wire.distance(point.position) < found.span.clearance {
          any site in result {
            site.area.holds(point.position)
              and site.span_indexes.has(i)
              and site.closest.distance <= wire.distance(point.position)
          }
        }
      }
    }
  }

  // No crew is sent to a place where there's no such tree.
  claim every site in result { was_found(site.closest, @findings) }

  claim result.sum(site => site.points) == @thickets.points()
  claim every i in 1..result.size { result[i - 1].closest.distance <= result[i].closest.distance }

  @thickets.ranked_sites()
}

// One span's cuts, in order. The inspection has to have been made for a sheet.
pub fn Inspection.cuts(self, span: Size) -> List<Cut> {
  proved require span < @findings.size

  spec found = @findings[span]

  // A tree that's too close to a wire is in a cut, and is no closer than that cut says.
  claim every point in @seen {
    every wire in found.span.wires {
      if point.label == :vegetation and wire.distance(point.position) < found.span.clearance {
        any cut in result {
          cut.holds(found.span.place(point.position))
            and cut.closest.distance <= wire.distance(point.position)
        }
      }
    }
  }

  claim every place: Place { result.count(cut => cut.holds(place)) <= 1 }

  // No crew is sent to a place where there's no such tree.
  claim every cut in result {
    cut.closest.span_index == span
      and was_found(cut.closest, @findings)
      and cut.holds(found.span.place(cut.closest.position))
  }

  claim result.is_empty() == not found.has_close_tree()

  details = @details else panic("the inspection was made for a sheet")
  hedge = details.hedges[span]
  prove every tree in hedge.trees { tree.span_index == span and was_found(tree, @findings) }
  prove every point in @seen {
    if found.is_too_close(point) { found.checked.has(point) }
  }

  prove every point in @seen {
    if found.is_too_close(point) {
      any tree in hedge.trees { found.is_nearest(tree, point.position) }
    }
  }

  in_order = hedge.cuts()
  prove if in_order.first() is some(cut) {
    found.is_too_close(Point { position: cut.closest.position, label: :vegetation })
      and found.checked.has(Point { position: cut.closest.position, label: :vegetation })
  }

  in_order
}

// Returns how near the point comes to each of the neighbors that it's too close to.
fn check_against(
  edit findings: List<Findings>,
  neighbors: [Neighbor],
  point: Point,
) -> List<Approach> {
  proved require every i, found in findings { found.span_index == i }

  claim forgets_no_tree(findings, old findings)
  claim every i, found in findings { follows(found, (old findings)[i], point) }
  claim every neighbor in neighbors { findings[neighbor.span_index].checked.has(point) }
  claim every neighbor in neighbors {
    if (old findings)[neighbor.span_index].is_too_close(point) {
      any approach in result {
        (old findings)[neighbor.span_index].is_nearest(approach, point.position)
      }
    }
  }

  claim every neighbor in neighbors {
    counts(findings[neighbor.span_index], (old findings)[neighbor.span_index], point)
  }

  claim result.is_empty() or point.label == :vegetation
  claim result.is_empty() or any found in old findings { found.is_too_close(point) }
  claim every approach in result {
    approach.position == point.position and was_found(approach, findings)
  }

  var too_close = List<Approach>()
  for at, neighbor in neighbors {
    invariant every i, found in findings { follows(found, (old findings)[i], point) }
    invariant every done in neighbors[..at] {
      counts(findings[done.span_index], (old findings)[done.span_index], point)
    }

    spec before = findings
    if findings[neighbor.span_index].add(point) is some(approach) { too_close.push(approach) }
    prove counts(findings[neighbor.span_index], before[neighbor.span_index], point)
  }

  too_close
}

// Whether `after` is `before`, except that it may have been checked against the point.
spec fn follows(after: Findings, before: Findings, point: Point) -> Bool {
  keeps_findings(after, before)
    and every later in after.checked { later == point or before.checked.has(later) }
}

spec fn keeps_findings(after: Findings, before: Findings) -> Bool {
  identical(after.span, before.span)
    and after.span_index == before.span_index
    and after.min_points == before.min_points
    and after.wire_tolerance == before.wire_tolerance
    and (every wire in before.span.wires {
      witness_count(after.checked, wire, before.span.clearance)
        >= witness_count(before.checked, wire, before.span.clearance)
    })
    and (every earlier in before.checked { after.checked.has(earlier) })
}

// Whether the point has been counted for each wire that it has a say on.
spec fn counts(after: Findings, before: Findings, point: Point) -> Bool {
  every wire in before.span.wires {
    witness_count(after.checked, wire, before.span.clearance)
      >= witness_count(before.checked, wire, before.span.clearance)
        + Int(is_witness(point, wire, before.span.clearance))
  }
}
