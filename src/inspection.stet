// Checks each point against all the spans that it's near, and chooses the one that stores it.
import ./areas { Area }
import ./coverage { MinPoints }
import ./findings { Findings }
import ./line { Span }
import ./points { Point, Position }
import ./sites { Approach, PlotSize, Thickets }
import ./wires { Length }

// A narrower corridor would drop trees that are too close before they were checked.
pub data Limits { corridor: Length, clearance: Length, site_gap: PlotSize, min_points: MinPoints }
  where clearance <= corridor

// `findings` has an item for each span, in order.
pub type Inspection {
  pub readonly findings: List<Findings>,
  pub readonly thickets: Thickets,
  corridor: Length,
  index: areas.Index,
}
  claim @index.areas.size == @findings.size
  claim every i, found in @findings { surrounds(@index.areas[i], found.span, @corridor) }

pub fn Inspection.new(spans: [Span], limits: Limits) -> Inspection {
  Inspection {
    findings: List.filled_by(
      spans.size,
      i => Findings.new(spans[i], i, limits.clearance, limits.min_points),
    ),
    thickets: Thickets.new(limits.site_gap),
    corridor: limits.corridor,
    index: areas.Index.new(spans.map(span => area_of(span, limits.corridor))),
  }
}

// Whether the area reaches far enough beyond the ends of each wire to hold the whole corridor.
spec fn surrounds(area: Area, span: Span, corridor: Int) -> Bool {
  every wire in span.wires {
    area.west <= min(wire.start.x, wire.end.x) - corridor - 2
      and area.east >= max(wire.start.x, wire.end.x) + corridor + 2
      and area.south <= min(wire.start.y, wire.end.y) - corridor - 2
      and area.north >= max(wire.start.y, wire.end.y) + corridor + 2
  }
}

// A rectangle that holds all of a span's corridor.
fn area_of(span: Span, corridor: Length) -> Area {
  claim surrounds(result, span, corridor)

  margin = corridor + 2  // A wire's ends and its distances are both rounded.
  var area = areas.around(span.wires[0].start, margin)
  for wire in span.wires {
    area = area.joined(areas.around(wire.start, margin)).joined(areas.around(wire.end, margin))
  }

  area
}

fn Inspection.distance(self, span: Size, position: Position) -> Int {
  @findings[span].span.map_distance(position)
}

spec fn Inspection.is_near(self, span: Size, position: Position) -> Bool {
  span < @findings.size and @distance(span, position) <= @corridor
}

spec fn forgets_no_tree(after: [Findings], before: [Findings]) -> Bool {
  after.size == before.size and every span, earlier in before {
    if earlier.closest is some(known) {
      after[span].closest is some(kept) and kept.clearance <= known.clearance
    }
  }
}

// Returns the span that stores the point, or none if it isn't near the line.
pub fn Inspection.add(edit self, point: Point) -> Size? {
  // A point near several spans is checked against each of them.
  claim every span in 0..@findings.size {
    if (old self).is_near(span, point.position) { @findings[span].accounts_for(point) }
  }

  claim forgets_no_tree(@findings, old @findings)

  // It's kept just if it's near a span, and then under the nearest.
  claim if result is some(home) { (old self).is_near(home, point.position) }
  claim every span in 0..@findings.size {
    if (old self).is_near(span, point.position) {
      result is some(home)
        and (old self).distance(home, point.position) <= (old self).distance(span, point.position)
    }
  }

  neighbors = @neighbors(point.position)
  nearest = try neighbors.min_by(neighbor => neighbor.distance)
  @check_against(neighbors, point)
  nearest.span
}

data Neighbor { span: Size, distance: Int }

// Returns the spans that a position is near, in their own order.
fn Inspection.neighbors(self, position: Position) -> List<Neighbor> {
  claim every neighbor in result {
    @is_near(neighbor.span, position) and neighbor.distance == @distance(neighbor.span, position)
  }

  claim every span in 0..@findings.size {
    if @is_near(span, position) {
      any neighbor in result { neighbor.span == span }
    }
  }

  prove every span in 0..@findings.size {
    if @is_near(span, position) { @index.areas[span].holds(position) }
  }

  candidates = @index.candidates(position)
  var neighbors = List<Neighbor>()
  for at, span in candidates {
    invariant every done in candidates[..at] {
      if @is_near(done, position) {
        any neighbor in neighbors { neighbor.span == done }
      }
    }

    if not @index.areas[span].holds(position) { continue }
    distance = @distance(span, position)
    if distance <= @corridor { neighbors.push(Neighbor { span, distance }) }
  }

  neighbors
}

fn Inspection.check_against(edit self, neighbors: [Neighbor], point: Point) {
  claim forgets_no_tree(@findings, old @findings)
  claim every neighbor in neighbors { @findings[neighbor.span].accounts_for(point) }

  var too_close = List<Approach>()
  for neighbor in neighbors {
    if @findings[neighbor.span].add(point) is some(approach) { too_close.push(approach) }
  }

  @thickets.add(too_close)
}
