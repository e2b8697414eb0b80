// Says when a span sees a point, and which span stores it. As seen from above, the land around each
// span has two parts:
// - Its *inner reach* is the first 30 m of the corridor, or all of a narrower one. It's never less
//   than the span's clearance, so a narrow corridor can't hide a tree that's too close. The span is
//   checked against each point there as soon as it's read.
// - Its *outer ring* is the rest of a wide corridor. A point may be in hundreds of those, and all
//   that a span needs from its ring is the nearest tree. outer_trees.stet finds that, in batches.
// A point is stored under the nearest span if it's in that span's corridor, whichever part it's in.
import ./area_index
import ./bundles { Bundle }
import ./findings { Findings }
import ./line { Span, surrounds }
import ./nearest { Footprint, Ring }
import ./points { Position }
import ./wires { Length }

const max_inner_width = 30_000

fn inner_reach(span: Span, width: Length) -> Length {
  max(min(width, max_inner_width), span.clearance)
}

// It has no copy of the spans at run time. Its methods read them from the findings, which are about
// to be used anyway, and so are in the cache.
pub type Corridor {
  pub readonly width: Length,
  pub readonly spans: ProofOnly<List<Span>>,
  index: area_index.Index,
  footprints: Bundle<Footprint>,
}
  claim @index.areas.size == @spans.size
    and every i, span in @spans { surrounds(@index.areas[i], span, inner_reach(span, @width)) }
  claim @footprints.contents.size == @spans.size and every i, item in @footprints.contents {
    item.span_index == i and surrounds(item.area, @spans[i], 0)
  }

pub fn Corridor.new(spans: [Span], width: Length) -> Corridor {
  Corridor {
    width,
    spans: proof_only(spans),
    index: area_index.Index.new(spans.map(span => span.area(inner_reach(span, width)))),
    footprints: nearest.footprints(spans),
  }
}

// Whether these are the findings of the corridor's own spans, in order.
pub spec fn Corridor.goes_with(self, findings: [Findings]) -> Bool {
  findings.size == @spans.size and every i, found in findings { identical(found.span, @spans[i]) }
}

// Whether a point here is near enough to the span to be stored.
pub spec fn Corridor.holds(self, span: Span, position: Position) -> Bool {
  span.map_distance(position) <= @width
}

// Whether the span sees a tree here, at once or with its batch.
pub spec fn Corridor.reaches(self, span: Span, position: Position) -> Bool {
  span.map_distance(position) <= max(@width, span.clearance)
}

// Whether the span sees any point here at once.
pub spec fn Corridor.is_inner(self, span: Span, position: Position) -> Bool {
  span.map_distance(position) <= inner_reach(span, @width)
}

// Only a wide corridor has outer rings.
pub fn Corridor.is_wide(self) -> Bool { @width > max_inner_width }

pub fn Corridor.outer_ring(self, span: Span) -> Ring {
  Ring { inner: inner_reach(span, @width), outer: @width }
}

// A span that has a point in its inner reach. Ties go to the first span.
pub data Neighbor { distance: Int, span_index: Size }

Neighbor is Ordered

// Whether these are just the spans that have a position in their inner reach.
pub spec fn Corridor.are_neighbors(self, neighbors: [Neighbor], position: Position) -> Bool {
  (every neighbor in neighbors {
    neighbor.span_index < @spans.size
      and @is_inner(@spans[neighbor.span_index], position)
      and neighbor.distance == @spans[neighbor.span_index].map_distance(position)
  })
    and every i, span in @spans {
      if @is_inner(span, position) {
        any neighbor in neighbors { neighbor.span_index == i }
      }
    }
}

pub fn Corridor.neighbors(self, position: Position, findings: [Findings]) -> List<Neighbor> {
  proved require @goes_with(findings)

  claim @are_neighbors(result, position)

  prove every i, span in @spans {
    if @is_inner(span, position) { @index.areas[i].holds(position) }
  }

  candidates = @index.candidates(position)
  var neighbors = List<Neighbor>()
  for at, span_index in candidates {
    invariant every done in candidates[..at] {
      if done < @spans.size and @is_inner(@spans[done], position) {
        any neighbor in neighbors { neighbor.span_index == done }
      }
    }

    if not @index.areas[span_index].holds(position) { continue }
    span = findings[span_index].span
    distance = span.map_distance(position)
    if distance <= inner_reach(span, @width) { neighbors.push(Neighbor { distance, span_index }) }
  }

  neighbors
}

// Whether `home` is the nearest span to a position that's in the corridor, and none for any other.
pub spec fn Corridor.is_home(self, home: Size?, position: Position) -> Bool {
  if home is some(i) {
    i < @spans.size and @holds(@spans[i], position) and every span in @spans {
      @spans[i].map_distance(position) <= span.map_distance(position)
    }
  } else {
    every span in @spans { not @holds(span, position) }
  }
}

// Returns the index of the span that stores a point, or none if it's outside the corridor.
pub fn Corridor.home(
  self,
  position: Position,
  neighbors: [Neighbor],
  findings: [Findings],
) -> Size? {
  proved require @goes_with(findings) and @are_neighbors(neighbors, position)

  claim @is_home(result, position)

  if neighbors.min() is some(best) and best.distance <= min(@width, max_inner_width) {
    return best.span_index
  }

  if not @is_wide() { return none }
  nearest.span_to(position, @footprints, findings, @width)
}
