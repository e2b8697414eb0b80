// Finds the span that's nearest to a point, and the tree that's nearest to a span, in a time that
// hardly depends on how far away they may be. Each search tries the nearer half of a bundle first,
// and then looks no further than the best that it has found.
import ./areas { Area }
import ./bundles { Block, Bundle, Placed }
import ./findings { Findings }
import ./line { Span }
import ./points { Position }

// A rectangle around one span's wires. It's flat, since spans are compared as seen from above.
pub data Footprint { span: Size, area: Area }

pub Footprint is Placed {
  fn block(self) -> Block { Block { area: @area, bottom: 0, top: 0 } }
}

pub fn footprints(spans: [Span]) -> Bundle<Footprint> {
  bundles.bundle(List.filled_by(spans.size, span => Footprint { span, area: spans[span].area(0) }))
}

// Returns the nearest span as seen from above, if it's within `limit`. A tie goes to the first.
pub fn span_to(position: Position, all: Bundle<Footprint>, spans: [Findings], limit: Int) -> Size? {
  var search = SpanSearch { position, limit, nearest: none }
  search.visit(all, all.block.area.distance(position), spans)
  search.nearest
}

type SpanSearch { position: Position, limit: Int, nearest: Size? }

// `gap` is the distance to the bundle, which rounding may make 1 mm more than that to a span in it.
fn SpanSearch.visit(edit self, bundle: Bundle<Footprint>, gap: Int, spans: [Findings]) {
  if gap - 1 > @limit { return }
  for item in bundle.items {
    distance = spans[item.span].span.map_distance(@position)
    if distance < @limit or (distance == @limit and item.span <= (@nearest else item.span)) {
      (@limit, @nearest) = (distance, item.span)
    }
  }

  [one, other] = bundle.halves else return
  (to_one, to_other) = (one.block.area.distance(@position), other.block.area.distance(@position))
  if to_one <= to_other {
    @visit(one, to_one, spans)
    @visit(other, to_other, spans)
  } else {
    @visit(other, to_other, spans)
    @visit(one, to_one, spans)
  }
}

// The land that's more than `inner` from a span, and within `outer` of it, as seen from above.
pub data Ring { inner: Int, outer: Int }

pub fn Ring.holds(self, position: Position, span: Span) -> Bool {
  @inner < span.map_distance(position) <= @outer
}

// Returns the tree in the ring that's nearest to any of the wires in space, if it's within `limit`.
// A tie goes by position.
pub fn tree_to(span: Span, trees: Bundle<Position>, ring: Ring, limit: Int) -> Position? {
  var search = TreeSearch { ring, limit, nearest: none }
  search.visit(trees, gap_between(span, trees.block), span)
  search.nearest
}

type TreeSearch { ring: Ring, limit: Int, nearest: Position? }

fn gap_between(span: Span, block: Block) -> Int {
  var least = Int.max_value()
  for wire in span.wires { least = min(least, wire.block_distance(block)) }
  least
}

// `gap` is the distance to the bundle, which rounding may make 2 mm more than that to a tree in it.
fn TreeSearch.visit(edit self, bundle: Bundle<Position>, gap: Int, span: Span) {
  if gap - 2 > @limit { return }
  if span.wires.all(wire => wire.area_distance(bundle.block.area) - 1 > @ring.outer) { return }
  for tree in bundle.items { @consider(tree, span) }

  [one, other] = bundle.halves else return
  (to_one, to_other) = (gap_between(span, one.block), gap_between(span, other.block))
  if to_one <= to_other {
    @visit(one, to_one, span)
    @visit(other, to_other, span)
  } else {
    @visit(other, to_other, span)
    @visit(one, to_one, span)
  }
}

fn TreeSearch.consider(edit self, tree: Position, span: Span) {
  if not @ring.holds(tree, span) { return }
  for wire in span.wires {
    clearance = wire.clearance(tree)
    if clearance < @limit or (clearance == @limit and tree <= (@nearest else tree)) {
      (@limit, @nearest) = (clearance, tree)
    }
  }
}
