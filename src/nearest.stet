// Finds the span that's nearest to a point, and the tree that's nearest to a span, in a time that
// hardly depends on how far away they may be. Each search tries the nearer half of a bundle first,
// and then looks no further than the best that it has found.
import ./areas { Area }
import ./bundles { Block, Bundle, Placed }
import ./findings { Findings }
import ./line { Span, surrounds }
import ./points { Position }
import ./rounding { area_to_map, area_to_space }
import ./wires

// A rectangle around one span's wires. It's flat, since spans are compared as seen from above.
pub data Footprint { span_index: Size, area: Area }

pub Footprint is Placed {
  fn block(self) -> Block { Block { area: @area, bottom: 0, top: 0 } }
}

// Whether the bundle has a footprint for each span, and no other.
pub spec fn is_map_of(all: Bundle<Footprint>, findings: [Findings]) -> Bool {
  all.contents.size == findings.size and every span, item in all.contents {
    item.span_index == span and surrounds(item.area, findings[span].span, 0)
  }
}

pub fn footprints(spans: [Span]) -> Bundle<Footprint> {
  claim result.contents.size == spans.size and every span, item in result.contents {
    item.span_index == span and surrounds(item.area, spans[span], 0)
  }

  bundles.bundle(List.filled_by(spans.size, span => Footprint {
    span_index: span,
    area: spans[span].area(0),
  }))
}

// Returns the nearest span as seen from above, if it's within `limit`. A tie goes to the first.
pub fn span_to(
  position: Position,
  all: Bundle<Footprint>,
  findings: [Findings],
  limit: Int,
) -> Size? {
  proved require is_map_of(all, findings)

  claim if result is some(home) {
    home < findings.size and findings[home].span.map_distance(position) <= limit
  }

  claim every found in findings {
    if found.span.map_distance(position) <= limit {
      result is some(home)
        and findings[home].span.map_distance(position) <= found.span.map_distance(position)
    }
  }

  var search = SpanSearch { position, limit, nearest: none }
  search.visit(all, all.block.area.distance(position), findings)
  search.nearest
}

type SpanSearch { position: Position, limit: Int, nearest: Size? }

spec fn SpanSearch.is_true(self, findings: [Findings]) -> Bool {
  if @nearest is some(span) {
    span < findings.size and findings[span].span.map_distance(@position) == @limit
  } else {
    true
  }
}

// Whether a span is beyond the limit, or no nearer than the one that was found.
spec fn SpanSearch.has_beaten(self, span: Span) -> Bool {
  @limit + Int(@nearest is none) <= span.map_distance(@position)
}

// `gap` is the distance to the bundle, which rounding may make more than that to a span in it.
fn SpanSearch.visit(edit self, bundle: Bundle<Footprint>, gap: Int, findings: [Findings]) {
  proved require gap == bundle.block.area.distance(@position) and @is_true(findings)
  proved require every item in bundle.contents {
    item.span_index < findings.size and surrounds(item.area, findings[item.span_index].span, 0)
  }

  claim @position == old @position and @limit <= old @limit and @is_true(findings)
  claim @nearest is not none or (old @nearest is none and @limit == old @limit)
  claim every item in bundle.contents { @has_beaten(findings[item.span_index].span) }

  prove every item in bundle.contents {
    every wire in findings[item.span_index].span.wires {
      gap - area_to_map <= wire.map_distance(@position)
    }
  } by {
    wires.no_area_around_is_further(wire, bundle.block.area, @position)
  }

  if gap - area_to_map > @limit { return }
  for at, item in bundle.items {
    invariant every done in bundle.items[..at] { @has_beaten(findings[done.span_index].span) }

    distance = findings[item.span_index].span.map_distance(@position)
    if distance < @limit
        or (distance == @limit and item.span_index <= (@nearest else item.span_index)) {
      (@limit, @nearest) = (distance, item.span_index)
    }
  }

  [one, other] = bundle.halves else return

  // So the two visits below reach all that's left.
  prove every item in bundle.contents {
    bundle.items.has(item) or one.contents.has(item) or other.contents.has(item)
  }

  (to_one, to_other) = (one.block.area.distance(@position), other.block.area.distance(@position))
  if to_one <= to_other {
    @visit(one, to_one, findings)
    @visit(other, to_other, findings)
  } else {
    @visit(other, to_other, findings)
    @visit(one, to_one, findings)
  }
}

// The land that's more than `inner` from a span, and within `outer` of it, as seen from above.
pub data Ring { inner: Int, outer: Int }

pub fn Ring.holds(self, position: Position, span: Span) -> Bool {
  @inner < span.map_distance(position) <= @outer
}

// Returns the tree in the ring that's nearest to any of the wires in space, if it's within `limit`.
// A tie goes by position.
pub fn tree_to(span: Span, trees: Bundle<Position>, ring: Ring, limit: Int) -> Position? {
  claim if result is some(tree) { trees.contents.has(tree) and ring.holds(tree, span) }
  claim every tree in trees.contents {
    every wire in span.wires {
      if ring.holds(tree, span) and wire.distance(tree) < limit {
        result is some(best)
          and any nearest in span.wires { nearest.distance(best) <= wire.distance(tree) }
      }
    }
  }

  var search = TreeSearch { ring, limit, nearest: none }
  search.visit(trees, gap_between(span, trees.block), span)
  search.nearest
}

type TreeSearch { ring: Ring, limit: Int, nearest: Position? }

// Whether this is the earlier search, unless it has found one of these trees since.
spec fn TreeSearch.is_or_improves_on(
  self,
  earlier: TreeSearch,
  trees: [Position],
  span: Span,
) -> Bool {
  self == earlier
    or (@ring == earlier.ring
      and @limit <= earlier.limit
      and @nearest is some(tree)
      and trees.has(tree)
      and @ring.holds(tree, span)
      and any wire in span.wires { wire.distance(tree) == @limit })
}

spec fn TreeSearch.has_beaten(self, tree: Position, span: Span) -> Bool {
  not @ring.holds(tree, span) or every wire in span.wires { @limit <= wire.distance(tree) }
}

fn gap_between(span: Span, block: Block) -> Int {
  claim every wire in span.wires { result <= wire.block_distance(block) }

  var least = Int.max_value()
  for wire in span.wires { least = min(least, wire.block_distance(block)) }
  least
}

// `gap` is the distance to the bundle, which rounding may make more than that to a tree in it.
fn TreeSearch.visit(edit self, bundle: Bundle<Position>, gap: Int, span: Span) {
  proved require every wire in span.wires { gap <= wire.block_distance(bundle.block) }

  claim @is_or_improves_on(old self, bundle.contents, span)
  claim every tree in bundle.contents { @has_beaten(tree, span) }

  prove every tree in bundle.contents {
    every wire in span.wires { gap - area_to_space <= wire.distance(tree) }
  } by {
    wires.no_block_around_is_further(wire, bundle.block, tree)
  }

  if gap - area_to_space > @limit { return }
  if span.wires.all(wire => wire.area_distance(bundle.block.area) - area_to_map > @ring.outer) {
    return
  }

  for at, tree in bundle.items {
    invariant @is_or_improves_on(old self, bundle.contents, span)
    invariant every done in bundle.items[..at] { @has_beaten(done, span) }

    @consider(tree, span)
  }

  [one, other] = bundle.halves else return
  prove every tree in bundle.contents {
    bundle.items.has(tree) or one.contents.has(tree) or other.contents.has(tree)
  }

  (to_one, to_other) = (gap_between(span, one.block), gap_between(span, other.block))
  if to_one <= to_other {
    @visit(one, to_one, span)
    @visit(other, to_other, span)
  } else {
    @visit(other, to_other, span)
    @visit(one, to_one, span)
  }
}

fn TreeSearch.consider(edit self, tree: Position, span: Span) {
  claim @is_or_improves_on(old self, [tree], span) and @has_beaten(tree, span)

  if not @ring.holds(tree, span) { return }
  for wire in span.wires {
    distance = wire.distance(tree)
    if distance < @limit or (distance == @limit and tree <= (@nearest else tree)) {
      (@limit, @nearest) = (distance, tree)
    }
  }
}
