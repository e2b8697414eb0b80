// What the crew's sheet needs to know about the points, beyond what the list does.
import ./cuts { Gap, Hedge }
import ./line { Span }
import ./points { Point }
import ./sites { Approach }
import ./squares { SquareSize }
import ./terrain { Terrain }

// `hedges` has an item for each span, in order.
pub type SheetDetails {
  pub readonly hedges: List<Hedge>,
  pub readonly terrain: Terrain,
  pub readonly trees: ProofOnly<List<Approach>>,
}
  claim are_shared_out(@trees, @hedges)

// Whether each span's hedge has just the trees that are too close to that span.
spec fn are_shared_out(trees: [Approach], hedges: [Hedge]) -> Bool {
  (every tree in trees {
    hedges.get(tree.span_index) is some(hedge) and hedge.trees.has(tree)
  })
    and every span, hedge in hedges {
      every tree in hedge.trees { tree.span_index == span and trees.has(tree) }
    }
}

pub fn SheetDetails.new(spans: [Span], gap: Gap, square: SquareSize) -> SheetDetails {
  SheetDetails {
    hedges: spans.map(span => Hedge.new(span, gap)),
    terrain: Terrain.new(spans, square),
    trees: proof_only([]),
  }
}

// Adds one point, given how near it comes to each span that it's too close to, if there are any.
pub fn SheetDetails.add(edit self, point: Point, too_close: [Approach]) {
  claim @trees == old @trees + too_close
  claim @hedges.size == (old @hedges).size
    and every i, hedge in @hedges { identical(hedge.span, (old @hedges)[i].span) }

  @terrain.add(point)
  span_indexes = too_close.map(tree => tree.span_index)
  for at, tree in too_close {
    invariant are_shared_out(@trees + too_close[..at], @hedges)

    @hedges[tree.span_index].add(tree, span_indexes)
  }

  @trees = proof_only(@trees + too_close)
}
