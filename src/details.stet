// What the crew's sheet needs to know about the points, beyond what the list does.
import ./cuts { Gap, Hedge }
import ./line { Span }
import ./points { Point }
import ./sites { Approach }
import ./squares { SquareSize }
import ./terrain { Terrain }
import ./wires { Length }

// `hedges` has an item for each span, in order.
pub type Details { pub readonly hedges: List<Hedge>, pub readonly terrain: Terrain }

pub fn Details.new(spans: [Span], clearance: Length, gap: Gap, square: SquareSize) -> Details {
  Details {
    hedges: spans.map(span => Hedge.new(span, gap)),
    terrain: Terrain.new(spans, clearance, square),
  }
}

// Adds one point, given how near it comes to each span that it's too close to, if there are any.
pub fn Details.add(edit self, point: Point, too_close: [Approach]) {
  @terrain.add(point)
  spans = too_close.map(tree => tree.span)
  for tree in too_close { @hedges[tree.span].add(tree, spans) }
}
