// Finds the nearest tree in each span's outer ring, which corridor.stet describes. The trees wait
// for a batch, so that each span makes one search for many of them. None is too close to a span
// whose ring it's in, so the wait can only affect the tree that a clear row names.
import ./bundles { Bundle }
import ./corridor { Corridor }
import ./findings { Findings }
import ./nearest
import ./points { Point, Position }

pub const batch_size = 65_536

pub type OuterTrees { pub readonly waiting: List<Position> }

pub fn OuterTrees.new() -> OuterTrees { OuterTrees { waiting: [] } }

// Takes a point that's in the corridor. A tree waits, if there are outer rings for it to be in.
pub fn OuterTrees.add(edit self, point: Point, corridor: Corridor) {
  if point.label is :vegetation and corridor.is_wide() { @waiting.push(point.position) }
}

pub fn OuterTrees.is_full(self) -> Bool { @waiting.size >= batch_size }

// Checks each span against the waiting trees in its outer ring.
pub fn OuterTrees.catch_up(edit self, corridor: Corridor, edit findings: List<Findings>) {
  claim @waiting.is_empty()
  claim findings.size == (old findings).size and every i, found in findings {
    is_caught_up(found, (old findings)[i], old @waiting, corridor)
  }

  if @waiting.is_empty() { return }
  trees = bundles.bundle(@waiting)
  for edit found in findings { check_ring(edit found, trees, corridor) }
  @waiting.clear()
}

// Whether the span now accounts for each of these trees that's in its ring. It has been checked
// against no other point, and against none that's too close.
spec fn is_caught_up(
  found: Findings,
  earlier: Findings,
  trees: [Position],
  corridor: Corridor,
) -> Bool {
  found.forgets_nothing_of(earlier)
    and (every position in trees {
      if corridor.outer_ring(found.span).holds(position, found.span) {
        found.accounts_for(Point { position, label: :vegetation })
      }
    })
    and every point in found.checked {
      earlier.checked.has(point)
        or (point.label == :vegetation
          and trees.has(point.position)
          and not earlier.is_too_close(point))
    }
}

fn check_ring(edit found: Findings, trees: Bundle<Position>, corridor: Corridor) {
  claim is_caught_up(found, old found, trees.contents, corridor)

  ring = corridor.outer_ring(found.span)
  limit = found.closest?.distance else Int.max_value()
  if limit < ring.inner { return }  // No tree in the ring could be as close.

  position = nearest.tree_to(found.span, trees, ring, limit) else return
  _ = found.add(Point { position, label: :vegetation })
}
