// Groups the vegetation that's too close to one span into cuts, along each side of it.
import ./line { Span }
import ./sites { Approach }
import ./wires { Length, Side }

// `from` and `to` are distances from the span's first pole. `spans` has each span that the cut's
// points are too close to, in no order.
pub data Cut {
  side: Side,
  from: Length,
  to: Length,
  closest: Approach,
  points: Size,
  spans: List<Size>,
}

fn Cut.absorb(edit self, other: Cut) {
  @from = min(@from, other.from)
  @to = max(@to, other.to)
  if other.closest < @closest { @closest = other.closest }
  @points += other.points
  for span in other.spans { @spans.push_unique(span) }
}

pub type Gap = Int where it > 0

// The close vegetation of one span so far. It keeps one summary for each stretch of each side, and
// not the points. A stretch is as long as `gap`, so a new cut never starts inside one.
pub type Hedge { span: Span, gap: Gap, stretches: Map<(Side, Int), Cut> }

pub fn Hedge.new(span: Span, gap: Gap) -> Hedge { Hedge { span, gap, stretches: Map() } }

// Adds one point, given how near it comes to this span, and all the spans that it's too close to.
pub fn Hedge.add(edit self, tree: Approach, spans: [Size]) {
  place = @span.place(tree.position)
  stretch = (place.side, place.distance / @gap)
  cut = Cut {
    side: place.side,
    from: place.distance,
    to: place.distance,
    closest: tree,
    points: 1,
    spans,
  }

  if edit @stretches.get(stretch) is some(known) {
    known.absorb(cut)
  } else {
    @stretches[stretch] = cut
  }
}

// They go by `from`, with left before right on a tie.
pub fn Hedge.cuts(self) -> List<Cut> {
  (@cuts_on(:left) + @cuts_on(:right)).sorted_by(cut => cut.from)
}

fn Hedge.cuts_on(self, side: Side) -> List<Cut> {
  parts = @stretches.values().filter(part => part.side == side).sorted_by(part => part.from)
  var cuts = List<Cut>()
  for part in parts {
    if edit cuts.last() is some(last) and part.from - last.to <= @gap {
      last.absorb(part)
    } else {
      cuts.push(part)
    }
  }

  cuts
}
