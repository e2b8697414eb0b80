// Groups the vegetation that's too close to one span into cuts, along each side of it.
import ./line { Span }
import ./sites { Approach }
import ./wires { Place, Side }

// `from` and `to` are distances from the span's first pole. `span_indexes` has each span that the
// cut's points are too close to, in no order.
pub data Cut {
  side: Side,
  from: Int,
  to: Int,
  closest: Approach,
  points: Size,
  span_indexes: List<Size>,
}

pub spec fn Cut.holds(self, place: Place) -> Bool {
  @side == place.side and @from <= place.along <= @to
}

pub spec fn Cut.covers(self, tree: Approach, span: Span) -> Bool {
  @holds(span.place(tree.position)) and @closest.distance <= tree.distance
}

// Whether the cut's closest point is one of these trees, and is in the cut.
pub spec fn Cut.comes_from(self, trees: [Approach], span: Span) -> Bool {
  trees.has(@closest) and @holds(span.place(@closest.position))
}

spec fn Cut.includes(self, part: Cut) -> Bool {
  @side == part.side
    and @from <= part.from
    and @to >= part.to
    and @closest.distance <= part.closest.distance
}

fn Cut.absorb(edit self, other: Cut) {
  proved require @side == other.side

  claim @includes(old self) and @includes(other)
  claim @from == min(old @from, other.from) and @to == max(old @to, other.to)
  claim @closest == old @closest or @closest == other.closest

  @from = min(@from, other.from)
  @to = max(@to, other.to)
  if other.closest < @closest { @closest = other.closest }
  @points += other.points
  for span in other.span_indexes { @span_indexes.push_unique(span) }
}

pub type Gap = Int where it > 0

// The close vegetation of one span so far. It keeps one summary for each stretch of each side, and
// not the points. A stretch is as long as `gap`, so a new cut never starts inside one.
pub type Hedge {
  pub readonly span: Span,
  gap: Gap,
  stretches: Map<(Side, Int), Cut>,
  pub readonly trees: ProofOnly<List<Approach>>,
}
  claim every tree in @trees {
    @stretches.get(stretch_of(@span.place(tree.position), @gap)) is some(part)
      and part.covers(tree, @span)
  }
  claim every stretch, part in @stretches {
    part.side == stretch.0 and part.comes_from(@trees, @span)
  }

fn stretch_of(place: Place, gap: Gap) -> (Side, Int) { (place.side, place.along / gap) }

pub fn Hedge.new(span: Span, gap: Gap) -> Hedge {
  Hedge { span, gap, stretches: Map(), trees: proof_only([]) }
}

// Adds one point, given how near it comes to this span, and all the spans that it's too close to.
pub fn Hedge.add(edit self, tree: Approach, span_indexes: [Size]) {
  claim @trees == old @trees + [tree]

  place = @span.place(tree.position)
  stretch = stretch_of(place, @gap)
  cut = Cut {
    side: place.side,
    from: place.along,
    to: place.along,
    closest: tree,
    points: 1,
    span_indexes,
  }

  @trees = proof_only(@trees + [tree])
  if edit @stretches.get(stretch) is some(known) {
    known.absorb(cut)
  } else {
    @stretches[stretch] = cut
  }
}

// They go by `from`, with left before right on a tie.
pub fn Hedge.cuts(self) -> List<Cut> {
  // Each tree is in exactly one cut, and is no closer than that cut's closest point.
  claim every place: Place { result.count(cut => cut.holds(place)) <= 1 }
  claim every tree in @trees {
    any cut in result { cut.covers(tree, @span) }
  }

  claim every cut in result { cut.comes_from(@trees, @span) }

  (@cuts_on(:left) + @cuts_on(:right)).sorted_by(cut => cut.from)
}

fn Hedge.cuts_on(self, side: Side) -> List<Cut> {
  claim every place: Place {
    result.count(cut => cut.holds(place)) <= Int(place.side == side)
  }

  claim every tree in @trees {
    if @span.place(tree.position).side == side {
      any cut in result { cut.covers(tree, @span) }
    }
  }

  claim every cut in result { cut.comes_from(@trees, @span) }

  parts = @stretches.values().filter(part => part.side == side).sorted_by(part => part.from)
  prove every _, part in @stretches { part.side != side or parts.has(part) }
  prove every tree in @trees {
    if @span.place(tree.position).side == side {
      any part in parts { part.covers(tree, @span) }
    }
  }

  var cuts = List<Cut>()
  for at, part in parts {
    invariant every cut in cuts { cut.side == side and cut.comes_from(@trees, @span) }
    invariant every cut in cuts { at > 0 and cut.from <= parts[at - 1].from }
    invariant every later in 0..cuts.size {
      every earlier in 0..later { cuts[earlier].to < cuts[later].from }
    }

    invariant every done in parts[..at] {
      any cut in cuts { cut.includes(done) }
    }

    if edit cuts.last() is some(last) and part.from - last.to <= @gap {
      last.absorb(part)
    } else {
      cuts.push(part)
    }
  }

  cuts
}
