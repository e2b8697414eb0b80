// Groups the vegetation that's too close to a wire into work sites.
import graph
import ./areas { Area }
import ./points { Position }
import ./squares { Square, SquareSize, square_holding }

// How near a point of vegetation comes to a wire. `span_index` is into the line's spans, and
// `wire_index` into that span's wires.
pub data Approach { distance: Int, position: Position, span_index: Size, wire_index: Size }

// Ties go by position, so that the order of the surveys doesn't change the list.
pub Approach is Ordered

// `span_indexes` has each span that the site's points are too close to.
pub data Site { closest: Approach, points: Size, span_indexes: List<Size>, area: Area }

// A crew that's sent to the site is told where this tree is and which span it threatens, and the
// site ranks at least as high as the tree would.
pub spec fn Site.covers(self, tree: Approach) -> Bool {
  @area.holds(tree.position)
    and @span_indexes.has(tree.span_index)
    and @closest.distance <= tree.distance
}

// Whether the site's closest point is one of these trees, and each span that it names has one.
pub spec fn Site.comes_from(self, trees: [Approach]) -> Bool {
  trees.has(@closest) and every span in @span_indexes {
    any tree in trees { tree.span_index == span }
  }
}

spec fn Site.includes(self, part: Site) -> Bool {
  @closest.distance <= part.closest.distance
    and @area.west <= part.area.west
    and @area.east >= part.area.east
    and @area.south <= part.area.south
    and @area.north >= part.area.north
    and every span in part.span_indexes { @span_indexes.has(span) }
}

fn Site.absorb(edit self, other: Site) {
  claim @includes(old self) and @includes(other)
  claim @closest == old @closest or @closest == other.closest
  claim every span in @span_indexes {
    (old @span_indexes).has(span) or other.span_indexes.has(span)
  }

  claim @points == old @points + other.points

  if other.closest < @closest { @closest = other.closest }
  @points += other.points
  @area = @area.joined(other.area)
  for span in other.span_indexes { @span_indexes.push_unique(span) }
}

type Sites = Map<Square, Site>

spec fn total_points(sites: [Site]) -> Int { sites.sum(site => site.points) }

spec fn all_come_from(sites: Sites, trees: [Approach]) -> Bool {
  every _, site in sites { site.comes_from(trees) }
}

fn add_site(edit sites: Sites, square: Square, take site: Site) {
  claim total_points(sites.values()) == total_points((old sites).values()) + (old site).points
  claim sites.get(square) is some(joined) and joined.includes(old site)
  claim every key, earlier in old sites {
    sites.get(key) is some(later) and later.includes(earlier)
  }

  claim every trees: List<Approach> {
    if all_come_from(old sites, trees) and (old site).comes_from(trees) {
      all_come_from(sites, trees)
    }
  }

  if edit sites.get(square) is some(known) { known.absorb(site) } else { sites[square] = site }
}

// The close vegetation so far. It keeps one summary for each square, and not the points.
pub type Thickets { size: SquareSize, parts: Sites, pub readonly trees: ProofOnly<List<Approach>> }
  claim every tree in @trees {
    @parts.get(square_holding(tree.position, @size)) is some(part) and part.covers(tree)
  }
  claim all_come_from(@parts, @trees)

pub spec fn Thickets.points(self) -> Int { total_points(@parts.values()) }

pub fn Thickets.new(size: SquareSize) -> Thickets {
  claim result.points() == 0

  Thickets { size, parts: Map(), trees: proof_only([]) }
}

// Adds one point, given how near it comes to each span that it's too close to, if there are any.
pub fn Thickets.add(edit self, approaches: [Approach]) {
  proved require every approach in approaches { approach.position == approaches[0].position }

  claim @trees == old @trees + approaches
  claim @points() == (old self).points() + Int(not approaches.is_empty())

  closest = approaches.min() else return
  span_indexes = approaches.map(approach => approach.span_index)
  site = Site { closest, points: 1, span_indexes, area: areas.around(closest.position, 0) }
  add_site(edit @parts, square_holding(closest.position, @size), site)
  @trees = proof_only(@trees + approaches)
}

// Joins the squares that touch, even at a corner, into sites.
pub fn Thickets.ranked_sites(self) -> List<Site> {
  claim total_points(result) == @points()
  claim every tree in @trees {
    any site in result { site.covers(tree) }
  }

  claim every site in result { site.comes_from(@trees) }
  claim every i in 1..result.size { result[i - 1].closest.distance <= result[i].closest.distance }

  leaders = leaders_of(@parts.keys())
  parts = @parts.values()
  var by_leader = Sites()
  for number, part in parts {
    invariant all_come_from(by_leader, @trees)
    invariant every done in 0..number {
      by_leader.get(leaders[done]) is some(site) and site.includes(parts[done])
    }

    add_site(edit by_leader, leaders[number], part)
  }

  ranked = by_leader.values().sorted_by(site => site.closest)
  prove every part in parts {
    any site in ranked { site.includes(part) }
  }

  prove every tree in @trees {
    any part in parts { part.covers(tree) }
  }

  ranked
}

// Finds the site that holds a tree. A site's rectangle can't, since it may hold other sites too.
pub type SiteRanks { size: SquareSize, by_square: Map<Square, Int> }

pub fn Thickets.site_ranks(self) -> SiteRanks {
  squares = @parts.keys()
  var leaders = Map<Square, Square>(), by_leader = Map<Square, Int>()
  for number, leader in leaders_of(squares) { leaders[squares[number]] = leader }
  for i, site in @ranked_sites() {
    by_leader[leaders[square_holding(site.closest.position, @size)]] = i + 1
  }

  by_square = Map.of(squares, square => (square, by_leader[leaders[square]]))
  SiteRanks { size: @size, by_square }
}

// The first site's rank is 1.
pub fn SiteRanks.of(self, tree: Position) -> Int {
  @by_square.get(square_holding(tree, @size)) else panic("each tree that's too close is in a site")
}

// For each square, returns one that stands for all the squares that it's connected to.
fn leaders_of(squares: [Square]) -> List<Square> {
  var numbers = Map<Square, Size>(), groups = graph.UnionFind.new()
  for number, square in squares {
    for east in -1..=1 {
      for north in -1..=1 {
        neighbor = numbers.get(Square { column: square.column + east, row: square.row + north })
          else continue
        _ = groups.union(number, neighbor)
      }
    }

    numbers[square] = number
  }

  List.filled_by(squares.size, number => squares[groups.find(number)])
}
