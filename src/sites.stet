// Groups the vegetation that's too close to a wire into work sites.
import graph
import ./areas { Area }
import ./points { Position }

// How near a point of vegetation comes to a wire. `span` is an index into the line's spans, and
// `wire` into that span's wires.
pub data Approach { clearance: Int, position: Position, span: Size, wire: Size }

// Ties go by position, so that the order of the surveys doesn't change the list.
pub Approach is Ordered

// `spans` has each span that the site's points are too close to.
pub data Site { closest: Approach, points: Size, spans: List<Size>, area: Area }

fn Site.absorb(edit self, other: Site) {
  if other.closest < @closest { @closest = other.closest }
  @points += other.points
  @area = @area.joined(other.area)
  for span in other.spans { @spans.push_unique(span) }
}

// A square of the map, by its column and row.
type Plot = (Int, Int)
type Sites = Map<Plot, Site>

spec fn total_points(sites: [Site]) -> Int { sites.sum(site => site.points) }

fn add_site(edit sites: Sites, plot: Plot, take site: Site) {
  claim total_points(sites.values()) == total_points((old sites).values()) + (old site).points

  if edit sites.get(plot) is some(known) { known.absorb(site) } else { sites[plot] = site }
}

pub type PlotSize = Int where it > 0

// The close vegetation so far. It keeps one summary for each plot, and not the points.
pub type Thickets { plot_size: PlotSize, plots: Sites }

pub spec fn Thickets.points(self) -> Int { total_points(@plots.values()) }

pub fn Thickets.new(plot_size: PlotSize) -> Thickets {
  claim result.points() == 0

  Thickets { plot_size, plots: Map() }
}

// Adds one point, which is too close to each of `spans`.
pub fn Thickets.add(edit self, closest: Approach, take spans: List<Size>) {
  claim @points() == (old self).points() + 1

  position = closest.position
  plot = (position.x.floor_div(@plot_size), position.y.floor_div(@plot_size))
  add_site(edit @plots, plot, Site { closest, points: 1, spans, area: areas.around(position, 0) })
}

// Joins the plots that touch, even at a corner, into sites.
pub fn Thickets.ranked_sites(self) -> List<Site> {
  claim total_points(result) == @points()
  claim every i in 1..result.size {
    result[i - 1].closest.clearance <= result[i].closest.clearance
  }

  leaders = leaders_of(@plots.keys())
  parts = @plots.values()
  var by_leader = Sites()
  for number, part in parts { add_site(edit by_leader, leaders[number], part) }

  by_leader.values().sorted_by(site => site.closest)
}

// For each plot, returns one that stands for all the plots that it's connected to.
fn leaders_of(plots: [Plot]) -> List<Plot> {
  var numbers = Map<Plot, Size>(), groups = graph.UnionFind.new()
  for number, (column, row) in plots {
    for east in -1..=1 {
      for north in -1..=1 {
        neighbor = numbers.get((column + east, row + north)) else continue
        _ = groups.union(number, neighbor)
      }
    }

    numbers[(column, row)] = number
  }

  List.filled_by(plots.size, number => plots[groups.find(number)])
}
