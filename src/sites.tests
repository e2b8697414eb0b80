import ./samples { twig }

fn thickets_of(twigs: [Approach], size: SquareSize) -> Thickets {
  var thickets = Thickets.new(size)
  for approach in twigs { thickets.add([approach]) }
  thickets
}

fn sites_of(twigs: [Approach], size: SquareSize = 2000) -> List<Site> {
  thickets_of(twigs, size).ranked_sites()
}

test "separate trees are separate sites, with the closest first" {
  sites = sites_of([twig(0, 0, 2500), twig(9000, 0, 400), twig(300, 200, 1800)])
  expect sites.map(site => (site.closest.distance, site.points)) == [(400, 1), (1800, 2)]
  expect sites_of([]).is_empty()
}

test "a hedge is one site, even across a pole and when its middle comes last" {
  sites = sites_of([twig(-1, -1, 900), twig(2000, 2000, 700, span_index: 1), twig(1000, 1000)])
  area = Area { west: -1, east: 2000, south: -1, north: 2000 }
  expect sites == [
    Site { closest: twig(2000, 2000, 700, span_index: 1), points: 3, span_indexes: [0, 1], area },
  ]
}

test "a tie is settled the same way in any order" {
  twigs = [twig(9000, 0), twig(100, 0), twig(0, 0)]
  expect sites_of(twigs) == sites_of(twigs.reversed())
}

test "a tree has its own site's rank, even inside another's rectangle" {
  hedge = List.filled_by(5, i => twig(2000 * i, 2000 * i, 500))
  lone = twig(8000, 0, 900)
  ranks = thickets_of([lone] + hedge, 2000).site_ranks()
  expect ranks.of(lone.position) == 2 and hedge.all(tree => ranks.of(tree.position) == 1)
}

type Near = Int where -12 <= it <= 12

test "the sites match a flood from each closest point" (drawn: List<(Near, Near, u8)>) {
  twigs = drawn.map(((x, y, distance)) => twig(x, y, distance))
  ranks = thickets_of(twigs, 3).site_ranks()
  var left = twigs.sorted(), expected = List<(Approach, Int)>()
  while not left.is_empty() {
    var members: List<Approach> = [left.remove(0)]
    while left.find_where(other => members.any(member => touch(member, other))) is some(at) {
      members.push(left.remove(at))
    }

    expected.push((members[0], members.size))
    expect members.all(member => ranks.of(member.position) == expected.size)
  }

  expect sites_of(twigs, 3).map(site => (site.closest, Int(site.points))) == expected
}

fn touch(a: Approach, b: Approach) -> Bool {
  ((a.position.x + 12) / 3 - (b.position.x + 12) / 3).abs() <= 1
    and ((a.position.y + 12) / 3 - (b.position.y + 12) / 3).abs() <= 1
}
