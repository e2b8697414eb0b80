import random
import ./samples { twig }

// The span runs east from zero, so its left is to the north.
fn cuts_of(twigs: [Approach], gap: Gap = 2000) -> List<Cut> {
  var hedge = Hedge.new(samples.corner_spans()[0], gap)
  for tree in twigs { hedge.add(tree, [0]) }
  hedge.cuts()
}

fn outlines(twigs: [Approach]) -> List<(Side, Int, Int)> {
  cuts_of(twigs).map(cut => (cut.side, cut.from, cut.to))
}

test "a step of the gap stays in the cut, and a longer one starts another" {
  start = each(0, 1, 1999)
  expect outlines([twig(start, 1), twig(start + 2000, 1)]) == [(:left, start, start + 2000)]
  expect outlines([twig(start, 1), twig(start + 2001, 1)]).size == 2
  expect outlines([]).is_empty()
}

test "a point on one side doesn't bridge a gap on the other" {
  expect outlines([twig(4000, 1), twig(2000, 0), twig(0, 1), twig(4000, -1), twig(0, -1)])
    == [(:left, 0, 0), (:right, 0, 4000), (:left, 4000, 4000)]
}

test "a cut names each span that any of its points is too close to" {
  var hedge = Hedge.new(samples.corner_spans()[0], 2000)
  hedge.add(twig(1000, 1, distance: 5), [0])
  hedge.add(twig(1500, 1), [0, 2])
  hedge.add(twig(3000, 1), [0, 1])
  hedge.add(twig(9000, 1), [0])
  expect hedge.cuts().map(cut => cut.span_indexes.sorted()) == [[0, 1, 2], [0]]
}

test "more points on the same land take no more memory" {
  var hedge = Hedge.new(samples.corner_spans()[0], 2000)
  for x in 0..4000 { hedge.add(twig(x, 1), [0]) }
  expect hedge.stretches.size == 2
}

type Along = Int where -3 <= it <= 40
type Aside = Int where -1 <= it <= 1
type Small = Int where 1 <= it <= 5

test "the cuts match a walk along each side, whatever order the points come in" (
  drawn: List<(Along, Aside, Small)>,
  gap: Small,
  seed: u64,
) {
  var twigs = drawn.map(((x, y, distance)) => twig(x, y, distance))
  var expected = List<Cut>()
  for from in 0..=40 {
    for side in [Side.left, Side.right] {
      own = twigs.filter(tree => (tree.position.y > 0) == (side == :left))
      if between(own, from, from).is_empty() { continue }
      if not between(own, from - gap, from - 1).is_empty() { continue }

      var to = from
      while not between(own, to + 1, to + gap).is_empty() { to += 1 }
      members = between(own, from, to).sorted()
      expected.push(Cut {
        side,
        from,
        to,
        closest: members[0],
        points: members.size,
        span_indexes: [0],
      })
    }
  }

  expect cuts_of(twigs, gap) == expected
  var rng = random.new(seed)
  rng.shuffle(edit twigs)
  expect cuts_of(twigs, gap) == expected
}

fn between(twigs: [Approach], from: Int, to: Int) -> List<Approach> {
  twigs.filter(tree => from <= max(tree.position.x, 0) <= to)
}
