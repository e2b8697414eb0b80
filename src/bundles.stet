// Sorts things into bundles of bundles by where they are, so that a search for the nearest can pass
// over a far bundle whole.
import ./areas { Area, max_edge }
import ./points { Position }

// A box in space, including its faces.
pub data Block { area: Area, bottom: Int, top: Int }

pub fn Block.joined(self, other: Block) -> Block {
  Block {
    area: @area.joined(other.area),
    bottom: min(@bottom, other.bottom),
    top: max(@top, other.top),
  }
}

pub spec fn Block.holds(self, position: Position) -> Bool {
  @area.holds(position) and @bottom <= position.z <= @top
}

pub spec fn Block.is_near_grid(self) -> Bool {
  areas.is_near_grid(@area) and -max_edge <= @bottom and @top <= max_edge
}

pub spec fn Block.encloses(self, other: Block) -> Bool {
  @area.west <= other.area.west
    and @area.east >= other.area.east
    and @area.south <= other.area.south
    and @area.north >= other.area.north
    and @bottom <= other.bottom
    and @top >= other.top
}

pub trait Placed { block(self) -> Block }

pub Position is Placed {
  fn block(self) -> Block { Block { area: areas.around(self, 0), bottom: @z, top: @z } }
}

// It has either two `halves`, or `items` that are few or can't be parted.
// `contents` has all the items, however deep they are.
pub type Bundle<T: Placed + Plain + Equal> {
  pub readonly block: Block,
  pub readonly items: List<T>,
  pub readonly halves: List<Bundle<T>>,
  pub readonly contents: ProofOnly<List<T>>,
}
  claim @block.is_near_grid() and every item in @contents { @block.encloses(item.block()) }
  claim @halves.size == 0 or @halves.size == 2
  claim every item in @contents {
    @items.has(item) or any half in @halves { half.contents.has(item) }
  }
  claim every item in @items { @contents.has(item) }
  claim every half in @halves {
    every item in half.contents { @contents.has(item) }
  }

const max_items = 8

pub fn bundle<T: Placed + Plain + Equal>(items: [T]) -> Bundle<T> {
  require items.size > 0
  proved require every item in items { item.block().is_near_grid() }

  claim result.contents == items

  var block = items[0].block(), corners = corner_of(items[0])
  for item in items {
    block = block.joined(item.block())
    corners = corners.joined(corner_of(item))
  }

  (width, depth) = (corners.east - corners.west, corners.north - corners.south)
  if items.size <= max_items or max(width, depth) == 0 {
    return Bundle { block, items, halves: [], contents: proof_only(items) }
  }

  first_half = if width >= depth {
    Area { ..corners, east: corners.west + width / 2 }
  } else {
    Area { ..corners, north: corners.south + depth / 2 }
  }

  var first = List<T>(), second = List<T>()
  for at, item in items {
    invariant every done in items[..at] { first.has(done) or second.has(done) }

    area = item.block().area
    if area.west <= first_half.east and area.south <= first_half.north {
      first.push(item)
    } else {
      second.push(item)
    }
  }

  halves: List<Bundle<T>> = [bundle(first), bundle(second)]
  Bundle { block, items: [], halves, contents: proof_only(items) }
}

// Items are sorted by their south-west corners.
fn corner_of<T: Placed>(item: T) -> Area {
  area = item.block().area
  Area { ..area, east: area.west, north: area.south }
}
