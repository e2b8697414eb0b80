// The spans that a line is made of, and the land around them.
import ./area_index
import ./areas { Area }
import ./points { Position }
import ./rounding
import ./squares { SquareSize }
import ./wires { Length, Place, Wire }

// The stretch between two poles. `origin` is the foot of the first, and the first wire runs from
// that pole to the second. Vegetation nearer than `clearance` to any of the wires is too close.
pub data Span { name: Text, origin: Position, wires: List<Wire>, clearance: Length }
  where wires.size > 0

// The distance to the nearest wire, as seen from above.
pub fn Span.map_distance(self, position: Position) -> Int {
  claim every wire in @wires { result <= wire.map_distance(position) }
  claim any wire in @wires { result == wire.map_distance(position) }

  var least = @wires[0].map_distance(position)
  for wire in @wires[1..] { least = min(least, wire.map_distance(position)) }
  least
}

// Places a position against the straight line from the first pole to the second.
pub fn Span.place(self, position: Position) -> Place { @wires[0].place_from(@origin, position) }

// Whether the area reaches far enough beyond the ends of each wire to hold the whole corridor.
pub spec fn surrounds(area: Area, span: Span, corridor: Int) -> Bool {
  margin = corridor + rounding.around_ends
  every wire in span.wires {
    area.west <= min(wire.start.x, wire.end.x) - margin
      and area.east >= max(wire.start.x, wire.end.x) + margin
      and area.south <= min(wire.start.y, wire.end.y) - margin
      and area.north >= max(wire.start.y, wire.end.y) + margin
  }
}

// A rectangle that holds all the land within `corridor` of a wire.
pub fn Span.area(self, corridor: Length) -> Area {
  claim surrounds(result, self, corridor) and areas.is_near_grid(result)

  margin = corridor + rounding.around_ends
  var area = areas.around(@wires[0].start, margin)
  for wire in @wires {
    area = area.joined(areas.around(wire.start, margin)).joined(areas.around(wire.end, margin))
  }

  area
}

// Has an area for each span, which holds the whole of any square that's within its clearance.
pub fn wanted_land(spans: [Span], size: SquareSize) -> area_index.Index {
  area_index.Index.new(spans.map(span => span.area(span.clearance).widened(size)))
}
