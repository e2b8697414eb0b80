// The allowances for rounding, in millimeters, and how they add up. proofs/wires.stet shows that
// each is enough, anywhere on the grid.
//
// A distance is worked out in floats, and then rounded to the millimeter. So of two distances that
// are worked out in different ways, the one that's really shorter may come out 1 mm longer. From a
// wire to a position there are three, and each step from one to the next can lose that much:
//
//     to an area around either  <=  to the position on the map  <=  to the position in space

pub const area_to_map = 1

// A tree that's too close is at least 1 mm inside its span's clearance, which covers this step. So
// it's always within the clearance on the map too.
pub const map_to_space = 1

// Both steps. The distance to a block in space needs no more than that to its area does.
pub const area_to_space = area_to_map + map_to_space

// README.md gives this figure, as the margin that the proof about unflown land leaves out.
expect area_to_space == 2

// How far a rectangle has to reach past a wire's ends, on top of the distance that it's to hold.
// Both ends were rounded to the grid, so the line that's measured from may miss one by about 1 mm,
// and the distance is rounded too.
pub const around_ends = 2

// How far a block has to reach above and below a wire, whose curve is only worked out in floats.
pub const around_heights = 1
