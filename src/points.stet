// Measured points, on the one grid that all the surveys and the poles share. Every length in the
// program is in millimeters, unless its name or type says otherwise.
must not panic

// A million kilometers. That's far beyond any map's grid, and small enough that a float holds the
// difference between two coordinates exactly.
pub const max_coordinate = 1_000_000_000_000

pub type Coordinate = Int where -max_coordinate <= it <= max_coordinate

// x points east, y north and z up.
pub data Position { x: Coordinate, y: Coordinate, z: Coordinate }

pub Position is Ordered

// `code` is the label's byte, in a survey and in a span file.
pub table Label | code: u8 {
  ground        | 1
  wire          | 2
  vegetation    | 3
}

pub fn Label.from_code(code: u8) -> Label? {
  claim every label: Label { (result == label) == (label.code == code) }

  match code {
    1 => :ground
    2 => :wire
    3 => :vegetation
    else => none
  }
}

pub data Point { position: Position, label: Label }

// How people read and write a length. Its `units` are millimeters.
pub type Meters = Decimal(3)

// A length that the user chooses, in an option or a table.
pub type Distance = Meters where 0.001 <= it <= 2_000_000

pub fn meters(millimeters: Int) -> Meters { Meters.units(millimeters) }
