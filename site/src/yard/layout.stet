// The parts of the yard that every job shares. The ground is at a height of 0.
import ../physics/polygon { Polygon, between }
import ../physics/vector { Vector }

pub const width = 32.0
pub const rail_height = 12.4
pub const pit_left = 25.2
pub const pit_right = 30.8

// Overtime and the night shift have a wall here, with the heap to its left.
pub const wall_left = 16.4
pub const wall_right = 17.3

// The crusher has whatever gets its middle below this.
pub const teeth_height = -1.3

// The ground on each side of the pit, and a wall at each end of the yard.
pub const bounds: List<Polygon> = [
  between(-4.0, -8.0, pit_left, 0.0),
  between(pit_right, -8.0, width + 4.0, 0.0),
  between(-4.0, 0.0, 0.0, 40.0),
  between(width, 0.0, width + 4.0, 40.0),
]

pub fn is_over_pit(point: Vector) -> Bool { pit_left < point.x < pit_right }
