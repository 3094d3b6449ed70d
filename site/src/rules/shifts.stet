// What every night shift has in common, and the numbers that tell them apart.

pub const loads_in_a_shift = 6
pub const seconds_in_a_shift = 4 * 60

pub type ShiftNumber = Int where 1 <= it <= 9999
