// What every night shift has in common, and the numbers that tell them apart.

pub const loads_in_a_shift = 6
pub const seconds_in_a_shift = 4 * 60

pub type ShiftNumber = Int where 1 <= it <= 9999

// Reads what's typed in the work order, or given in the address.
pub fn parse_number(text: Str) -> ShiftNumber? { ShiftNumber.of(try text.trim().parse_digits(10)) }

pub fn number_after(number: ShiftNumber) -> ShiftNumber {
  if number == 9999 { 1 } else { number + 1 }
}
