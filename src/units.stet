// Lengths are whole decimetres and weights whole kilograms, so that every check is exact. People
// read and type metres and tonnes.

pub type Metres = Decimal(1)
pub type Tonnes = Decimal(3)

// The upper limits are beyond any platform or crane, and keep the arithmetic inside an Int.
pub const max_distance = 10_000
pub const max_length = 2_000
pub const max_weight = 100_000_000

// A distance across the deck.
pub type Distance = Int where 0 <= it <= max_distance

// A height above the deck.
pub type Height = Int where 0 <= it <= max_length

// A crane's radius, or a side of a load.
pub type Length = Int where 1 <= it <= max_length

pub type Weight = Int where 0 <= it <= max_weight

pub fn metres(decimetres: Int) -> Text { Metres.units(decimetres).text() }

// Never rounds, so a load that's a kilogram too heavy doesn't look the same as the capacity.
pub fn tonnes(kilograms: Int) -> Text { Tonnes.units(kilograms).text().without_trailing_zeros() }

expect metres(120) == "12.0" and metres(3) == "0.3"
expect tonnes(8_000) == "8" and tonnes(8_001) == "8.001" and tonnes(20_500) == "20.5"
