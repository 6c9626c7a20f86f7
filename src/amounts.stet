// Counts of fish, and the shares of them that fishing and the river take.

// The limit only keeps an Amount inside 64 bits.
pub type Fish = Int where 0 <= it <= 1_000_000_000_000

pub type Share = Decimal(6) where 0 <= it <= 1
