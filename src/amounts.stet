// Counts of fish, and the shares of them that fishing and the river take.

// The limit only keeps an Amount inside 64 bits.
pub type Fish = Int where 0 <= it <= 1_000_000_000_000

// Fish are followed in millionths, and only a season's totals are rounded. Otherwise a 3% catch
// from a weak run's seven fish a day would be either nothing or 14%.
pub type Amount = Int where 0 <= it <= 1_000_000_000_000_000_000
pub const one_fish = 1_000_000

pub type Share = Decimal(6) where 0 <= it <= 1

pub fn amount_of(fish: Fish) -> Amount { fish * one_fish }

// Rounds down.
pub fn whole_fish(amount: Int) -> Int { amount / one_fish }

pub spec fn left_by(amount: Int, share: Share) -> Int {
  amount * (1_000_000 - share.units) / 1_000_000
}

// Returns what's left once the share is taken. It rounds down, so spawners are never overstated.
pub fn remainder(amount: Amount, share: Share) -> Amount {
  claim result == left_by(amount, share) and result <= amount

  // Splitting the amount keeps the products in 64 bits, where dividing is much quicker.
  left = 1_000_000 - share.units
  amount / 1_000_000 * left + amount % 1_000_000 * left / 1_000_000
}

expect remainder(7_000_000, 0.03) == 6_790_000
expect remainder(10, 0.000001) == 9
expect remainder(amount_of(1_000_000_000_000), 0.5) == amount_of(500_000_000_000)
