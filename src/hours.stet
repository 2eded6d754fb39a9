// Amounts of leave, which are exact to a hundredth of an hour.

pub type Hours = Decimal(2)

// What she holds or earns. The limit is over a century, and only keeps sums from overflowing.
pub type Amount = Hours where 0 <= it <= 1_000_000
