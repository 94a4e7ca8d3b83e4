// Exact amounts of money, and the ways in which an agreement can round them.

pub type Money = Decimal(2)

// The largest figure that can be given. It keeps every sum in a calculation far from overflow.
pub const max_amount: Money = 1_000_000_000_000_000
pub const cent: Money = 0.01

pub type Amount = Money where 0 <= it <= max_amount

// What one party is owed by the other. It's negative if that party is the one who owes.
pub type Exposure = Money where -max_amount <= it <= max_amount

// A figure that's worked out from a few of those.
pub type Balance = Money where -max_amount * 4 <= it <= max_amount * 4

pub type Direction = up | down | nearest
pub type Multiple = Money where cent <= it <= max_amount

// The default leaves every amount as it is.
pub data Rounding { direction: Direction = :nearest, multiple: Multiple = cent }
