// Exact amounts of money, and the ways in which an agreement can round them.
import json { Json }

pub type Money = Decimal(2)

// The largest figure that can be given. It keeps every sum in a calculation far from overflow.
//
// A `where` can't put a constant in its message, so those of Holdings and of a book's party spell
// it out. A test in book.tests holds them to this.
const limit = 1_000_000_000_000_000

pub const max_amount: Money = limit
pub const cent: Money = 0.01

pub type Amount = Money where 0 <= it <= max_amount

// What one party is owed by the other. It's negative if that party is the one who owes. With
// `-max_amount` for its bound, a refusal wouldn't give the range.
pub type Exposure = Money where -limit <= it <= limit

// This is the whole rule, for where it isn't known which part of it an exposure breaks.
pub const exposure_misfit: LogLine = "must be {-limit} to {limit}, with at most 2 decimal places"

// A figure that's worked out from a few of those.
pub type Balance = Money where -max_amount * 4 <= it <= max_amount * 4

pub type Direction = up | down | nearest
pub type Multiple = Money where cent <= it <= max_amount

pub data Rounding is Json { direction: Direction, multiple: Multiple }

pub const no_rounding = Rounding { direction: :nearest, multiple: cent }

// To the nearest multiple, a half goes up.
pub fn Rounding.apply(self, amount: Money) -> Money {
  require 0 <= amount <= max_amount * 3

  claim result.units % @multiple.units == 0
  claim match @direction {
    :up => amount <= result < amount + @multiple
    :down => amount - @multiple < result <= amount
    :nearest => -@multiple < (result - amount) * 2 <= @multiple
  }

  claim result >= 0

  excess = amount % @multiple
  goes_up = match @direction {
    :up => excess > 0
    :down => false
    :nearest => excess * 2 >= @multiple
  }

  if goes_up { amount - excess + @multiple } else { amount - excess }
}
