// Values the assets that a party holds.
import json { Json }
import ./money { Amount, Money, Multiple, cent, max_amount }
import ./names { Name }

pub type FourPlaces = Decimal(4)
pub type Percent = FourPlaces where 0 <= it <= 100

const whole: Percent = 100

// The discount on each kind of asset that's eligible. Any other kind is ineligible.
pub type Discounts = Map<Name, Percent>

// A lot is the market value of the smallest unit that can move.
pub data Holding is Json { asset: Name, market_value: Amount, lot: Multiple = cent }

// Returns true if the holdings' market value and what's awaited are together within the limit.
// It's inline so that the proof that `total_value` can't overflow sees the sum.
pub inline fn is_within_limit(holdings: [Holding], awaiting: Amount) -> Bool {
  holdings.sum(holding => i128(holding.market_value.units)) + awaiting.units <= max_amount.units
}

pub type Holdings = List<Holding>
  where is_within_limit(it, 0), "must add up to at most 1000000000000000.00"

// What a market value counts for, in cents. Claims use this, and not the code below.
pub spec fn counted(market_cents: Int, discount: Percent) -> Int {
  market_cents * (1_000_000 - discount.units) / 1_000_000
}

// Returns the market value less the discount, rounded down to a cent.
pub fn discounted(market_value: Amount, discount: Percent) -> Amount {
  claim result.units == counted(market_value.units, discount)

  market_value.mul_div((whole - discount).units, whole.units, :floor) else never
}

// Returns the least market value that counts for this much, or none if that's over the limit.
pub fn least_to_cover(value: Money, discount: Percent) -> Amount? {
  require value > 0

  claim match result {
    some(least) =>
      counted(least.units - 1, discount) < value.units <= counted(least.units, discount)
    none => counted(max_amount.units, discount) < value.units
  }

  Amount.of(try value.mul_div(whole.units, (whole - discount).units, :ceiling))
}

// An ineligible holding counts for nothing.
pub fn Holding.value(self, discounts: Discounts) -> Amount {
  claim result <= @market_value
  claim match discounts.get(@asset) {
    some(discount) => result.units == @market_value.units * (1_000_000 - discount.units) / 1_000_000
    none => result == 0
  }

  discounted(@market_value, discounts.get(@asset) else return 0)
}

pub fn total_value(holdings: Holdings, discounts: Discounts) -> Amount {
  // Each eligible holding counts once, and the others count for nothing.
  claim result.units == holdings
    .filter(holding => discounts.has(holding.asset))
    .sum(holding => holding.value(discounts).units)

  // A discount never makes the holdings worth more than they'd sell for.
  claim result.units <= holdings.sum(holding => holding.market_value.units)

  holdings.sum(holding => holding.value(discounts))
}
