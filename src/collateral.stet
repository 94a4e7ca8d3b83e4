// Values the assets that a party holds.
import json { Json }
import ./money { Amount, Multiple, cent, max_amount }

pub type FourPlaces = Decimal(4)
pub type Percent = FourPlaces where 0 <= it <= 100

const whole: Percent = 100

// The discount on each kind of asset that's eligible. Any other kind is ineligible.
pub type Discounts = Map<Text, Percent>

// A lot is the market value of the smallest unit that can move.
pub data Holding is Json { asset: Text, market_value: Amount, lot: Multiple = cent }

pub type Holdings = List<Holding>
  where it.sum(holding => i128(holding.market_value.units)) <= max_amount.units,
    "must add up to at most 1000000000000000.00"

// Returns the market value less the discount, rounded down to a cent.
pub fn Holding.value(self, discounts: Discounts) -> Amount {
  claim result <= @market_value
  claim match discounts.get(@asset) {
    some(discount) => result.units == @market_value.units * (1_000_000 - discount.units) / 1_000_000
    none => result == 0
  }

  discount = discounts.get(@asset) else return 0
  @market_value.mul_div((whole - discount).units, whole.units, :floor) else never
}

pub fn total_value(holdings: Holdings, discounts: Discounts) -> Amount {
  // Each eligible holding counts once, and the others count for nothing.
  claim result.units == holdings
    .filter(holding => discounts.has(holding.asset))
    .sum(holding => holding.value(discounts).units)

  // A discount never makes the holdings worth more than they'd sell for.
  claim result.units <= holdings.sum(holding => holding.market_value.units)

  holdings.sum(holding => holding.value(discounts))
}
