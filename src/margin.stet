// Works out the collateral that moves on one leg of an agreement. A leg has a holder, who is
// secured, and a giver, who secures it. Each agreement has two legs, one for each party as holder.
import ./money { Amount, Balance, Exposure, Money, Rounding, max_amount }

pub type Threshold = limited(Amount) | unlimited

pub Threshold is Shown {
  fn text(self) -> Text {
    match self {
      :limited(limit) => limit.text()
      :unlimited => "unlimited"
    }
  }
}

pub Threshold is FromText {
  is_number = true
  misfit = "must be \"unlimited\", or an amount from 0 to {max_amount}"

  fn read(text: Str) -> Threshold? {
    if text == "unlimited" { return :unlimited }
    :limited(try Amount.of(try Money.read(text)))
  }
}

// With the threshold first, the net independent amount is owed whatever the exposure, and is never
// negative.
pub type Order = independent_amount_first | threshold_first

// The minimum is that of the party who would make the transfer.
pub data TransferTerms { minimum: Amount = 0, rounding: Rounding = money.no_rounding }

pub data Terms {
  order: Order,
  threshold: Threshold,          // This is the giver's.
  independent_amount: Exposure,  // This is the giver's, less the holder's.
  held: Amount,                  // This is after discounts, and has nothing that's awaited.
  awaited: Amount = 0,           // The holder has called for this, and not yet received it.
  deliveries: TransferTerms,
  returns: TransferTerms,
} where held + awaited <= max_amount, order is :independent_amount_first or independent_amount >= 0

// Returns what counts toward the collateral required. Only the part that's held can be returned.
pub fn Terms.held_and_awaited(self) -> Amount { @held + @awaited }

pub fn Threshold.exceeds(self, other: Threshold) -> Bool {
  :limited(other_limit) = other else return false
  :limited(limit) = self else return true
  limit > other_limit
}

// Returns the part of an amount that's over the threshold.
pub fn Threshold.excess(self, amount: Balance) -> Money {
  match self {
    :limited(limit) => max(amount - limit, 0)
    :unlimited => 0
  }
}

// Returns the collateral that the holder should have at this exposure.
pub fn Terms.required(self, exposure: Exposure) -> Money {
  claim 0 <= result <= max_amount * 2

  // The threshold absorbs an independent amount that's declared ahead of it, and no other.
  claim result == match (@order, @threshold) {
    (:independent_amount_first, :limited(limit)) => max(exposure + @independent_amount - limit, 0)
    (:independent_amount_first, :unlimited) => 0
    (:threshold_first, :limited(limit)) => max(exposure - limit, 0) + @independent_amount
    (:threshold_first, :unlimited) => @independent_amount
  }

  match @order {
    :independent_amount_first => @threshold.excess(exposure + @independent_amount)
    :threshold_first => @threshold.excess(exposure) + @independent_amount
  }
}

// Returns the amount that's tested against a minimum, and then rounded. It's negative if the holder
// has too much.
pub fn Terms.unrounded(self, exposure: Exposure) -> Money {
  @required(exposure) - @held_and_awaited()
}

// Returns what the giver delivers, or what the holder returns if it's negative.
pub fn Terms.movement(self, exposure: Exposure) -> Balance {
  spec owed = @unrounded(exposure)

  // Nothing moves while the unrounded amount is below the minimum.
  claim if result > 0 { owed > 0 and owed >= @deliveries.minimum }
  claim if result < 0 { owed < 0 and -owed >= @returns.minimum }

  // Nothing is called for again while it's on its way.
  claim if @held + @awaited >= @required(exposure) { result <= 0 }

  // A return never exceeds what is held, however much is awaited.
  claim -result <= @held

  // What reaches the minimum is called for, rounded as that kind of transfer is.
  claim if owed >= @deliveries.minimum { result == @deliveries.rounding.apply(owed) }
  claim if -owed >= @returns.minimum { -result == min(@returns.rounding.apply(-owed), @held) }

  // With the usual rounding, deliveries up and returns down, a transfer never leaves the holder
  // with less than it should have, once what it awaits has arrived.
  claim if result > 0 and @deliveries.rounding.direction is :up {
    @held + @awaited + result >= @required(exposure)
  }

  claim if result < 0 and @returns.rounding.direction is :down {
    @held + @awaited + result >= @required(exposure)
  }

  unrounded = @unrounded(exposure)
  if unrounded >= @deliveries.minimum { return @deliveries.rounding.apply(unrounded) }
  if -unrounded >= @returns.minimum { return -min(@returns.rounding.apply(-unrounded), @held) }
  0
}

// A larger exposure never leaves the holder with less collateral.
pub proof fn more_exposure_never_calls_less(terms: Terms, low: Exposure, high: Exposure) {
  require low <= high

  claim terms.movement(low) <= terms.movement(high)
}
