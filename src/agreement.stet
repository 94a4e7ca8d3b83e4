// An agreement between two parties, and the transfers that it calls for.
import ./collateral { Discounts, Holding, Holdings }
import ./margin { Order, Terms, TransferTerms }
import ./money { Amount, Exposure, Money, Rounding }
import ./names { Name, print_alike }
import ./ratings { Rating, Schedule }

pub type Side = a | b

pub table Side.other(self) -> Side {
  :a => :b
  :b => :a
}

pub data Party {
  name: Name,
  rating: Rating? = none,
  holds: Holdings = [],  // The other party handed these over.
  awaiting: Amount = 0,  // This has been called from the other party, and hasn't arrived.
  independent_amount: Amount = 0,
  threshold: Schedule = Schedule {},
  may_give: Discounts = Map(),
  minimum: Amount = 0,
} where collateral.is_within_limit(holds, awaiting)

pub data Agreement {
  name: Name,
  currency: Name,
  exposure: Exposure,  // This is what b owes a today.
  a: Party,
  b: Party,
  order: Order = :independent_amount_first,
  delivery_rounding: Rounding = money.no_rounding,
  return_rounding: Rounding = money.no_rounding,
} where not print_alike(a.name, b.name)

pub table TransferKind | verb: Str {
  deliver              | "delivers"
  give_back            | "returns"
}

pub data Transfer { kind: TransferKind, from: Side, amount: Money }

pub fn Agreement.party(self, side: Side) -> read Party {
  match side {
    :a => @a
    :b => @b
  }
}

// Returns what the other party owes this one.
pub fn Agreement.exposure_of(self, side: Side) -> Exposure {
  match side {
    :a => @exposure
    :b => -@exposure
  }
}

// Returns the terms of the leg on which this party is secured.
pub fn Agreement.terms(self, holder_side: Side) -> Terms {
  holder = @party(holder_side)
  giver = @party(holder_side.other())

  // With the threshold first, the party with the larger independent amount gives the difference on
  // its own leg, whatever the exposure. If that also came off the other leg it would count twice,
  // so there the net amount stops at zero.
  net = giver.independent_amount - holder.independent_amount
  Terms {
    order: @order,
    threshold: giver.threshold.threshold_for(giver.rating),
    independent_amount: if @order is :threshold_first { max(net, 0) } else { net },
    held: collateral.total_value(holder.holds, giver.may_give),
    awaited: holder.awaiting,
    deliveries: TransferTerms { minimum: giver.minimum, rounding: @delivery_rounding },
    returns: TransferTerms { minimum: holder.minimum, rounding: @return_rounding },
  }
}

// A leg as the agreement's own words give it. Claims use this, and not `terms` or the helpers
// above, so that a term that's taken from the wrong party or step can't change both.
spec data Declared { holder: Party, giver: Party, exposure: Money }

spec fn Agreement.declared(self, holder: Side) -> Declared {
  if holder is :a {
    Declared { holder: @a, giver: @b, exposure: @exposure }
  } else {
    Declared { holder: @b, giver: @a, exposure: -@exposure }
  }
}

spec fn Declared.held(self) -> Money { collateral.total_value(@holder.holds, @giver.may_give) }

spec fn Declared.after_threshold(self, amount: Money) -> Money {
  threshold = @giver.threshold.threshold_for(@giver.rating)
  if threshold is :limited(limit) and amount > limit { amount - limit } else { 0 }
}

spec fn Declared.required(self, order: Order) -> Money {
  independent = @giver.independent_amount - @holder.independent_amount
  match order {
    :independent_amount_first => @after_threshold(@exposure + independent)
    :threshold_first => @after_threshold(@exposure) + max(independent, 0)
  }
}

spec fn Declared.unrounded(self, order: Order) -> Money {
  @required(order) - @held() - @holder.awaiting
}

// Returns the transfer that's due on the leg on which this party is secured.
pub fn Agreement.transfer(self, holder: Side) -> Transfer? {
  spec leg = @declared(holder)
  spec unrounded = leg.unrounded(@order)

  claim never panics

  // Nobody is asked for a transfer when the unrounded amount is below their own minimum.
  claim if result is some(due) {
    max(unrounded, -unrounded) >= if due.from is :a { @a.minimum } else { @b.minimum }
  }

  // No delivery is called while what's held and what's awaited cover the collateral required.
  claim if result is some(due) and due.kind is :deliver {
    leg.held() + leg.holder.awaiting < leg.required(@order)
  }

  // Only the holder returns anything, and never more than its eligible holdings count for.
  claim if result is some(due) and due.kind is :give_back {
    due.from == holder and due.amount <= leg.held()
  }

  // With the steps in their declared order, what reaches the giver's minimum is delivered, rounded
  // as deliveries are. What reaches the holder's is returned, rounded as returns are.
  spec moved = if unrounded >= leg.giver.minimum {
    @delivery_rounding.apply(unrounded)
  } else if -unrounded >= leg.holder.minimum {
    -min(@return_rounding.apply(-unrounded), leg.held())
  } else {
    0
  }

  // Exactly that is asked, and of the right party.
  claim match result {
    some(Transfer { kind: :deliver, from, amount }) =>
      from != holder and amount == moved and amount > 0
    some(Transfer { kind: :give_back, amount, .. }) => amount == -moved and amount > 0
    none => moved == 0
  }

  movement = @terms(holder).movement(@exposure_of(holder))
  if movement > 0 {
    return Transfer { kind: :deliver, from: holder.other(), amount: movement }
  }

  if movement < 0 {
    return Transfer { kind: :give_back, from: holder, amount: -movement }
  }

  none
}

// Returns this party's holdings that have a market value but are ineligible, in the book's order.
pub fn Agreement.ignored_holdings(self, holder: Side) -> List<Holding> {
  spec leg = @declared(holder)

  // Nothing that's eligible or worthless is listed.
  claim every holding in result {
    leg.holder.holds.has(holding)
      and holding.market_value > 0
      and not leg.giver.may_give.has(holding.asset)
  }

  // Every cent of market value is either eligible or listed.
  claim market_cents(result) + market_cents(eligible(leg.holder.holds, leg.giver))
    == market_cents(leg.holder.holds)

  discounts = @party(holder.other()).may_give
  @party(holder).holds
    .filter(holding => holding.market_value > 0 and not discounts.has(holding.asset))
}

spec fn market_cents(holdings: [Holding]) -> Int {
  holdings.sum(holding => holding.market_value.units)
}

// Swapping the two parties and their terms reverses the direction without changing the amount.
pub proof fn swapping_reverses_direction(original: Agreement, swapped: Agreement, holder: Side) {
  require identical(swapped, Agreement {
    ..original,
    a: original.b,
    b: original.a,
    exposure: -original.exposure,
  })

  claim match original.transfer(holder) {
    some(due) => swapped.transfer(holder.other()) == Transfer { ..due, from: due.from.other() }
    none => swapped.transfer(holder.other()) is none
  }
}

// An independent amount counts once, when both parties' collateral is taken together.
pub proof fn independent_amounts_count_once(agreement: Agreement) {
  spec a = agreement.a
  spec b = agreement.b
  spec for_a = agreement.terms(:a).required(agreement.exposure_of(:a))
  spec for_b = agreement.terms(:b).required(agreement.exposure_of(:b))
  spec net = b.independent_amount - a.independent_amount

  // With thresholds of zero, that's so in either order.
  claim if a.threshold.threshold_for(a.rating) == :limited(0)
      and b.threshold.threshold_for(b.rating) == :limited(0) {
    for_a - for_b == agreement.exposure + net
  }

  // Thresholds that come first, whatever they are, only change how much of the exposure counts.
  claim if agreement.order is :threshold_first {
    for_a - for_b
      == agreement.declared(:a).after_threshold(agreement.exposure)
        - agreement.declared(:b).after_threshold(-agreement.exposure)
        + net
  }
}

// Ineligible assets change no transfer, whichever party holds them and wherever they're listed.
pub proof fn ineligible_assets_count_for_nothing(
  before: Agreement,
  after: Agreement,
  holder: Side,
) {
  require identical(after, Agreement {
    ..before,
    a: Party { ..before.a, holds: after.a.holds },
    b: Party { ..before.b, holds: after.b.holds },
  })

  require eligible(after.a.holds, before.b) == eligible(before.a.holds, before.b)
  require eligible(after.b.holds, before.a) == eligible(before.b.holds, before.a)

  claim after.transfer(holder) == before.transfer(holder)
}

spec fn eligible(holdings: [Holding], giver: Party) -> [Holding] {
  holdings.filter(holding => giver.may_give.has(holding.asset))
}
