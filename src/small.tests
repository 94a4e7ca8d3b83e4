// Terms of a few cents, so that generated ones overlap and every exposure can be tried.
import random
import ./margin { Order, Terms, TransferTerms }
import ./money { Direction, Exposure, Money, Rounding }

pub type Cents = Int where 0 <= it <= 40
pub type MultipleCents = Int where 1 <= it <= 15

pub data SmallTransfer { minimum: Cents, direction: Direction, multiple: MultipleCents }

pub data SmallTerms {
  order: Order,
  threshold: Cents?,
  giver_amount: Cents,
  holder_amount: Cents,
  held: Cents,
  awaited: Cents,
  deliveries: SmallTransfer,
  returns: SmallTransfer,
}

fn SmallTransfer.terms(self) -> TransferTerms {
  TransferTerms {
    minimum: Money.units(@minimum),
    rounding: Rounding { direction: @direction, multiple: Money.units(@multiple) },
  }
}

pub fn SmallTerms.terms(self) -> Terms {
  net = @giver_amount - @holder_amount
  Terms {
    order: @order,
    threshold: if @threshold is some(limit) { :limited(Money.units(limit)) } else { :unlimited },
    independent_amount: Money.units(if @order is :threshold_first { max(net, 0) } else { net }),
    held: Money.units(@held),
    awaited: Money.units(@awaited),
    deliveries: @deliveries.terms(),
    returns: @returns.terms(),
  }
}

// Returns every cent from well below the lowest boundary to well above the highest.
pub fn exposures() -> List<Exposure> {
  var all = List<Exposure>()
  for cents in -60..=260 { all.push(Money.units(cents)) }
  all
}

fn random_transfer(edit rng: random.Rng) -> SmallTransfer {
  SmallTransfer {
    minimum: rng.below(41),
    direction: Direction.all[rng.below(3)],
    multiple: 1 + rng.below(15),
  }
}

// Generated values lean toward the ends of their ranges, and these are spread evenly.
pub fn random_terms(edit rng: random.Rng) -> Terms {
  SmallTerms {
    order: Order.all[rng.below(2)],
    threshold: rng.below(41),
    giver_amount: rng.below(41),
    holder_amount: rng.below(41),
    held: rng.below(41),
    awaited: if rng.below(2) == 0 { 0 } else { rng.below(41) },
    deliveries: random_transfer(edit rng),
    returns: random_transfer(edit rng),
  }.terms()
}
