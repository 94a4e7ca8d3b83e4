// Terms of a few cents, so that generated ones overlap and every exposure can be tried.
import ./margin { Order, Terms, TransferTerms }
import ./money { Direction, Exposure, Money, Rounding }

pub type Cents = Int where 0 <= it <= 40
pub type MultipleCents = Int where 1 <= it <= 15

pub data SmallTransfer { minimum: Cents, direction: Direction, multiple: MultipleCents }

pub data SmallTerms {
  order: Order,
  threshold: Cents?,
  giver_amount: Cents,
  holder_amount: Cents,
  held: Cents,
  deliveries: SmallTransfer,
  returns: SmallTransfer,
}

fn SmallTransfer.terms(self) -> TransferTerms {
  TransferTerms {
    minimum: Money.units(@minimum),
    rounding: Rounding { direction: @direction, multiple: Money.units(@multiple) },
  }
}

pub fn SmallTerms.terms(self) -> Terms {
  Terms {
    order: @order,
    threshold: if @threshold is some(limit) { :limited(Money.units(limit)) } else { :unlimited },
    independent_amount: Money.units(@giver_amount - @holder_amount),
    held: Money.units(@held),
    deliveries: @deliveries.terms(),
    returns: @returns.terms(),
  }
}

// Returns every cent from well below the lowest boundary to well above the highest.
pub fn exposures() -> List<Exposure> {
  var all = List<Exposure>()
  for cents in -60..=220 { all.push(Money.units(cents)) }
  all
}
