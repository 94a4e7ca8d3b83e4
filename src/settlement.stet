// Works out the assets that settle each transfer.
import ./agreement { Agreement, Side, Transfer }
import ./collateral { Discounts }
import ./money { Amount, Money }
import ./pieces { Pick }
import ./stock { Stock }

// Any one choice covers the whole of a delivery.
pub data Choice { asset: Text, market_value: Amount }

pub type Assets = picked(Pick) | choices(List<Choice>)

pub data Settlement { transfer: Transfer, assets: Assets }

pub fn Settlement.is_short(self) -> Bool {
  @transfer.kind is :deliver and @assets is :picked(pick) and pick.remainder > 0
}

fn choices(discounts: Discounts, amount: Money) -> List<Choice> {
  require amount > 0

  discounts.filter_map((asset, discount) => {
    Choice { asset, market_value: try collateral.least_to_cover(amount, discount) }
  })
}

fn delivery(agreement: Agreement, transfer: Transfer, edit stock: Stock) -> Assets {
  giver = agreement.party(transfer.from)
  if stock.lists(giver.name) {
    return :picked(stock.draw(giver.name, agreement.currency, giver.may_give, transfer.amount))
  }

  offered = choices(giver.may_give, transfer.amount)
  if offered.is_empty() { :picked(Pick { remainder: transfer.amount }) } else { :choices(offered) }
}

// Settles the transfer that's due on the leg on which this party is secured.
fn settle_leg(agreement: Agreement, holder: Side, edit stock: Stock) -> Settlement? {
  transfer = try agreement.transfer(holder)
  discounts = agreement.party(holder.other()).may_give
  assets: Assets = match transfer.kind {
    :deliver => delivery(agreement, transfer, edit stock)
    :give_back =>
      :picked(pieces.give_back(agreement.party(holder).holds, discounts, transfer.amount))
  }

  Settlement { transfer, assets }
}

// Returns each agreement's settlements. One stock serves them all, in their order.
pub fn settle(agreements: [Agreement], edit stock: Stock) -> List<List<Settlement>> {
  agreements.map(
    agreement => Side.all.filter_map(holder => settle_leg(agreement, holder, edit stock))
  )
}
