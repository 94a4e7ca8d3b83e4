// Works out the assets that settle each transfer.
import ./agreement { Agreement, Side, Transfer }
import ./collateral { Discounts, counted }
import ./money { Amount, Money }
import ./names { Name }
import ./pieces { Pick }
import ./stock { Stock }

// Any one choice covers the whole of a delivery.
pub data Choice { asset: Name, market_value: Amount }

pub type Assets = picked(Pick) | choices(List<Choice>)

pub data Settlement { transfer: Transfer, assets: Assets }

pub fn Settlement.is_short(self) -> Bool {
  @transfer.kind is :deliver and @assets is :picked(pick) and pick.remainder > 0
}

// The market value, in cents, that this takes from one entry of the stock.
spec fn Settlement.drawn(self, source: Int) -> Int {
  if @transfer.kind is :deliver and @assets is :picked(pick) { pick.promised(source) } else { 0 }
}

// Returns true if this is the least of an eligible asset that covers the amount.
spec fn Choice.just_covers(self, discounts: Discounts, amount: Money) -> Bool {
  discounts.get(@asset) is some(discount)
    and counted(@market_value.units - 1, discount) < amount.units
    and counted(@market_value.units, discount) >= amount.units
}

fn choices(discounts: Discounts, amount: Money) -> List<Choice> {
  require amount > 0

  claim every choice in result { choice.just_covers(discounts, amount) }
  claim every asset, discount in discounts {
    counted(money.max_amount.units, discount) < amount.units
      or result.any(choice => choice.asset == asset)
  }

  discounts.filter_map((asset, discount) => {
    Choice { asset, market_value: try collateral.least_to_cover(amount, discount) }
  })
}

fn delivery(agreement: Agreement, transfer: Transfer, edit stock: Stock) -> Assets {
  giver = agreement.party(transfer.from)
  if stock.lists(giver.name) {
    return :picked(stock.draw(giver.name, agreement.currency, giver.may_give, transfer.amount))
  }

  offered = choices(giver.may_give, transfer.amount)
  if offered.is_empty() { :picked(Pick { remainder: transfer.amount }) } else { :choices(offered) }
}

// Settles the transfer that's due on the leg on which this party is secured.
fn settle_leg(agreement: Agreement, holder: Side, edit stock: Stock) -> Settlement? {
  spec holds = if holder is :a { agreement.a.holds } else { agreement.b.holds }
  spec giver = if holder is :a { agreement.b } else { agreement.a }

  claim result?.transfer == agreement.transfer(holder)

  // Just what's delivered leaves the stock, and nothing joins it.
  claim stock.entries.size == old stock.entries.size
  claim every source in 0..stock.entries.size {
    stock.entries[source].is_less_by(
      (old stock.entries)[source],
      if result is some(settled) { settled.drawn(source) } else { 0 },
    )
  }

  // The receiver gets at least the call, at the giver's discounts, or else is told that it's short.
  claim if result is some(settled) and settled.transfer.kind is :deliver {
    match settled.assets {
      :picked(pick) =>
        settled.is_short() == (pick.worth(giver.may_give) < settled.transfer.amount.units)
      :choices(offered) => not offered.is_empty()
        and every choice in offered { choice.just_covers(giver.may_give, settled.transfer.amount) }
    }
  }

  // Nobody promises what's another party's, in another currency, or ineligible.
  claim if result is some(settled)
      and settled.transfer.kind is :deliver
      and settled.assets is :picked(pick) {
    every piece in pick.pieces {
      stock.entries.get(piece.source) is some(entry)
        and entry.party == giver.name
        and entry.currency == agreement.currency
        and giver.may_give.has(entry.left.asset)
    }
  }

  // A giver is never called short while it has something usable.
  claim if result is some(settled) and settled.is_short() {
    every entry in stock.entries {
      not entry.is_usable(giver.name, agreement.currency, giver.may_give)
    }
  }

  // A return takes no more of a holding than there is, and leaves all the value but the call.
  claim if result is some(settled) and settled.transfer.kind is :give_back {
    settled.assets is :picked(pick)
      and (every source in 0..holds.size {
        pick.promised(source) <= holds[source].market_value.units
      })
      and pick.value_left(holds, giver.may_give)
        >= collateral.total_value(holds, giver.may_give).units - settled.transfer.amount.units
  }

  transfer = try agreement.transfer(holder)
  discounts = agreement.party(holder.other()).may_give
  assets: Assets = match transfer.kind {
    :deliver => delivery(agreement, transfer, edit stock)
    :give_back =>
      :picked(pieces.give_back(agreement.party(holder).holds, discounts, transfer.amount))
  }

  Settlement { transfer, assets }
}

spec fn total_drawn(settlements: [Settlement], source: Int) -> Int {
  settlements.sum(settled => settled.drawn(source))
}

// Returns true if each transfer that's due is settled once, and no other is.
spec fn are_for(settlements: [Settlement], agreement: Agreement) -> Bool {
  settlements.map(settled => settled.transfer)
    == [agreement.transfer(:a), agreement.transfer(:b)].filter_map(due => due)
}

fn settle_agreement(agreement: Agreement, edit stock: Stock) -> List<Settlement> {
  claim are_for(result, agreement)
  claim stock.entries.size == old stock.entries.size
  claim every source in 0..stock.entries.size {
    stock.entries[source].is_less_by((old stock.entries)[source], total_drawn(result, source))
  }

  var settlements = List<Settlement>()
  if settle_leg(agreement, :a, edit stock) is some(settled) { settlements.push(settled) }
  if settle_leg(agreement, :b, edit stock) is some(settled) { settlements.push(settled) }
  settlements
}

// Returns each agreement's settlements. One stock serves them all, in their order.
pub fn settle(agreements: [Agreement], edit stock: Stock) -> List<List<Settlement>> {
  claim result.size == agreements.size
  claim every at in 0..agreements.size { are_for(result[at], agreements[at]) }

  // No more of an entry is promised than there is, across the whole book.
  claim every source, entry in old stock.entries {
    result.sum(part => total_drawn(part, source)) <= entry.left.market_value.units
  }

  var parts = List<List<Settlement>>()
  for agreement in agreements {
    invariant every source in 0..stock.entries.size {
      stock.entries[source].is_less_by(
        (old stock.entries)[source],
        parts.sum(part => total_drawn(part, source)),
      )
    }

    parts.push(settle_agreement(agreement, edit stock))
  }

  parts
}
