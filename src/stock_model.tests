// A model of `settle`, written from its rules in README.md and NOTES.md. It counts in whole cents,
// tries every piece in turn, and calls nothing of the program's.
import random
import ./draft { Draft }
import ./model { dollars }

// There are few names, so that agreements often compete for one entry.
const firms: List<Text> = ["Alder", "Birch", "alder"]
const assets: List<Text> = ["cash", "gilt", "bond"]
const currencies: List<Text> = ["GBP", "GBP", "GBP", "USD"]
const percents: List<Int> = [0, 0, 3, 33, 50, 90, 100]

data Item { asset: Text, cents: Int, lot: Int }
data Free { party: Text, currency: Text, item: Item }
data Firm { name: Text, holds: List<Item>, awaiting: Int, may_give: List<(Text, Int)> }

// The minimum and the multiple, to which transfers are rounded up, are the same for both parties.
pub data Deal { currency: Text, exposure: Int, a: Firm, b: Firm, minimum: Int, multiple: Int }

pub data World { deals: List<Deal>, stock: List<Free> }

fn one_of<T: Copy>(edit rng: random.Rng, options: [T]) -> T { options[rng.below(options.size)] }

fn random_item(edit rng: random.Rng) -> Item {
  Item {
    asset: one_of(edit rng, assets),
    cents: rng.below(if rng.below(4) == 0 { 3 } else { 60 }),
    lot: if rng.below(2) == 0 { 1 } else { 1 + rng.below(25) },
  }
}

fn random_firm(edit rng: random.Rng, name: Str) -> Firm {
  var eligible = copy assets
  rng.shuffle(edit eligible)
  eligible.truncate(rng.below(6))
  Firm {
    name,
    holds: List.filled_by(rng.below(5), _ => random_item(edit rng)),
    awaiting: if rng.below(2) == 0 { 0 } else { rng.below(40) },
    may_give: eligible.map(asset => (asset, one_of(edit rng, percents))),
  }
}

fn random_deal(edit rng: random.Rng) -> Deal {
  first = rng.below(3)
  Deal {
    currency: one_of(edit rng, currencies),
    exposure: rng.below(161) - 80,
    a: random_firm(edit rng, firms[first]),
    b: random_firm(edit rng, firms[(first + 1 + rng.below(2)) % 3]),
    minimum: rng.below(10),
    multiple: 1 + rng.below(5),
  }
}

pub fn random_world(edit rng: random.Rng) -> World {
  deals = List.filled_by(1 + rng.below(6), _ => random_deal(edit rng))
  parties = deals.flat_map(deal => [deal.a.name, deal.b.name])
  stock = List.filled_by(rng.below(25), _ => Free {
    party: one_of(edit rng, parties),
    currency: one_of(edit rng, currencies),
    item: random_item(edit rng),
  })

  World { deals, stock }
}

// A lot of one cent is the default, so it's left out.
fn Item.written_lot(self) -> Text? {
  if @lot == 1 { none } else { dollars(@lot) }
}

fn Firm.party(self) -> Text {
  holds = @holds.map(item => draft.holding(item.asset, dollars(item.cents), item.written_lot()))
  draft.party(@name, holds: holds, awaiting: dollars(@awaiting))
}

fn Firm.discounts(self) -> Text {
  draft.object(@may_give.map(((asset, percent)) => (asset, "{percent}")))
}

// Each agreement is named by its position.
pub fn World.book_text(self) -> Text {
  draft.book_of(List.filled_by(@deals.size, at => {
    deal = @deals[at]
    rule = draft.rounded("up", dollars(deal.multiple))
    Draft {
      name: "{at}",
      currency: deal.currency,
      exposure: dollars(deal.exposure),
      a: deal.a.party(),
      b: deal.b.party(),
      steps: [
        draft.step("collateral", deal.a.discounts(), deal.b.discounts()),
        draft.step("minimum", dollars(deal.minimum), dollars(deal.minimum)),
        draft.rounding_step(rule, rule),
      ],
    }
  }))
}

pub fn World.stock_text(self) -> Text {
  draft.list(@stock.map(free => {
    item = free.item
    draft.stock_entry(
      free.party,
      item.asset,
      free.currency,
      dollars(item.cents),
      item.written_lot(),
    )
  }))
}

// Returns what this much of an asset counts for when the firm gives it.
fn Firm.counts(self, asset: Str, cents: Int) -> Int {
  (_, percent) = @may_give.first_where(term => term.0 == asset) else return 0
  cents * (100 - percent) / 100
}

// Returns every piece, smallest first.
fn Item.pieces(self) -> List<Int> {
  List.filled_by(@cents, n => n + 1).filter(cents => cents % @lot == 0 or cents == @cents)
}

fn piece_line(asset: Str, cents: Int, value: Int) -> Text {
  "  {asset} worth {dollars(cents)}, counting for {dollars(value)}\n"
}

fn choice_lines(giver: Firm, amount: Int) -> Text {
  var out = ""
  for (asset, percent) in giver.may_give {
    if percent == 100 { continue }
    var cents = 0
    while giver.counts(asset, cents) < amount { cents += 1 }
    out.add("  choice: {asset} worth {dollars(cents)}\n")
  }

  if out.is_empty() { "  short by {dollars(amount)}\n" } else { out }
}

fn delivery_lines(edit stock: List<Free>, giver: Firm, currency: Str, amount: Int) -> Text {
  if not stock.any(free => free.party == giver.name) { return choice_lines(giver, amount) }

  var out = "", owed = amount
  for edit free in stock {
    if owed <= 0 or free.party != giver.name or free.currency != currency { continue }
    edit item = free.item
    if giver.counts(item.asset, item.cents) == 0 { continue }

    covering = item.pieces().filter(cents => giver.counts(item.asset, cents) >= owed)
    taken = covering.min() else item.cents
    out.add(piece_line(item.asset, taken, giver.counts(item.asset, taken)))
    owed -= giver.counts(item.asset, taken)
    item.cents -= taken
  }

  if owed > 0 { out.add("  short by {dollars(owed)}\n") }
  if owed < 0 { out.add("  over by {dollars(-owed)}\n") }
  out
}

fn return_lines(holder: Firm, giver: Firm, amount: Int) -> Text {
  var out = "", due = amount
  for item in holder.holds {
    before = giver.counts(item.asset, item.cents)
    if due == 0 or before == 0 { continue }

    falls =
      item.pieces().map(cents => (cents, before - giver.counts(item.asset, item.cents - cents)))
    (taken, fall) = falls.last_where(piece => piece.1 <= due) else continue
    out.add(piece_line(item.asset, taken, fall))
    due -= fall
  }

  if due > 0 { out.add("  kept back {dollars(due)}\n") }
  out
}

// Returns what's printed for each agreement.
pub fn World.settled(self) -> List<Text> {
  var stock = copy @stock, parts = List<Text>()
  for at, deal in @deals {
    var out = ""
    for (holder, giver, exposure) in [
      (deal.a, deal.b, deal.exposure),
      (deal.b, deal.a, -deal.exposure),
    ] {
      held = holder.holds.sum(item => giver.counts(item.asset, item.cents))
      owed = max(exposure, 0) - held - holder.awaiting
      if owed == 0 or owed.abs() < deal.minimum { continue }

      rounded = owed.abs().round_up(deal.multiple)
      if owed > 0 {
        out.add("{at}: {giver.name} delivers {deal.currency} {dollars(rounded)} to {holder.name}\n")
        out.add(delivery_lines(edit stock, giver, deal.currency, rounded))
      } else if held > 0 {
        amount = min(rounded, held)
        out.add("{at}: {holder.name} returns {deal.currency} {dollars(amount)} to {giver.name}\n")
        out.add(return_lines(holder, giver, amount))
      }
    }

    parts.push(if out.is_empty() { "{at}: no transfer\n" } else { out })
  }

  parts
}
