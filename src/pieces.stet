// Cuts the pieces that settle a transfer. A piece of a holding is a whole number of its lots, or
// all of it.
import ./collateral { Discounts, Holding, Percent, counted, discounted, least_to_cover }
import ./money { Amount, Money, Rounding }
import ./names { Name }

pub data Piece {
  source: Size,  // This is the position of its holding, or of its entry in the stock.
  asset: Name,
  market_value: Amount,
  value: Amount,  // This is what it counts for.
}

// The remainder is the transfer less what the pieces count for. It's negative if they're over.
pub data Pick { pieces: List<Piece> = [], remainder: Money }

// The market value, in cents, that the pieces take from one holding or entry.
pub spec fn Pick.promised(self, source: Int) -> Int {
  @pieces.sum(piece => if piece.source == source { piece.market_value.units } else { 0 })
}

// What an asset counts for, in cents. It counts for nothing if it's ineligible.
spec fn value_of(asset: Name, market_cents: Int, discounts: Discounts) -> Int {
  if discounts.get(asset) is some(discount) { counted(market_cents, discount) } else { 0 }
}

// What the pieces would count for as new holdings, in cents.
pub spec fn Pick.worth(self, discounts: Discounts) -> Int {
  @pieces.sum(piece => value_of(piece.asset, piece.market_value.units, discounts))
}

// What one holding would count for with the pieces taken out, in cents.
spec fn Pick.value_left_at(self, holdings: [Holding], discounts: Discounts, source: Int) -> Int {
  holding = holdings.get(source) else return 0
  value_of(holding.asset, holding.market_value.units - @promised(source), discounts)
}

pub spec fn Pick.value_left(self, holdings: [Holding], discounts: Discounts) -> Int {
  range_list(0, holdings.size).sum(source => @value_left_at(holdings, discounts, source))
}

pub spec fn is_piece_of(holding: Holding, cents: Int) -> Bool {
  0 < cents <= holding.market_value.units
    and (cents % holding.lot.units == 0 or cents == holding.market_value.units)
}

// Returns the market value of the smallest piece that covers what's owed, or else of all there is.
pub fn smallest_covering(holding: Holding, discount: Percent, owed: Money) -> Amount {
  require owed > 0

  claim result == holding.market_value
    or (is_piece_of(holding, result.units) and counted(result.units, discount) >= owed.units)
  claim every cents: Int {
    if is_piece_of(holding, cents) and cents < result.units {
      counted(cents, discount) < owed.units
    }
  }

  least = least_to_cover(owed, discount) else return holding.market_value
  min(Rounding { direction: :up, multiple: holding.lot }.apply(least), holding.market_value)
}

// How far a holding's discounted value falls when this much of it is returned.
spec fn fall(holding: Holding, discount: Percent, cents: Int) -> Int {
  counted(holding.market_value.units, discount)
    - counted(holding.market_value.units - cents, discount)
}

// Returns the market value of the largest piece that counts for no more than the limit, or else 0.
fn largest_within(holding: Holding, discount: Percent, limit: Money) -> Amount {
  require limit > 0

  claim result == 0 or is_piece_of(holding, result.units)
  claim fall(holding, discount, result.units) <= limit.units
  claim every cents: Int {
    if is_piece_of(holding, cents) and cents > result.units {
      fall(holding, discount, cents) > limit.units
    }
  }

  value_to_keep = discounted(holding.market_value, discount) - limit
  if value_to_keep <= 0 { return holding.market_value }

  kept = least_to_cover(value_to_keep, discount) else panic("the whole holding covers it")
  Rounding { direction: :down, multiple: holding.lot }.apply(holding.market_value - kept)
}

// A piece of an untouched holding lowers the value of that holding alone.
proof fn one_more_piece(
  holdings: [Holding],
  discounts: Discounts,
  before: Pick,
  after: Pick,
  piece: Piece,
) {
  require after.pieces == before.pieces + [piece]
  require piece.source < holdings.size
  require every earlier in before.pieces { earlier.source != piece.source }

  spec holding = holdings[piece.source]
  claim after.value_left(holdings, discounts)
    == before.value_left(holdings, discounts)
      - value_of(holding.asset, holding.market_value.units, discounts)
      + value_of(holding.asset, holding.market_value.units - piece.market_value.units, discounts)

  prove after.promised(piece.source) == piece.market_value.units

  sum_differs_at(
    range_list(0, holdings.size),
    piece.source,
    source => after.value_left_at(holdings, discounts, source),
    source => before.value_left_at(holdings, discounts, source),
  )
}

// Picks what to hand back from these holdings, in their order.
pub fn give_back(holdings: [Holding], discounts: Discounts, amount: Money) -> Pick {
  require amount > 0

  // No holding is drawn on twice, or for more than there is.
  claim every later in 0..result.pieces.size {
    every earlier in 0..later { result.pieces[earlier].source < result.pieces[later].source }
  }

  claim every piece in result.pieces {
    holdings.get(piece.source) is some(holding)
      and piece.asset == holding.asset
      and is_piece_of(holding, piece.market_value.units)
      and discounts.get(holding.asset) is some(discount)
      and piece.value.units == fall(holding, discount, piece.market_value.units)
  }

  claim every source in 0..holdings.size {
    result.promised(source) <= holdings[source].market_value.units
  }

  // The value held never falls by more than the call, and the rest is reported as kept back.
  claim result.value_left(holdings, discounts)
    == holdings.sum(holding => holding.value(discounts).units)
      - amount.units
      + result.remainder.units
  claim result.pieces.sum(piece => piece.value.units) + result.remainder.units == amount.units
  claim result.remainder >= 0

  var pick = Pick { remainder: amount }
  for source, holding in holdings {
    invariant every piece in pick.pieces { piece.source < source }
    invariant pick.value_left(holdings, discounts)
      == holdings.sum(each => each.value(discounts).units) - amount.units + pick.remainder.units

    if pick.remainder == 0 { break }
    discount = discounts.get(holding.asset) else continue
    held = discounted(holding.market_value, discount)
    market_value = largest_within(holding, discount, pick.remainder)
    if held == 0 or market_value == 0 { continue }

    value = held - discounted(holding.market_value - market_value, discount)
    spec before = pick
    pick.pieces.push(Piece { source, asset: holding.asset, market_value, value })
    pick.remainder -= value
    proof one_more_piece(holdings, discounts, before, pick, pick.pieces[pick.pieces.size - 1])
  }

  pick
}
