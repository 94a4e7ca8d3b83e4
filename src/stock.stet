// What the parties have free to give, and what's left of it as deliveries draw on it.
import json { Json }
import ./agreement { Agreement }
import ./book { Invalid }
import ./collateral { Discounts, Holding, Percent, counted, discounted, least_to_cover }
import ./money { Amount, Money, Multiple, cent }
import ./names { Name }
import ./pieces { Pick, Piece }

// One line of the stock, with what's left of it.
pub data Entry { party: Name, currency: Name, left: Holding }

data PileKey { party: Name, currency: Name, asset: Name }

fn Entry.pile_key(self) -> PileKey {
  PileKey { party: @party, currency: @currency, asset: @left.asset }
}

// The entries that share a key. With these, a delivery needn't look through all that earlier ones
// have used up, or all that it can't use, which would be slow for a large book.
data Pile {
  sources: List<Size> = [],  // These are positions in the stock, in order.

  // For a market value, how many of the first entries are known to have less than that left.
  known_below: Map<Amount, Size> = Map(),
}

pub type Stock { pub readonly entries: List<Entry>, parties: Set<Name>, piles: Map<PileKey, Pile> }
  claim every entry in @entries { @parties.has(entry.party) }
  claim every source in 0..@entries.size {
    @piles.get(@entries[source].pile_key()) is some(pile) and pile.sources.has(source)
  }
  claim every key, pile in @piles { pile.is_sound(key, @entries) }

spec fn Pile.is_sound(self, key: PileKey, entries: [Entry]) -> Bool {
  (every source in @sources { source < entries.size and entries[source].pile_key() == key })
    and every least, passed in @known_below {
      passed <= @sources.size
        and every at in 0..passed { entries[@sources[at]].left.market_value < least }
    }
}

pub fn Stock.new(take entries: List<Entry>) -> Stock {
  claim result.entries == old entries

  var piles = Map<PileKey, Pile>()
  for source, entry in entries {
    piles.get_or_insert(entry.pile_key(), Pile {}).sources.push(source)
  }

  parties = Set.of(entries.map(entry => entry.party))
  Stock { entries, parties, piles }
}

// An entry as it's written in a stock's JSON.
data WrittenEntry is Json {
  party: Name,
  asset: Name,
  currency: Name,
  market_value: Amount,
  lot: Multiple = cent,
}

// The agreements are those of the whole book.
pub fn parse(source: [u8], agreements: [Agreement]) -> Stock {
  list = json.decode_strict<List<WrittenEntry>>(source) catch e {
    fail Invalid { place: e.path, reason: e.reason }
  }

  parties = Set.of(agreements.flat_map(agreement => [agreement.a.name, agreement.b.name]))
  for at, written in list {
    if not parties.has(written.party) {
      fail Invalid {
        place: "[{at}].party",
        reason: "no agreement has a party named {written.party}",
      }
    }
  }

  Stock(list.map(written => Entry {
    party: written.party,
    currency: written.currency,
    left: Holding { asset: written.asset, market_value: written.market_value, lot: written.lot },
  }))
}

// Returns true if the party has any entry, even one with nothing left.
pub fn Stock.lists(self, party: Name) -> Bool {
  claim result or every entry in @entries { entry.party != party }

  @parties.has(party)
}

// Returns the position of the first entry of this pile that still counts for anything.
fn Stock.first_usable(edit self, key: PileKey, discount: Percent) -> Size? {
  claim @entries == old @entries
  claim match result {
    some(source) => source < @entries.size and @entries[source].pile_key() == key
    none => every entry in @entries {
      entry.pile_key() != key or counted(entry.left.market_value.units, discount) == 0
    }
  }

  least = try least_to_cover(cent, discount)
  edit pile = @piles.get(key) else return none
  edit passed = pile.known_below.get_or_insert(least, 0)
  while passed < pile.sources.size and @entries[pile.sources[passed]].left.market_value < least {
    passed += 1
  }

  pile.sources.get(passed)
}

fn is_earlier(first: Size, second: Size) -> Bool { first < second }

// Returns true if the entry could go toward a delivery by this party on these terms.
pub spec fn Entry.is_usable(self, party: Name, currency: Name, discounts: Discounts) -> Bool {
  @party == party
    and @currency == currency
    and discounts.get(@left.asset) is some(discount)
    and counted(@left.market_value.units, discount) > 0
}

// Returns true if nothing but the entry's market value has changed, and that by so many cents.
pub spec fn Entry.is_less_by(self, before: Entry, cents: Int) -> Bool {
  @pile_key() == before.pile_key()
    and @left.lot == before.left.lot
    and @left.market_value.units + cents == before.left.market_value.units
}

// Takes the pieces of a delivery from the party's entries, in the stock's order.
pub fn Stock.draw(
  edit self,
  party: Name,
  currency: Name,
  discounts: Discounts,
  amount: Money,
) -> Pick {
  require amount > 0

  // Just what's promised leaves the stock.
  claim @entries.size == old @entries.size
  claim every source in 0..@entries.size {
    @entries[source].is_less_by((old @entries)[source], result.promised(source))
  }

  // Each piece is the party's own, in the currency, and counts as a new holding would.
  claim every piece in result.pieces {
    @entries.get(piece.source) is some(entry)
      and entry.party == party
      and entry.currency == currency
      and entry.left.asset == piece.asset
      and discounts.get(piece.asset) is some(discount)
      and piece.value.units == counted(piece.market_value.units, discount)
  }

  // The pieces cover the delivery, unless nothing usable is left.
  claim result.pieces.sum(piece => piece.value.units) + result.remainder.units == amount.units
  claim if result.remainder > 0 {
    every entry in @entries { not entry.is_usable(party, currency, discounts) }
  }

  // This has the first usable entry of each eligible asset.
  var next = Heap<Size>()
  for asset, discount in discounts {
    invariant every entry in @entries {
      if entry.is_usable(party, currency, discounts) and not _rest.has(entry.left.asset) {
        any queued in next.items() { @entries[queued].left.asset == entry.left.asset }
      }
    }

    if @first_usable(PileKey { party, currency, asset }, discount) is some(source) {
      next.push(source, is_earlier)
    }
  }

  var pick = Pick { remainder: amount }
  while pick.remainder > 0 {
    invariant every queued in next.items() {
      queued < @entries.size
        and @entries[queued].party == party
        and @entries[queued].currency == currency
    }

    // An asset stays queued while any of it is usable, so an empty queue means that none is.
    invariant every entry in @entries {
      if entry.is_usable(party, currency, discounts) {
        any queued in next.items() { @entries[queued].left.asset == entry.left.asset }
      }
    }

    source = next.pop(is_earlier) else break
    key = @entries[source].pile_key()
    discount = discounts.get(key.asset) else panic("only eligible assets are queued")
    market_value = pieces.smallest_covering(@entries[source].left, discount, pick.remainder)
    value = discounted(market_value, discount)

    @entries[source].left.market_value -= market_value
    pick.pieces.push(Piece { source, asset: key.asset, market_value, value })
    pick.remainder -= value
    if @first_usable(key, discount) is some(later) { next.push(later, is_earlier) }
  }

  pick
}
