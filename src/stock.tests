import ./money { Multiple, max_amount }
import ./samples { Summary, eligible, summary }

fn entry(asset: Str, market_value: Amount, lot: Multiple = 0.01) -> Entry {
  Entry { party: "Alder", currency: "GBP", left: Holding { asset, market_value, lot } }
}

fn Stock.deliver(edit self, amount: Money, discounts: Discounts = eligible) -> Summary {
  summary(@draw("Alder", "GBP", discounts, amount))
}

test "a delivery takes the smallest piece that covers it, or else all that's left" {
  var stock = Stock([entry("cash", 250, 100)])
  (amount, taken) =
    each<(Money, Money)>((0.01, 100), (100, 100), (100.01, 200), (200.01, 250), (900, 250))
  expect stock.deliver(amount) == ([(0, taken, taken)], amount - taken)
  expect stock.entries[0].left.market_value == 250 - taken
}

test "a cent that adds nothing isn't taken" {
  var stock = Stock([entry("bond", 10.01)])
  expect stock.deliver(5) == ([(0, 10, 5)], 0)
}

test "entries are taken in the stock's order, and not in the agreement's" {
  var stock = Stock([entry("bond", 2), entry("cash", 1), entry("bond", 4), entry("cash", 9)])
  expect stock.deliver(5) == ([(0, 2, 1), (1, 1, 1), (2, 4, 2), (3, 1, 1)], 0)
}

test "a delivery passes over what isn't the giver's, in its currency, and worth something" {
  passed_over = each(
    Entry { ..entry("cash", 5), party: "alder" },
    Entry { ..entry("cash", 5), currency: "gbp" },
    entry("Cash", 5),
    entry("junk", max_amount),
    entry("gilt", 0.01),
    entry("cash", 0),
  )

  var stock = Stock([passed_over, entry("cash", 10)])
  expect stock.deliver(12) == ([(1, 10, 10)], 2)
  expect stock.entries[0] == passed_over
}

test "what one delivery takes is gone for the next, even if it ends short" {
  var stock = Stock([entry("cash", 10)])
  expect stock.deliver(4) == ([(0, 4, 4)], 0)
  expect stock.deliver(7) == ([(0, 6, 6)], 1)
  expect stock.deliver(1) == ([], 1)
  expect stock.lists("Alder") and not stock.lists("Birch")
}

test "an entry that counts for nothing at one discount is still there at another" {
  var stock = Stock([entry("gilt", 0.01), entry("gilt", 100)])
  expect stock.deliver(0.97) == ([(1, 1, 0.97)], 0)
  expect stock.deliver(1, Map.of_pairs([("gilt", 0)])) == ([(0, 0.01, 0.01), (1, 0.99, 0.99)], 0)
}

test "a delivery may be over the limit on a figure, and so may the stock's total" {
  var stock = Stock(List.filled(4, entry("cash", max_amount, max_amount - 0.01)))
  expect stock.deliver(max_amount * 4 - 1).1 == -0.99
}
