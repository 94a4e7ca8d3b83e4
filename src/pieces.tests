import ./money { Multiple, max_amount }
import ./samples { Summary, eligible, summary }

fn holding(asset: Str, market_value: Amount, lot: Multiple = 0.01) -> Holding {
  Holding { asset, market_value, lot }
}

fn returned(holdings: [Holding], amount: Money) -> Summary {
  summary(give_back(holdings, eligible, amount))
}

test "a returned piece counts for the fall in its holding's value, and not as it would alone" {
  expect returned([holding("gilt", 100)], 96.50) == ([(0, 99.48, 96.50)], 0)
  expect returned([holding("gilt", 100)], 0.01) == ([(0, 0.01, 0.01)], 0)
}

test "of the pieces that count for the same, the largest is returned" {
  expect returned([holding("bond", 100.01)], 2.50) == ([(0, 5.01, 2.50)], 0)
  expect returned([holding("bond", 100.01)], 50) == ([(0, 100.01, 50)], 0)
}

test "a return takes whole lots or a whole holding, and keeps back the rest" {
  expect returned([holding("cash", 250, 100)], 249.99) == ([(0, 200, 200)], 49.99)
  expect returned([holding("cash", 250, 100)], 250) == ([(0, 250, 250)], 0)
  expect returned([holding("cash", 250, 1000)], 249.99) == ([], 249.99)
}

test "a return passes over what's ineligible, counts for nothing or is too large to move" {
  passed_over = each(
    holding("share", 5),
    holding("junk", 5),
    holding("gilt", 0.01),
    holding("cash", 0),
    holding("cash", 500, 500),
  )

  expect returned([passed_over, holding("cash", 10)], 7) == ([(1, 7, 7)], 0)
}

test "a return stops when nothing is left to return, even if a cent could go for free" {
  expect returned([holding("cash", 7), holding("bond", 0.03)], 7) == ([(0, 7, 7)], 0)
}

test "the largest figures are returned without overflow" {
  expect returned([holding("bond", max_amount)], 499_999_999_999_999.99)
    == ([(0, 999_999_999_999_999.98, 499_999_999_999_999.99)], 0)
}
