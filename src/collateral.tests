const eligible: Discounts = Map.of_pairs([("cash", 0), ("bond", 2.5), ("junk", 100)])

fn value_of(asset: Str, market_value: Amount) -> Amount {
  Holding { asset, market_value }.value(eligible)
}

test "an eligible asset counts for its market value less its discount" {
  expect value_of("cash", 1000) == 1000
  expect value_of("bond", 1000) == 975
  expect value_of("junk", 1000) == 0
  expect value_of("bond", max_amount) == 975_000_000_000_000
}

test "a discounted value is rounded down to a cent" {
  expect value_of("bond", 0.01) == 0
  expect value_of("bond", 1) == 0.97
}

test "an asset that isn't listed by exactly that name counts for nothing" {
  expect value_of(each("equity", "Cash", "cash "), 1000) == 0
}

test least_to_cover {
  1_250_000, 3            => 1_288_659.80
  1_250_000, 0            => 1_250_000
  0.01, 3                 => 0.02
  0.01, 99.9999           => 10_000
  0.01, 100               => none
  max_amount, 0           => max_amount
  max_amount, 0.0001      => none
  max_amount * 4, 99.9999 => none
}

test "holdings are added up" {
  holdings: Holdings = [
    Holding { asset: "cash", market_value: 100 },
    Holding { asset: "equity", market_value: 5000 },
    Holding { asset: "bond", market_value: 200 },
    Holding { asset: "cash", market_value: 1 },
  ]

  expect total_value(holdings, eligible) == 296
  expect total_value([], eligible) == 0
}

test "holdings that add up to too much are refused, without overflowing" {
  largest = Holding { asset: "cash", market_value: max_amount }
  expect Holdings.of(List.filled(1, largest)) is not none
  expect Holdings.of(List.filled(each(2, 200), largest)) is none
}
