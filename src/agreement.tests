import ./ratings { Band }

// Alder holds bonds that count for 450, and shares that Birch wasn't entitled to give.
const sample = Agreement {
  name: "sample",
  currency: "USD",
  exposure: 0,
  a: Party {
    name: "Alder",
    holds: [
      Holding { asset: "bond", market_value: 500 },
      Holding { asset: "share", market_value: 9000 },
    ],
    threshold: Schedule { base: :limited(2000) },
    may_give: Map.of_pairs([("bond", 0), ("share", 0)]),
    minimum: 120,
  },
  b: Party {
    name: "Birch",
    rating: :a,
    threshold: Schedule { bands: [Band { floor: :a_minus, threshold: :limited(1000) }] },
    may_give: Map.of_pairs([("bond", 10)]),
    minimum: 250,
  },
  delivery_rounding: Rounding { direction: :up, multiple: 100 },
  return_rounding: Rounding { direction: :down, multiple: 50 },
}

fn at(exposure: Exposure) -> Agreement { Agreement { ..sample, exposure } }

test "a delivery goes by the giver's threshold, discounts and minimum" {
  expect at(1699.99).transfer(:a) is none
  expect at(1700).transfer(:a) == Transfer { kind: :deliver, from: :b, amount: 300 }
  expect at(1700).transfer(:b) is none
}

test "a return goes by the holder's minimum" {
  expect at(1330.01).transfer(:a) is none
  expect at(1330).transfer(:a) == Transfer { kind: :give_back, from: :a, amount: 100 }
}

test "when the exposure changes sides, one party both returns and delivers" {
  expect at(-2120).transfer(:a) == Transfer { kind: :give_back, from: :a, amount: 450 }
  expect at(-2120).transfer(:b) == Transfer { kind: :deliver, from: :a, amount: 200 }
}

test "a downgrade below the band takes the giver's threshold away" {
  var downgraded = at(1450)
  expect downgraded.transfer(:a) is none
  downgraded.b.rating = :bbb_plus
  expect downgraded.transfer(:a) == Transfer { kind: :deliver, from: :b, amount: 1000 }
}

test "the two independent amounts are netted" {
  var agreement = at(1450)
  agreement.a.independent_amount = 100
  agreement.b.independent_amount = 400
  expect agreement.transfer(:a) == Transfer { kind: :deliver, from: :b, amount: 300 }
}
