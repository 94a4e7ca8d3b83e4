import ./agreement { Party }
import ./collateral
import ./legacy { Legacy }
import ./margin { Threshold }
import ./money { Rounding }
import ./ratings { Band, Schedule }

const sample = Agreement {
  name: "sample",
  currency: "USD",
  exposure: 1249.99,
  a: Party { name: "Alder" },
  b: Party {
    name: "Birch",
    rating: :a_minus,
    threshold: Schedule {
      bands: [
        Band { floor: :a_minus, threshold: :limited(1000) },
        Band { floor: :aaa, threshold: :unlimited },
      ],
    },
    minimum: 250,
  },
  delivery_rounding: Rounding { direction: :up, multiple: 100 },
}

test "every rating of each giver is in one case, with its own threshold" {
  expected: List<(Side, Int, Threshold)> = [
    (:a, 1, :unlimited),
    (:a, 6, :limited(1000)),
    (:a, 16, :limited(0)),
    (:b, 23, :limited(0)),
  ]

  expect cases(sample).map(case => (case.holder, case.ratings.size, case.terms.threshold))
    == expected
  expect cases(sample).map(case => case.is_disputed()) == [false, true, true, false]
}

test "today's exposure is probed at today's rating, from each side" {
  today = cases(sample).filter_map(case => case.today)
  expect today.size == 2
  expect today[0]
    == Probe { exposure: 1249.99, agreed: 0, old_answer: 300, causes: [:rounds_first] }
  expect today[1] == Probe { exposure: -1249.99, agreed: 0, old_answer: 0, causes: [] }
}

fn summary(example: Example) -> Text {
  "{example.is_today} {example.probe.exposure} {example.probe.causes else []}"
}

test "today's dispute is the example of its own fault" {
  expect examples(cases(sample)).map(example => summary(example)) == ["true 1249.99 [rounds_first]"]
}

test "each fault gets its simplest example, at today's rating, with the most at stake" {
  var agreement = Agreement { ..sample, exposure: 1400 }
  agreement.a.holds = [collateral.Holding { asset: "cash", market_value: 400 }]
  agreement.b.may_give["cash"] = 0
  expect examples(cases(agreement)).map(example => summary(example)) == [
    "false 1600.01 [rounds_first]",
    "false 1200.00 [delivery_minimum]",
    "false 1099.99 [delivery_rounding]",
  ]
}

test "an answer that no known fault explains gets a worked example" {
  Legacy.margin_calls.answer_next(:ok([7]))
  terms = sample.terms(:a)
  case = Case { holder: :a, ratings: [none], terms, probes: probe.compare(terms, [0]), today: none }
  expect examples([case]).map(example => example.probe.old_answer) == [7]
}
