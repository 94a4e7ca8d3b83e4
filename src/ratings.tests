// The bands are out of order on purpose.
const sample = Schedule {
  base: :limited(5),
  bands: [
    Band { floor: :a_minus, threshold: :limited(200) },
    Band { floor: :aa, threshold: :unlimited },
    Band { floor: :bbb_minus, threshold: :limited(100) },
  ],
}

test "a band runs from its floor up to the next band" {
  expect sample.threshold_for(each(Rating.aaa, Rating.aa)) == :unlimited
  expect sample.threshold_for(each(Rating.aa_minus, Rating.a_minus)) == :limited(200)
  expect sample.threshold_for(each(Rating.bbb_plus, Rating.bbb_minus)) == :limited(100)
}

test "a party that's unrated or below every band gets the base" {
  expect sample.threshold_for(each(Rating.bb_plus, Rating.d)) == :limited(5)
  expect sample.threshold_for(none) == :limited(5)
}

expect Rating.all.map(rating => "{rating.symbol}").join(" ")
  == "AAA AA+ AA AA- A+ A A- BBB+ BBB BBB- BB+ BB BB- B+ B B- CCC+ CCC CCC- CC C D"
