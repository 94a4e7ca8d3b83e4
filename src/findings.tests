test "a run of ratings is described by its ends" {
  expect ratings_text([:aa, :aa_minus, :a_plus]) == "rated AA to A+"
  expect ratings_text([:aaa]) == "rated AAA"
  expect ratings_text([:c, :d, none]) == "rated C or worse, or unrated"
  expect ratings_text([none]) == "unrated"
}

fn range_text(low: money.Exposure, high: money.Exposure) -> Text {
  first = probe.Probe { exposure: low, agreed: 0, old_answer: 1, causes: none }
  exposures_text(Dispute { first, last: probe.Probe { ..first, exposure: high }, causes: none })
}

test "a range that reaches the largest exposure is open at that end" {
  expect range_text(5, 5) == "5.00"
  expect range_text(-5, 1000) == "-5.00 to 1,000.00"
  expect range_text(-max_amount, 5) == "up to 5.00"
  expect range_text(5, max_amount) == "from 5.00"
  expect range_text(-max_amount, max_amount) == "any"
}

test "any agreement can be probed and described, and every dispute has a cause" (
  agreement: Agreement,
) {
  cases = audit.cases(agreement)
  expect cases.all(case => case.probes.all(probed => probed.causes is not none))
  expect audit.examples(cases).is_empty() != cases.any(case => case.is_disputed())
  expect describe(agreement, cases) succeeds
  expect report.explanation(agreement) succeeds
}
