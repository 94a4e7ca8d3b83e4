import ./margin { TransferTerms }
import ./money { Rounding }

const sample = Terms {
  order: :independent_amount_first,
  threshold: :limited(1000),
  independent_amount: 0,
  held: 450,
  deliveries: TransferTerms { minimum: 250, rounding: Rounding { direction: :up, multiple: 100 } },
  returns: TransferTerms { minimum: 120, rounding: Rounding { direction: :down, multiple: 50 } },
}

test "each boundary is probed, and so is a cent to either side" {
  // These are zero, the threshold, the two minimums on a return, the point of balance, the old
  // function's first delivery and the agreement's.
  boundary: Money = each(0, 1000, 1200, 1330, 1450, 1650, 1700)
  expect probe_points(sample).has(boundary + cent * each(-1, 0, 1))
}

test "a leg on which nothing ever changes is probed at both extremes" {
  points = probe_points(Terms { ..sample, threshold: :unlimited })
  expect points.first() == -max_amount and points.last() == max_amount
}

test "the search finds any exposure exactly" (target: Exposure) {
  expect lowest_exposure(at => at >= target) == target
  expect lowest_exposure(_ => false) is none
}

test "the points rise, whatever the terms" (terms: Terms) {
  points = probe_points(terms)
  expect points.size >= 3
  for at in 1..points.size { expect points[at - 1] < points[at] }
}
