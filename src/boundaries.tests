import random
import ./legacy
import ./samples { sample_terms }
import ./small

test "each boundary is probed, and so is a cent to either side" {
  // These are zero, the threshold, the two minimums on a return, the point of balance, the old
  // function's first delivery and the agreement's.
  boundary: Money = each(0, 1000, 1200, 1330, 1450, 1650, 1700)
  expect probe_points(sample_terms).has(boundary + cent * each(-1, 0, 1))
}

// Says which side of each boundary a calculation is on.
fn sides(terms: Terms, exposure: Exposure, answer: Money) -> List<Bool> {
  unrounded = terms.unrounded(exposure)
  [
    terms.required(exposure) == terms.required(-max_amount),
    -unrounded >= terms.returns.minimum,
    unrounded > 0,
    unrounded >= terms.deliveries.minimum,
    -answer > terms.held,
    answer < 0,
    answer > 0,
  ]
}

test "a walk through every cent finds no boundary that isn't probed on both sides" {
  set_time_limit(120s)
  var rng = random.new(1)
  exposures = small.exposures()
  for _ in 0..600 {
    terms = small.random_terms(edit rng)
    points = probe_points(terms)
    old_terms = Terms { ..terms, order: :independent_amount_first, returns: terms.deliveries }
    old_answers = legacy.ask(faults.legacy_inputs(terms), exposures)
    var last = List<Bool>()
    for at, exposure in exposures {
      now = sides(terms, exposure, terms.movement(exposure))
        + sides(old_terms, exposure, old_answers[at])
      if at > 0 and now != last { expect points.has(exposure - cent) and points.has(exposure) }
      last = now
    }
  }
}

test "a leg on which nothing ever changes is probed at both extremes" {
  points = probe_points(Terms { ..sample_terms, threshold: :unlimited })
  expect points.first() == -max_amount and points.last() == max_amount
}

test "the search for a boundary finds any exposure exactly" (target: Exposure) {
  expect lowest_exposure(at => at >= target) == target
  expect lowest_exposure(_ => false) is none
}

test "the exposures to probe are in rising order, whatever the terms" (terms: Terms) {
  points = probe_points(terms)
  expect points.size >= 3
  for at in 1..points.size { expect points[at - 1] < points[at] }
}
