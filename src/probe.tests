import random
import ./legacy { Legacy }
import ./margin { TransferTerms }
import ./money { Money, Rounding }
import ./samples { round_up, sample_terms }
import ./small { SmallTerms }

const sample = Terms { ..sample_terms, held: 0, returns: round_up }

fn Dispute.covers(self, exposure: Exposure) -> Bool {
  @first.exposure <= exposure <= @last.exposure
}

fn ranges(terms: Terms) -> List<(Money, Money)> {
  disputes(around_boundaries(terms)).map(dispute => (dispute.first.exposure, dispute.last.exposure))
}

test "rounding up before the minimum calls too early" {
  expect ranges(sample) == [(1200.01, 1249.99)]
}

test "rounding down before the minimum calls too late" {
  var terms = sample
  terms.deliveries.rounding.direction = :down
  expect ranges(terms) == [(1250, 1299.99)]
}

test "a minimum that rounding can't cross is never disputed" {
  var terms = sample
  terms.deliveries = TransferTerms {
    minimum: 200,
    rounding: Rounding { direction: :down, multiple: 100 },
  }

  expect ranges(terms) == []
}

test "a range is reported whole, though its amounts vary" {
  terms = Terms {
    ..sample,
    held: 5000,
    deliveries: TransferTerms { minimum: 250 },
    returns: TransferTerms { minimum: 100 },
  }

  expect ranges(terms) == [(5750.01, 5900)]
}

test "the old function's return of what's awaited is listed whole" {
  unrounded = TransferTerms {}
  terms = Terms { ..sample, held: 450, awaited: 600, deliveries: unrounded, returns: unrounded }
  expect ranges(terms) == [(-money.max_amount, 1599.99)]
  expect ranges(Terms { ..terms, held: 0 }) == [(-money.max_amount, 1599.99)]
}

test "a dispute under the threshold is listed whole, though the old answer passes the agreed one" {
  terms = Terms {
    order: :threshold_first,
    threshold: :limited(10_000_000),
    independent_amount: 5_000_000,
    held: 7_050_000,
    deliveries: TransferTerms { rounding: Rounding { direction: :up, multiple: 10_000 } },
    returns: TransferTerms { rounding: Rounding { direction: :nearest, multiple: 100_000 } },
  }

  // The agreement returns 2,100,000 at any exposure under the threshold. The old function's return
  // falls from 7,050,000, and is the same only from 9,950,000 to 9,959,999.99.
  expect ranges(terms)[..3]
    == [(-money.max_amount, 5_000_000), (5_000_000.01, 9_949_999.99), (9_960_000, 9_999_999.99)]
}

test "a dispute that runs up to the largest threshold is listed whole" {
  terms = Terms {
    order: :threshold_first,
    threshold: :limited(money.max_amount),
    independent_amount: 5_000_000,
    held: 0,
    deliveries: TransferTerms {},
    returns: TransferTerms {},
  }

  expect ranges(terms) == [(-money.max_amount, money.max_amount - cent)]
}

test "nothing is inferred between answers that the known faults don't explain" {
  Legacy.margin_calls.answer_next(:ok([7, 7, 7]))
  found = disputes(compare(sample, [0, 0.01, 500]))
  expect found.map(dispute => dispute.last.exposure) == [0.01, 500]
  expect found.all(dispute => dispute.causes is none)
}

// This asks the real Python function about each exposure. A dispute may go unlisted only if the
// report says that rounding disputes recur, and rounding returns as deliveries would settle it.
fn check_against(terms: Terms, exposures: [Exposure]) {
  found = disputes(around_boundaries(terms))
  answers = legacy.ask(faults.legacy_inputs(terms), exposures)
  var rounded_alike = terms
  rounded_alike.returns.rounding = terms.deliveries.rounding
  for at, exposure in exposures {
    is_listed = found.any(dispute => dispute.covers(exposure))
    if answers[at] == terms.movement(exposure) {
      expect not is_listed
    } else if not is_listed {
      expect may_repeat(found) and answers[at] == rounded_alike.movement(exposure)
    }
  }
}

fn check_against_every_exposure(terms: Terms) { check_against(terms, small.exposures()) }

test "only real disputes are listed, and all but those of rounding alone" (drawn: SmallTerms) {
  check_against_every_exposure(drawn.terms())
}

test "with deliveries and returns rounded alike, every dispute is listed" (drawn: SmallTerms) {
  var terms = drawn.terms()
  terms.returns.rounding = terms.deliveries.rounding
  check_against_every_exposure(terms)
}

test "evenly spread terms list only real disputes, and miss none but those of rounding alone" {
  set_time_limit(120s)
  var rng = random.new(1)
  for _ in 0..1000 {
    var terms = small.random_terms(edit rng)
    check_against_every_exposure(terms)
    terms.returns.rounding = terms.deliveries.rounding
    check_against_every_exposure(terms)
  }
}

// A dispute is easiest to miss where one answer changes at every cent and the other seldom does.
test "the right disputes are listed where only one kind of transfer is rounded" {
  set_time_limit(120s)
  var rng = random.new(2)
  for _ in 0..1000 {
    terms = small.random_terms(edit rng)
    unrounded = TransferTerms { minimum: Money.units(rng.below(5)) }
    check_against_every_exposure(Terms { ..terms, deliveries: unrounded })
    check_against_every_exposure(Terms { ..terms, returns: unrounded })
  }
}

// The boundaries move with the threshold, so some of them end up beyond the largest exposure.
test "the right disputes are listed up to the largest exposure" {
  set_time_limit(120s)
  var rng = random.new(3)
  exposures = small.exposures().filter_map(exposure => Exposure.of(money.max_amount - exposure))
  for _ in 0..1000 {
    var terms = small.random_terms(edit rng)
    terms.threshold = :limited(money.max_amount - Money.units(rng.below(60)))
    check_against(terms, exposures)
  }
}

test "no exposure is left out where the causes change between two probes" {
  rounding = Rounding { direction: :up, multiple: 0.06 }
  check_against_every_exposure(Terms {
    order: :threshold_first,
    threshold: :limited(0.28),
    independent_amount: 0.18,
    held: 0.30,
    deliveries: TransferTerms { minimum: 0.04, rounding },
    returns: TransferTerms { minimum: 0.20, rounding },
  })
}
