import ./margin { TransferTerms }
import ./money { Rounding }
import ./samples { sample_terms }
import ./small { SmallTerms }

// Asks the real Python function, and explains its answer.
fn causes_at(terms: Terms, exposure: Exposure) -> List<Fault>? {
  causes(terms, exposure, legacy.ask(legacy_inputs(terms), [exposure])[0])
}

test "each dispute is put down to the faults that it needs, and no others" {
  expect causes_at(sample_terms, 1700) == []
  expect causes_at(sample_terms, 1699.99) == [:rounds_first]
  expect causes_at(sample_terms, 1300) == [:delivery_minimum]
  expect causes_at(sample_terms, 1140) == [:delivery_rounding]
  expect causes_at(sample_terms, 0) == [:delivery_rounding, :returns_too_much]
  expect causes_at(Terms { ..sample_terms, order: :threshold_first, independent_amount: 800 }, 0)
      is some(found)
    and found.has(:threshold_last)
}

test "the old function is told that what's awaited is held, and so returns it" {
  terms = Terms { ..sample_terms, awaited: 550 }
  expect legacy.ask(legacy_inputs(terms), [0, 2000, 2300]) == [-1000, 0, 300]
  expect causes_at(terms, 0) == [:returns_too_much]
  expect causes_at(terms, each(2000, 2300)) == []
}

test "an answer that the old function isn't known to give has no explanation" {
  expect causes(sample_terms, 1699.99, 400) is none

  // Dropping the cap alone would give this, but the old function has the other faults too.
  expect causes(Terms { ..sample_terms, held: 440, returns: rounding_up_to_fifty }, 0, -450) is none
}

const rounding_up_to_fifty = TransferTerms { rounding: Rounding { direction: :up, multiple: 50 } }

test "the known faults account for all that the Python function does" (drawn: SmallTerms) {
  terms = drawn.terms()
  exposures = small.exposures()
  expect legacy.ask(legacy_inputs(terms), exposures)
    == exposures.map(exposure => replay(terms, exposure, Fault.all))
}

test "the known faults account for the Python function's answer at any size" (
  terms: Terms,
  exposure: Exposure,
) {
  expect causes_at(terms, exposure) is not none
}
