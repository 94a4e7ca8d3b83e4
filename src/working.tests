import ./margin { TransferTerms }

const round_up = TransferTerms {
  minimum: 250,
  rounding: Rounding { direction: :up, multiple: 100 },
}

const sample = Terms {
  order: :independent_amount_first,
  threshold: :limited(1000),
  independent_amount: 20,
  held: 450,
  deliveries: round_up,
  returns: round_up,
}

fn joined(lines: [Line]) -> Text { lines.map(line => "{line.label}: {line.value}").join("; ") }

test "the independent amount is shown where it's declared" {
  expect agreed(sample, 0)[1].value == "20.00"
  expect agreed(Terms { ..sample, order: :threshold_first }, 0)[2].value == "20.00"
}

test "an amount below the minimum isn't rounded" {
  expect joined(agreed(sample, 1679.99)[5..])
    == "Unrounded amount: 249.99; Minimum, which isn't met: 250.00; Result: nothing"
}

test "a return says when it's limited to what's held" {
  expect joined(agreed(sample, 0)[7..])
    == "Rounded up to a multiple of 100.00: 500.00; Limited to the value held: 450.00; "
      + "Result: return 450.00"
}

test "no working is made up for an answer that the known faults don't explain" {
  unexplained = Probe { exposure: 0, agreed: -450, old_answer: 7, causes: none }
  expect joined(old_function(sample, unexplained)) == "Result: deliver 7.00"
}
