// These tests call the real Python function, and record the mistakes that it's known for.

const sample = Inputs {
  threshold: 1000,
  independent_amount: 0,
  held_and_awaited: 450,
  minimum: 250,
  rounding: Rounding { direction: :up, multiple: 100 },
}

test "the old function delivers what's over the threshold, less what's held, rounded" {
  expect ask(sample, [1450, 1750, 1750.01]) == [0, 300, 400]
}

test "the old function rounds before testing the minimum" {
  expect ask(sample, [1650, 1650.01]) == [0, 300]
}

test "the old function rounds a return as it does a delivery, even beyond what's held" {
  expect ask(sample, [1140, 0]) == [-400, -500]
}

test "the old function never passes an unlimited threshold" {
  expect ask(Inputs { ..sample, threshold: none, held_and_awaited: 0 }, [money.max_amount]) == [0]
}

test "the largest figures keep their cents on the way to Python and back" {
  inputs = Inputs { ..sample, independent_amount: money.max_amount, rounding: money.no_rounding }
  expect ask(inputs, [999_999_999_999_999.99]) == [1_999_999_999_998_549.99]
}

test "anything but one answer for each exposure is a failure" {
  Legacy.margin_calls.answer_next(each(:ok([]), :ok([1, 2]), :timed_out, :malformed))
  expect ask(sample, [0]) fails Failure { .. }
}
