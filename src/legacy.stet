// Calls the documentation unit's old Python function. legacy.py answers the port.
import glue
import tasks
import ./money { Amount, Balance, Exposure, Rounding }

// All that the old function is told about one party's side of an agreement.
pub data Inputs {
  threshold: Amount?,  // This is none if the threshold is unlimited.
  independent_amount: Exposure,
  held_and_awaited: Amount,  // The old function takes all of this to be held.
  minimum: Amount,
  rounding: Rounding,
}

pub port Legacy {
  // Answers for each exposure in turn. A delivery is positive, and a return is negative.
  margin_calls(inputs: Inputs, exposures: [Exposure]) readonly within 30s
    -> ok(List<Balance>) | failed(glue.LibraryError)
}

pub data Failure { message: LogLine }

// Returns the old function's answer for each exposure.
pub fn ask(inputs: Inputs, exposures: [Exposure]) -> List<Balance> {
  claim if succeeds { result.size == exposures.size }

  // The call panics if Python's process dies.
  reply = tasks.isolated(() => Legacy.margin_calls(inputs, exposures)) catch tasks.StopReport(_) {
    fail Failure { message: "the old function crashed before it answered" }
  }

  match reply {
    :ok(answers) if answers.size == exposures.size => answers
    :ok(_) => fail Failure { message: "the old function gave the wrong number of answers" }
    :failed(e) => fail Failure { message: "the old function failed: {e.message}" }
    :malformed => fail Failure { message: "the old function's answer couldn't be read" }
    :timed_out | :canceled => fail Failure { message: "the old function didn't answer in time" }
  }
}
