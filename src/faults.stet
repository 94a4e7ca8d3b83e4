// The old function's known faults. Each can be added to the agreed calculation separately, which
// shows which of them a disputed amount comes from.
import ./legacy
import ./margin { Terms }
import ./money { Balance, Exposure, Money }

pub table Fault     | title: Str {
  rounds_first      | "rounded before the minimum"
  threshold_last    | "threshold after the independent amount"
  delivery_minimum  | "delivery's minimum on a return"
  delivery_rounding | "delivery's rounding on a return"
  returns_too_much  | "returned more than is held"
}

// The old function has room for one minimum and one rounding, and is given a delivery's. It has no
// room for what's awaited, and is told that it's held.
pub fn legacy_inputs(terms: Terms) -> legacy.Inputs {
  legacy.Inputs {
    threshold: if terms.threshold is :limited(limit) { limit } else { none },
    independent_amount: terms.independent_amount,
    held_and_awaited: terms.held_and_awaited(),
    minimum: terms.deliveries.minimum,
    rounding: terms.deliveries.rounding,
  }
}

// Returns the terms as a function with these faults understands them.
pub fn misread(terms: Terms, faults: [Fault]) -> Terms {
  var understood = terms
  if faults.has(:threshold_last) { understood.order = :independent_amount_first }
  if faults.has(:delivery_minimum) { understood.returns.minimum = terms.deliveries.minimum }
  if faults.has(:delivery_rounding) { understood.returns.rounding = terms.deliveries.rounding }
  understood
}

// Returns what a function with just these faults would move.
pub fn replay(terms: Terms, exposure: Exposure, faults: [Fault]) -> Balance {
  claim if faults.is_empty() { result == terms.movement(exposure) }

  understood = misread(terms, faults)
  unrounded = understood.unrounded(exposure)
  transfer = if unrounded > 0 { understood.deliveries } else { understood.returns }
  rounded = transfer.rounding.apply(unrounded.abs())
  tested: Money = if faults.has(:rounds_first) { rounded } else { unrounded.abs() }
  if tested < transfer.minimum { return 0 }
  if unrounded > 0 { return rounded }
  if faults.has(:returns_too_much) { -rounded } else { -min(rounded, terms.held) }
}

// Returns every set of faults, smallest first.
fn list_combinations() -> List<List<Fault>> {
  var sets: List<List<Fault>> = [[]]
  for fault in Fault.all { sets += sets.map(set => set + [fault]) }
  sets.sorted_by(set => set.size)
}

const combinations = list_combinations()

// Returns the fewest faults that lead to the old function's answer. Returns none if it didn't
// answer as it's known to, since a smaller set could then only match by chance.
pub fn causes(terms: Terms, exposure: Exposure, old_answer: Balance) -> List<Fault>? {
  claim if result is some(found) { replay(terms, exposure, found) == old_answer }
  claim if result is not none { replay(terms, exposure, Fault.all) == old_answer }

  if replay(terms, exposure, Fault.all) != old_answer { return none }
  combinations.first_where(faults => replay(terms, exposure, faults) == old_answer)
}

// The probe relies on this to search, and to tell what happens between two exposures.
pub proof fn faults_keep_answers_in_order(terms: Terms, low: Exposure, high: Exposure) {
  require low <= high

  claim replay(terms, low, Fault.all) <= replay(terms, high, Fault.all)
}
