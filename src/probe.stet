// Compares the old function with an agreement, and collects the exposures at which they differ.
import ./boundaries
import ./faults { Fault }
import ./legacy
import ./margin { Terms }
import ./money { Balance, Exposure, Money, cent }

// Both answers at one exposure. A delivery is positive, and a return is negative.
pub data Probe {
  exposure: Exposure,
  agreed: Balance,
  old_answer: Balance,
  causes: List<Fault>?,  // This is none if the known faults don't explain the old answer.
}

pub fn Probe.is_disputed(self) -> Bool { @agreed != @old_answer }
pub fn Probe.difference(self) -> Money { (@agreed - @old_answer).abs() }

// The answers differ at both of these, and at every exposure between them.
pub data Dispute {
  first: Probe,
  last: Probe,
  causes: List<Fault>?,  // These are the causes of all the probes in the range.
}

fn Dispute.extend_to(edit self, probe: Probe) {
  @last = probe
  if edit @causes is some(known) and probe.causes is some(more) {
    for fault in more { known.push_unique(fault) }
  }
}

// Asks the old function about each exposure.
pub fn compare(terms: Terms, exposures: [Exposure]) -> List<Probe> {
  answers = legacy.ask(faults.legacy_inputs(terms), exposures)
  var probes = List<Probe>()
  for at, exposure in exposures {
    probes.push(Probe {
      exposure,
      agreed: terms.movement(exposure),
      old_answer: answers[at],
      causes: faults.causes(terms, exposure, answers[at]),
    })
  }

  probes
}

// Returns true if two disputed probes can be reported as one range.
fn can_join(low: Probe, high: Probe) -> Bool {
  // A range ends where the causes change only if that leaves no exposure out.
  if high.exposure == low.exposure + cent { return low.causes == high.causes }

  // Nothing can be inferred about a function that doesn't behave as it's known to.
  if low.causes is none or high.causes is none { return false }

  // Neither answer falls as the exposure rises. So if one ends below where the other starts, they
  // can't meet in between.
  high.old_answer < low.agreed or high.agreed < low.old_answer
}

// The probes have to be in rising order of exposure.
pub fn disputes(probes: [Probe]) -> List<Dispute> {
  claim result.is_empty() == probes.all(probe => not probe.is_disputed())
  claim every dispute in result { dispute.first.is_disputed() and dispute.last.is_disputed() }

  var found = List<Dispute>()
  for at, probe in probes {
    if not probe.is_disputed() { continue }
    if at > 0 and probes[at - 1].is_disputed() and can_join(probes[at - 1], probe) {
      found[found.size - 1].extend_to(probe)
    } else {
      found.push(Dispute { first: probe, last: probe, causes: probe.causes })
    }
  }

  found
}

pub fn around_boundaries(terms: Terms) -> List<Probe> {
  compare(terms, boundaries.probe_points(terms))
}

// Returns true if there may be more disputes like these, at multiples that weren't probed.
pub fn may_repeat(found: [Dispute]) -> Bool {
  found.any(dispute => dispute.causes is some(causes) and causes.has(:delivery_rounding))
}
