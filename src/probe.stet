// Compares the old function with an agreement, and collects the exposures at which they differ.
import ./boundaries
import ./faults { Fault }
import ./legacy
import ./margin { Terms }
import ./money { Balance, Exposure, Money, cent }

// Both answers at one exposure. A delivery is positive, and a return is negative.
pub data Probe {
  exposure: Exposure,
  agreed: Balance,
  old_answer: Balance,
  causes: List<Fault>?,  // This is none if the known faults don't explain the old answer.
}

pub fn Probe.is_disputed(self) -> Bool { @agreed != @old_answer }
pub fn Probe.difference(self) -> Money { (@agreed - @old_answer).abs() }

// Returns true if the probe has the agreement's answer, and only has causes if the old function
// answered as its known faults predict.
pub spec fn Probe.is_of(self, terms: Terms) -> Bool {
  @agreed == terms.movement(@exposure)
    and (@causes is none or @old_answer == faults.replay(terms, @exposure, Fault.all))
}

// The answers differ at both of these, and at every exposure between them.
pub data Dispute {
  first: Probe,
  last: Probe,
  causes: List<Fault>?,  // These are the causes of all the probes in the range.
}

// Returns true if the known faults lead away from the agreement at every cent from low to high.
spec fn differ_throughout(terms: Terms, low: Exposure, high: Exposure) -> Bool {
  every exposure: Exposure {
    if low <= exposure <= high {
      terms.movement(exposure) != faults.replay(terms, exposure, Fault.all)
    }
  }
}

// Returns true if the old function was asked about every cent from low to high, and differed.
spec fn seen_to_differ(probes: [Probe], low: Exposure, high: Exposure) -> Bool {
  every exposure: Exposure {
    if low <= exposure <= high {
      any probe in probes {
        probe.exposure == exposure and probe.agreed != probe.old_answer
      }
    }
  }
}

pub spec fn are_rising(probes: [Probe]) -> Bool {
  every later in 0..probes.size {
    every earlier in 0..later { probes[earlier].exposure < probes[later].exposure }
  }
}

spec fn Dispute.includes(self, probe: Probe) -> Bool {
  @first.exposure <= probe.exposure <= @last.exposure
}

spec fn blames(causes: List<Fault>?, fault: Fault) -> Bool {
  causes is some(known) and known.has(fault)
}

fn Dispute.extend_to(edit self, probe: Probe) {
  claim @first == old @first and @last == probe
  claim (@causes is none) == (old @causes is none)
  claim if @causes is not none {
    every fault: Fault {
      blames(@causes, fault) == (blames(old @causes, fault) or blames(probe.causes, fault))
    }
  }

  @last = probe
  if edit @causes is some(known) and probe.causes is some(more) {
    for fault in more { known.push_unique(fault) }
  }
}

// Asks the old function about each exposure.
pub fn compare(terms: Terms, exposures: [Exposure]) -> List<Probe> {
  claim if succeeds { result.map(probe => probe.exposure) == exposures }
  claim if succeeds {
    every probe in result { probe.is_of(terms) }
  }

  answers = legacy.ask(faults.legacy_inputs(terms), exposures)
  var probes = List<Probe>()
  for at, exposure in exposures {
    probes.push(Probe {
      exposure,
      agreed: terms.movement(exposure),
      old_answer: answers[at],
      causes: faults.causes(terms, exposure, answers[at]),
    })
  }

  probes
}

// Returns true if two disputed probes can be reported as one range.
fn can_join(low: Probe, high: Probe) -> Bool {
  // A range ends where the causes change only if that leaves no exposure out.
  if high.exposure == low.exposure + cent { return low.causes == high.causes }

  // Nothing can be inferred about a function that doesn't behave as it's known to.
  if low.causes is none or high.causes is none { return false }

  // Neither answer falls as the exposure rises. So if one ends below where the other starts, they
  // can't meet in between.
  high.old_answer < low.agreed or high.agreed < low.old_answer
}

proof fn joining_hides_no_agreement(terms: Terms, low: Probe, high: Probe) {
  require low.is_of(terms), high.is_of(terms), low.is_disputed(), high.is_disputed()
  require can_join(low, high), low.causes is not none

  claim differ_throughout(terms, low.exposure, high.exposure)

  prove every exposure: Exposure {
    if low.exposure <= exposure <= high.exposure {
      terms.movement(exposure) != faults.replay(terms, exposure, Fault.all)
    }
  } by {
    // Each answer at this exposure lies between its answers at the two probes.
    margin.more_exposure_never_calls_less(terms, low.exposure, exposure)
    margin.more_exposure_never_calls_less(terms, exposure, high.exposure)
    faults.faults_keep_answers_in_order(terms, low.exposure, exposure)
    faults.faults_keep_answers_in_order(terms, exposure, high.exposure)
  }
}

// The probes have to be in rising order of exposure.
pub fn disputes(probes: [Probe]) -> List<Dispute> {
  claim result.is_empty() == probes.all(probe => not probe.is_disputed())
  claim every dispute in result { dispute.first.is_disputed() and dispute.last.is_disputed() }

  // The two differ at every cent of a range. If it has causes, that's inferred from the known
  // faults. If it has none, nothing is inferred.
  claim every terms: Terms {
    if probes.all(probe => probe.is_of(terms)) {
      every dispute in result {
        if dispute.causes is not none {
          differ_throughout(terms, dispute.first.exposure, dispute.last.exposure)
        }
      }
    }
  }

  claim every dispute in result {
    if dispute.causes is none {
      seen_to_differ(probes, dispute.first.exposure, dispute.last.exposure)
    }
  }

  // A range runs from one probe to another, and no disputed probe is left out.
  claim every dispute in result { probes.has(dispute.first) and probes.has(dispute.last) }
  claim if are_rising(probes) {
    every probe in probes {
      (probe.agreed != probe.old_answer) == result.any(dispute => dispute.includes(probe))
    }
  }

  // A range has the causes of all its probes, and no others.
  claim if are_rising(probes) {
    every dispute in result {
      every fault: Fault {
        blames(dispute.causes, fault)
          == probes.any(probe => dispute.includes(probe) and blames(probe.causes, fault))
      }
    }
  }

  var found = List<Dispute>()
  for at, probe in probes {
    invariant if at > 0 and probes[at - 1].is_disputed() {
      found.size > 0 and found[found.size - 1].last == probes[at - 1]
    }

    invariant every dispute in found { (dispute.causes is none) == (dispute.last.causes is none) }

    if not probe.is_disputed() { continue }
    if at > 0 and probes[at - 1].is_disputed() and can_join(probes[at - 1], probe) {
      prove every terms: Terms {
        if probes[at - 1].is_of(terms) and probe.is_of(terms) and probe.causes is not none {
          differ_throughout(terms, probes[at - 1].exposure, probe.exposure)
        }
      } by {
        joining_hides_no_agreement(terms, probes[at - 1], probe)
      }

      found[found.size - 1].extend_to(probe)
    } else {
      found.push(Dispute { first: probe, last: probe, causes: probe.causes })
    }
  }

  found
}

pub fn around_boundaries(terms: Terms) -> List<Probe> {
  claim if succeeds {
    are_rising(result) and result.all(probe => probe.is_of(terms))
  }

  compare(terms, boundaries.probe_points(terms))
}

// Returns true if there may be more disputes like these, at multiples that weren't probed.
pub fn may_repeat(found: [Dispute]) -> Bool {
  found.any(dispute => dispute.causes is some(causes) and causes.has(:delivery_rounding))
}
