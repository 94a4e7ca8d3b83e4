// Chooses the exposures at which to compare the old function with the agreement.
import ./faults { Fault }
import ./margin { Terms }
import ./money { Exposure, Money, cent, max_amount }

// A stretch is a run of exposures over which neither answer changes. Rounding makes endless
// stretches, so only this many are probed on each side of a boundary.
const stretches_per_side = 2

// Returns the exposures to probe, in rising order.
pub fn probe_points(terms: Terms) -> List<Exposure> {
  claim every later in 0..result.size {
    every earlier in 0..later { result[earlier] < result[later] }
  }

  var points = List<Money>()
  for boundary in boundaries(terms) {
    // The change comes just before the boundary, so these are two cents on each side of it.
    points += [boundary - cent * 2, boundary - cent, boundary, boundary + cent]
    var below: Money = boundary - cent, above: Money = boundary
    for _ in 0..stretches_per_side {
      if Exposure.of(below) is some(exposure) {
        (low, high) = stretch_around(terms, exposure)
        points += [low, high]
        below = low - cent
      }

      if Exposure.of(above) is some(exposure) {
        (low, high) = stretch_around(terms, exposure)
        points += [low, high]
        above = high + cent
      }
    }
  }

  var exposures = points.filter_map(point => Exposure.of(point))
  exposures.sort()
  exposures.dedup()
  exposures
}

// Returns the exposures at which either calculation starts to behave differently.
fn boundaries(terms: Terms) -> List<Exposure> {
  var found: List<Exposure> = [0]
  found += boundaries_with(terms, []) + boundaries_with(terms, Fault.all)
  found.sort()
  found.dedup()
  found
}

// The largest exposure stands in for a boundary that's never reached, since a dispute that would
// have ended at that boundary ends there.
fn boundaries_with(terms: Terms, present: [Fault]) -> List<Exposure> {
  understood = faults.misread(terms, present)
  least_required = understood.required(-max_amount)
  least_moved = faults.replay(terms, -max_amount, present)
  agreed_under_threshold = terms.movement(-max_amount)
  [
    // The threshold is passed, and the unrounded amount passes each minimum and zero.
    lowest_exposure(at => understood.required(at) > least_required),
    lowest_exposure(at => understood.unrounded(at) > -understood.returns.minimum),
    lowest_exposure(at => understood.unrounded(at) > 0),
    lowest_exposure(at => understood.unrounded(at) >= understood.deliveries.minimum),

    // The answer first changes, stops exceeding what's held, stops being a return, and becomes a
    // delivery. Rounding can put these some way from the boundaries above.
    lowest_exposure(at => faults.replay(terms, at, present) > least_moved),
    lowest_exposure(at => faults.replay(terms, at, present) >= -terms.held),
    lowest_exposure(at => faults.replay(terms, at, present) >= 0),
    lowest_exposure(at => faults.replay(terms, at, present) > 0),

    // With the threshold first, the agreement's answer stands still while the old one rises. Their
    // dispute is in two ranges, which end either side of where the old answer passes it.
    lowest_exposure(at => faults.replay(terms, at, present) > agreed_under_threshold),
  ].map(boundary => boundary else max_amount)
}

// Neither answer falls as the exposure rises, so their sum changes whenever either of them does.
fn both_answers(terms: Terms, exposure: Exposure) -> Money {
  terms.movement(exposure) + faults.replay(terms, exposure, Fault.all)
}

// Returns the first and last exposures of the stretch that this one is in.
fn stretch_around(terms: Terms, exposure: Exposure) -> (Money, Money) {
  level = both_answers(terms, exposure)
  low = lowest_exposure(at => both_answers(terms, at) >= level)
    else panic("the exposure itself is at that level")
  next = lowest_exposure(at => both_answers(terms, at) > level) else return (low, max_amount)
  (low, next - cent)
}

// Searches by halves, so once `is_reached` is true it has to stay true for all larger exposures.
fn lowest_exposure(is_reached: fn(Exposure) -> Bool) -> Exposure? {
  if not is_reached(max_amount) { return none }
  var low: Exposure = -max_amount, high: Exposure = max_amount
  while low < high {
    middle = low + (high - low).div(2, :down)
    if is_reached(middle) { high = middle } else { low = middle + cent }
  }

  low
}
