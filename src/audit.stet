// Probes a whole agreement: both of its legs, at each threshold that a rating could bring.
import ./agreement { Agreement, Side }
import ./faults { Fault }
import ./margin { Terms }
import ./money { Money }
import ./probe { Probe }
import ./ratings { Rating }

// One leg, while the giver has one of a run of ratings that share a threshold.
pub data Case {
  holder: Side,
  ratings: List<Rating?>,  // These are best first, and none is for an unrated giver.
  terms: Terms,
  probes: List<Probe>,  // These are around the boundaries.
  today: Probe?,        // This is at today's exposure, if the giver has one of the ratings today.
}

pub fn Case.is_disputed(self) -> Bool {
  claim result
    == (@probes.any(probed => probed.agreed != probed.old_answer)
      or (@today is some(today) and today.agreed != today.old_answer))

  @probes.any(each_probe => each_probe.is_disputed()) or (@today?.is_disputed() else false)
}

// Returns true if the case has the terms that the agreement gives at each of its ratings.
spec fn Case.is_of(self, agreement: Agreement) -> Bool {
  schedule = agreement.party(@holder.other()).threshold
  every rating in @ratings {
    @terms == Terms { ..agreement.terms(@holder), threshold: schedule.threshold_for(rating) }
  }
}

// This is what `probe.disputes` relies on.
spec fn Case.has_own_probes(self) -> Bool {
  probe.are_rising(@probes) and @probes.all(probed => probed.is_of(@terms))
}

spec fn covers(found: [Case], holder: Side, rating: Rating?) -> Bool {
  found.any(case => case.holder == holder and case.ratings.has(rating))
}

pub fn cases(agreement: Agreement) -> List<Case> {
  claim if succeeds {
    every case in result { case.is_of(agreement) and case.has_own_probes() }
  }

  // No rating of either party is left out.
  claim if succeeds {
    every holder: Side {
      every rating: Rating? { covers(result, holder, rating) }
    }
  }

  scale = all_or_none(Rating.all)
  var found = List<Case>()
  for side_at, holder in Side.all {
    invariant every side in Side.all[..side_at] {
      every rating in scale { covers(found, side, rating) }
    }

    giver = agreement.party(holder.other())
    current = agreement.terms(holder)
    bands = scale.chunks_by(rating => giver.threshold.threshold_for(rating))
    for band_at, band in bands {
      invariant every case in found { case.is_of(agreement) and case.has_own_probes() }
      invariant every side in Side.all[..side_at] {
        every rating in scale { covers(found, side, rating) }
      }

      invariant every done in bands[..band_at] {
        every rating in done { covers(found, holder, rating) }
      }

      terms = Terms { ..current, threshold: giver.threshold.threshold_for(band[0]) }
      today: Probe? = if band.has(giver.rating) {
        probe.compare(terms, [agreement.exposure_of(holder)])[0]
      } else {
        none
      }

      found.push(Case {
        holder,
        ratings: band,
        terms,
        probes: probe.around_boundaries(terms),
        today,
      })
    }
  }

  prove every rating in scale { covers(found, :a, rating) and covers(found, :b, rating) }
  found
}

// A disputed probe that's worth setting out in full.
pub data Example { case: read Case, probe: Probe, is_today: Bool }

// The best example has the fewest causes, then today's rating, and then the most money at stake.
fn Example.rank(self) -> (Int, Bool, Money, Money) {
  (@probe.causes?.size else 0, @case.today is none, -@probe.difference(), @probe.exposure.abs())
}

// A fault of none stands for an answer that the known faults don't explain.
fn Example.shows(self, fault: Fault?) -> Bool {
  causes = @probe.causes else return fault is none
  fault is some(known) and causes.has(known)
}

// Returns today's disputes, and then an example of each fault that those don't show.
pub fn examples(all_cases: [Case]) -> List<Example> {
  var chosen = List<Example>(), candidates = List<Example>()
  for case in all_cases {
    if case.today is some(today) and today.is_disputed() {
      chosen.push(Example { case, probe: today, is_today: true })
    }

    for candidate in case.probes {
      if candidate.is_disputed() {
        candidates.push(Example { case, probe: candidate, is_today: false })
      }
    }
  }

  for fault in all_or_none(Fault.all) {
    if chosen.any(example => example.shows(fault)) { continue }
    showing = candidates.filter(example => example.shows(fault))
    if showing.min_by(example => example.rank()) is some(best) { chosen.push(best) }
  }

  chosen
}

// Returns the items, followed by none.
fn all_or_none<T: Plain + Equal>(items: [T]) -> List<T?> {
  claim result.has(none) and every item in items { result.has(item) }

  var all = List<T?>()
  for item in items { all.push(item) }
  all.push(none)
  all
}
