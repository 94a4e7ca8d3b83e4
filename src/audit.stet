// Probes a whole agreement: both of its legs, at each threshold that a rating could bring.
import ./agreement { Agreement, Side }
import ./faults { Fault }
import ./margin { Terms }
import ./money { Money }
import ./probe { Probe }
import ./ratings { Rating }

// One leg, while the giver has one of a run of ratings that share a threshold.
pub data Case {
  holder: Side,
  ratings: List<Rating?>,  // These are best first, and none is for an unrated giver.
  terms: Terms,
  probes: List<Probe>,  // These are around the boundaries.
  today: Probe?,        // This is at today's exposure, if the giver has one of the ratings today.
}

pub fn Case.is_disputed(self) -> Bool {
  @probes.any(each_probe => each_probe.is_disputed()) or (@today?.is_disputed() else false)
}

pub fn cases(agreement: Agreement) -> List<Case> {
  scale = all_or_none(Rating.all)
  var found = List<Case>()
  for holder in Side.all {
    giver = agreement.party(holder.other())
    current = agreement.terms(holder)
    for band in scale.chunks_by(rating => giver.threshold.threshold_for(rating)) {
      terms = Terms { ..current, threshold: giver.threshold.threshold_for(band[0]) }
      today: Probe? = if band.has(giver.rating) {
        probe.compare(terms, [agreement.exposure_of(holder)])[0]
      } else {
        none
      }

      found.push(Case {
        holder,
        ratings: band,
        terms,
        probes: probe.around_boundaries(terms),
        today,
      })
    }
  }

  found
}

// A disputed probe that's worth setting out in full.
pub data Example { case: read Case, probe: Probe, is_today: Bool }

// The best example has the fewest causes, then today's rating, and then the most money at stake.
fn Example.rank(self) -> (Int, Bool, Money, Money) {
  (@probe.causes?.size else 0, @case.today is none, -@probe.difference(), @probe.exposure.abs())
}

// A fault of none stands for an answer that the known faults don't explain.
fn Example.shows(self, fault: Fault?) -> Bool {
  causes = @probe.causes else return fault is none
  fault is some(known) and causes.has(known)
}

// Returns today's disputes, and then an example of each fault that those don't show.
pub fn examples(all_cases: [Case]) -> List<Example> {
  var chosen = List<Example>(), candidates = List<Example>()
  for case in all_cases {
    if case.today is some(today) and today.is_disputed() {
      chosen.push(Example { case, probe: today, is_today: true })
    }

    for candidate in case.probes {
      if candidate.is_disputed() {
        candidates.push(Example { case, probe: candidate, is_today: false })
      }
    }
  }

  for fault in all_or_none(Fault.all) {
    if chosen.any(example => example.shows(fault)) { continue }
    showing = candidates.filter(example => example.shows(fault))
    if showing.min_by(example => example.rank()) is some(best) { chosen.push(best) }
  }

  chosen
}

// Returns the items, followed by none.
fn all_or_none<T: Plain>(items: [T]) -> List<T?> {
  var all = List<T?>()
  for item in items { all.push(item) }
  all.push(none)
  all
}
