// Probes a whole agreement: both of its legs, at each threshold that a rating could bring.
import ./agreement { Agreement, Side }
import ./margin { Terms }
import ./probe { Probe }
import ./ratings { Rating }

// One leg, while the giver has one of a run of ratings that share a threshold.
pub data Case {
  holder: Side,
  ratings: List<Rating?>,  // These are best first, and none is for an unrated giver.
  terms: Terms,
  probes: List<Probe>,  // These are around the boundaries.
  today: Probe?,        // This is at today's exposure, if the giver has one of the ratings today.
}

pub fn Case.is_disputed(self) -> Bool {
  @probes.any(each_probe => each_probe.is_disputed()) or (@today?.is_disputed() else false)
}

pub fn cases(agreement: Agreement) -> List<Case> {
  var scale = List<Rating?>()
  for rating in Rating.all { scale.push(rating) }
  scale.push(none)

  var found = List<Case>()
  for holder in Side.all {
    giver = agreement.party(holder.other())
    current = agreement.terms(holder)
    for band in scale.chunks_by(rating => giver.threshold.threshold_for(rating)) {
      terms = Terms { ..current, threshold: giver.threshold.threshold_for(band[0]) }
      today: Probe? = if band.has(giver.rating) {
        probe.compare(terms, [agreement.exposure_of(holder)])[0]
      } else {
        none
      }

      found.push(Case {
        holder,
        ratings: band,
        terms,
        probes: probe.around_boundaries(terms),
        today,
      })
    }
  }

  found
}
