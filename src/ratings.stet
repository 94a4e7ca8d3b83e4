// Credit ratings, and thresholds that are tied to them.
import ./margin { Threshold }

// The long-term scale of S&P and Fitch, best first.
pub table Rating | symbol: Str {
  aaa            | "AAA"
  aa_plus        | "AA+"
  aa             | "AA"
  aa_minus       | "AA-"
  a_plus         | "A+"
  a              | "A"
  a_minus        | "A-"
  bbb_plus       | "BBB+"
  bbb            | "BBB"
  bbb_minus      | "BBB-"
  bb_plus        | "BB+"
  bb             | "BB"
  bb_minus       | "BB-"
  b_plus         | "B+"
  b              | "B"
  b_minus        | "B-"
  ccc_plus       | "CCC+"
  ccc            | "CCC"
  ccc_minus      | "CCC-"
  cc             | "CC"
  c              | "C"
  d              | "D"
}

pub Rating is Shown {
  fn text(self) -> Text { @symbol }
}

pub Rating is FromText {
  misfit = "must be a rating from AAA to D, such as BBB+"

  fn read(text: Str) -> Rating? { Rating.all.first_where(rating => rating.symbol == text) }
}

pub fn Rating.is_at_least(self, floor: Rating) -> Bool { Int(self) <= Int(floor) }

// A band runs from its floor up to the next band. An unrated party is in none of them.
pub data Band { floor: Rating, threshold: Threshold }

// The bands may be in any order. The base is for a party that's in none, so a fixed threshold is
// a base with no bands.
pub data Schedule { base: Threshold = :limited(0), bands: List<Band> = [] }

pub fn Band.admits(self, rating: Rating?) -> Bool {
  // The claims on `threshold_for` use this function, so they rely on what it claims.
  claim result == match rating {
    some(rated) => Int(rated) <= Int(@floor)
    none => false
  }

  rating is some(rated) and rated.is_at_least(@floor)
}

pub fn Schedule.threshold_for(self, rating: Rating?) -> Threshold {
  // It's the threshold of the best band that the rating reaches, or else the base.
  claim if not @bands.any(band => band.admits(rating)) { result == @base }
  claim if @bands.any(band => band.admits(rating)) {
    any best in @bands {
      best.admits(rating) and result == best.threshold and every band in @bands {
        if band.admits(rating) { Int(best.floor) <= Int(band.floor) }
      }
    }
  }

  reached = @bands.filter(band => band.admits(rating))
  reached.min_by(band => Int(band.floor))?.threshold else @base
}

// Returns true if no rating gets a larger threshold than a better one does.
pub spec fn Schedule.never_rises(self) -> Bool {
  every better: Rating {
    every worse: Rating {
      if Int(better) < Int(worse) and @threshold_for(better) is :limited(before) {
        @threshold_for(worse) is :limited(after) and after <= before
      }
    }
  }
}

// Returns true if some rating gets a larger threshold than a better one does.
//
// Each rating gets either a band's threshold or, below every band, the base, which is then what D
// gets. So to compare each band with the worse bands and with D is to compare every pair of
// ratings.
pub fn Schedule.rises(self) -> Bool {
  claim if not result { @never_rises() }

  // Of two bands with one floor, only one is ever used, and the other could show a rise that no
  // rating gets. A book can't have such a pair, since its floors are the keys of a Map.
  claim if result and @has_distinct_floors() { not @never_rises() }

  // This is the base, unless there's a band for D. Then no rating gets the base.
  lowest = @threshold_for(:d)
  @bands.any(band => {
    lowest.exceeds(band.threshold)
      or @bands.any(
        other => not other.floor.is_at_least(band.floor) and other.threshold.exceeds(band.threshold)
      )
  })
}

pub spec fn Schedule.has_distinct_floors(self) -> Bool {
  every band in @bands {
    every other in @bands { band.floor != other.floor or band == other }
  }
}
