// Reads a book, which is a JSON list of agreements that each declare their steps.
import json { Json }
import ./agreement { Agreement, Party }
import ./collateral { Discounts, Holdings }
import ./margin { Threshold }
import ./money { Amount, Exposure, Rounding }
import ./names { Name, print_alike, printed }
import ./ratings { Band, Rating, Schedule }

// An agreement as it's written in a book's JSON.
data WrittenAgreement is Json {
  name: Name,
  currency: Name,
  exposure: Exposure,
  a: WrittenParty,
  b: WrittenParty,
  steps: List<Step>,
}

data WrittenParty { name: Name, rating: Rating?, holds: Holdings = [], awaiting: Amount = 0 }
  where collateral.is_within_limit(holds, awaiting),
    "holds and awaiting must add up to at most 1000000000000000.00"

type Step =
  | independent_amount(Amounts)
  | threshold(Thresholds)
  | collateral(Eligibility)
  | minimum(Amounts)
  | rounding(Roundings)

Step is Json { tag = :member("step") }

data Amounts { a: Amount, b: Amount }
data Thresholds { a: WrittenSchedule, b: WrittenSchedule }
data WrittenSchedule { base: Threshold, by_rating: Map<Rating, Threshold> = Map() }
data Eligibility { a: Discounts, b: Discounts }
data Roundings { deliveries: Rounding, returns: Rounding }

// Steps have to be declared in the order of their stages. Within a stage, either may come first.
table StepKind       | stage: Int {
  independent_amount | 1
  threshold          | 1
  collateral         | 2
  minimum            | 3
  rounding           | 4
}

table Step.kind(self) -> StepKind {
  :independent_amount(_) => :independent_amount
  :threshold(_)          => :threshold
  :collateral(_)         => :collateral
  :minimum(_)            => :minimum
  :rounding(_)           => :rounding
}

// The place is an agreement's name or a path in the JSON. It's empty for the book as a whole.
pub data Invalid { place: Text, reason: LogLine }

pub fn parse(source: [u8]) -> List<Agreement> {
  // In an accepted book, a downgrade never raises a threshold.
  claim if succeeds {
    every accepted in result {
      accepted.a.threshold.never_rises() and accepted.b.threshold.never_rises()
    }
  }

  // No two agreements' names are printed alike.
  claim if succeeds {
    every later in 0..result.size {
      every earlier in 0..later { not print_alike(result[earlier].name, result[later].name) }
    }
  }

  // If a book has several mistakes, the order of the checks here and in `agreement` decides which
  // is reported.
  book = decode(source)
  check_names(book)
  book.map(written => written.agreement())
}

// Refuses text that isn't a list of agreements, or has a value that its type doesn't allow.
fn decode(source: [u8]) -> List<WrittenAgreement> {
  json.decode_strict<List<WrittenAgreement>>(source) catch e {
    reason = if is_exposure_too_long(e) { money.exposure_misfit } else { e.reason }
    fail Invalid { place: e.path, reason }
  }
}

// An exposure that's over the limit has to be refused with its range. But a number that's too long
// for Money never reaches Exposure's test, and json only says that it's out of range. No other part
// of the error tells that from too many decimal places, so this goes by its words.
fn is_exposure_too_long(mistake: json.Error) -> Bool {
  mistake.path.cut('.').1 == "exposure" and "{mistake.reason}" == "is out of range"
}

// Refuses an agreement whose name is printed as an earlier one's is.
fn check_names(book: [WrittenAgreement]) {
  claim if succeeds {
    every later in 0..book.size {
      every earlier in 0..later { not print_alike(book[earlier].name, book[later].name) }
    }
  }

  var printed_names = Set<Text>()
  for at, written in book {
    invariant every done in book[..at] { printed_names.has(printed(done.name)) }
    invariant every later in 0..at {
      every earlier in 0..later { not print_alike(book[earlier].name, book[later].name) }
    }

    name = printed(written.name)
    if printed_names.has(name) { fail written.invalid("another agreement has the same name") }
    printed_names.add(name)
  }
}

fn WrittenAgreement.invalid(self, reason: LogLine) -> Invalid { Invalid { place: @name, reason } }

// The order that steps may be declared in, stated apart from the table of stages.
spec fn may_precede(earlier: Step, later: Step) -> Bool {
  match earlier {
    :independent_amount(_) => later is not :independent_amount(_)
    :threshold(_) => later is not :threshold(_)
    :collateral(_) => later is :minimum(_) | :rounding(_)
    :minimum(_) => later is :rounding(_)
    :rounding(_) => false
  }
}

spec fn are_in_order(steps: [Step]) -> Bool {
  every later in 0..steps.size {
    every earlier in 0..later { may_precede(steps[earlier], steps[later]) }
  }
}

fn WrittenAgreement.check_steps(self) {
  claim succeeds == (are_in_order(@steps) and @steps.any(step => step is :collateral(_)))

  kinds = @steps.map(step => step.kind())
  for at, kind in kinds {
    if kinds[..at].has(kind) { fail @invalid("the {kind} step is declared twice") }
    if kinds[..at].first_where(earlier => earlier.stage > kind.stage) is some(early) {
      fail @invalid("the {kind} step has to come before the {early} step")
    }
  }

  if not kinds.has(:collateral) { fail @invalid("it needs a collateral step") }
}

// This is inline so that the names needn't be compared again as the Agreement is made.
inline fn WrittenAgreement.check_parties(self) {
  if print_alike(@a.name, @b.name) { fail @invalid("both parties have the same name") }
}

fn WrittenAgreement.check_thresholds(self, a: Schedule, b: Schedule) {
  if a.rises() or b.rises() { fail @invalid("a threshold can't rise as the rating falls") }
}

spec fn WrittenSchedule.is_read_as(self, schedule: Schedule) -> Bool {
  schedule.base == @base
    and schedule.bands.all(band => @by_rating.get(band.floor) == band.threshold)
    and every floor, threshold in @by_rating { schedule.bands.has(Band { floor, threshold }) }
}

spec fn WrittenParty.is_read_as(self, party: Party) -> Bool {
  party.name == @name
    and party.rating == @rating
    and party.holds == @holds
    and party.awaiting == @awaiting
}

// Returns true if the agreement has this step's terms, each for its own party or kind of transfer.
spec fn has_terms_of(agreement: Agreement, step: Step) -> Bool {
  match step {
    :independent_amount(amounts) =>
      agreement.a.independent_amount == amounts.a and agreement.b.independent_amount == amounts.b
    :threshold(thresholds) => thresholds.a.is_read_as(agreement.a.threshold)
      and thresholds.b.is_read_as(agreement.b.threshold)
    :collateral(eligibility) => identical(agreement.a.may_give, eligibility.a)
      and identical(agreement.b.may_give, eligibility.b)
    :minimum(minimums) => agreement.a.minimum == minimums.a and agreement.b.minimum == minimums.b
    :rounding(roundings) => agreement.delivery_rounding == roundings.deliveries
      and agreement.return_rounding == roundings.returns
  }
}

// Returns the agreement that's written, unless one of the checks refuses it.
fn WrittenAgreement.agreement(self) -> Agreement {
  claim succeeds
    == (are_in_order(@steps)
      and @steps.any(step => step is :collateral(_))
      and not print_alike(@a.name, @b.name)
      and every step in @steps {
        if step is :threshold(thresholds) {
          thresholds.a.schedule().never_rises() and thresholds.b.schedule().never_rises()
        }
      })

  claim if succeeds {
    result.a.threshold.never_rises() and result.b.threshold.never_rises()
  }

  // A call can always say what it's for, and in which currency.
  claim if succeeds { result.name == @name and result.currency == @currency }

  // The threshold is worked out first just if it's declared ahead of an independent amount.
  claim if succeeds {
    (result.order is :threshold_first) == any later in 0..@steps.size {
      @steps[later] is :independent_amount(_)
        and any earlier in 0..later { @steps[earlier] is :threshold(_) }
    }
  }

  // Every declared term and figure is kept, for its own party.
  claim if succeeds {
    every step in @steps { has_terms_of(result, step) }
  }

  claim if succeeds {
    result.exposure == @exposure and @a.is_read_as(result.a) and @b.is_read_as(result.b)
  }

  @check_steps()
  @check_parties()
  agreement = @copy_terms()
  @check_thresholds(agreement.a.threshold, agreement.b.threshold)
  agreement
}

// A step that isn't declared has no effect. This is inline so that the proofs above can read it.
inline fn WrittenAgreement.copy_terms(self) -> Agreement {
  require not print_alike(@a.name, @b.name)
  proved require are_in_order(@steps)

  var agreement = Agreement {
    name: @name,
    currency: @currency,
    exposure: @exposure,
    a: @a.party(),
    b: @b.party(),
  }

  if @steps is [:threshold(_), :independent_amount(_), ..] { agreement.order = :threshold_first }

  for at, step in @steps {
    invariant every done in @steps[..at] {
      if done is :threshold(thresholds) {
        agreement.a.threshold == thresholds.a.schedule()
          and agreement.b.threshold == thresholds.b.schedule()
      }
    }

    invariant @steps[..at].any(done => done is :threshold(_))
      or (agreement.a.threshold == Schedule {} and agreement.b.threshold == Schedule {})

    match step {
      :independent_amount(amounts) => {
        agreement.a.independent_amount = amounts.a
        agreement.b.independent_amount = amounts.b
      }
      :threshold(thresholds) => {
        agreement.a.threshold = thresholds.a.schedule()
        agreement.b.threshold = thresholds.b.schedule()
      }
      :collateral(eligibility) => {
        agreement.a.may_give = eligibility.a
        agreement.b.may_give = eligibility.b
      }
      :minimum(minimums) => {
        agreement.a.minimum = minimums.a
        agreement.b.minimum = minimums.b
      }
      :rounding(roundings) => {
        agreement.delivery_rounding = roundings.deliveries
        agreement.return_rounding = roundings.returns
      }
    }
  }

  agreement
}

fn WrittenParty.party(self) -> Party {
  Party { name: @name, rating: @rating, holds: @holds, awaiting: @awaiting }
}

fn WrittenSchedule.schedule(self) -> Schedule {
  claim @is_read_as(result)

  Schedule { base: @base, bands: @by_rating.map((floor, threshold) => Band { floor, threshold }) }
}
