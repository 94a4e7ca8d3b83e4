// Reads a book, which is a JSON list of agreements that each declare their steps.
import json { Json }
import ./agreement { Agreement, Party }
import ./collateral { Discounts, Holdings }
import ./margin { Threshold }
import ./money { Amount, Exposure, Rounding }
import ./ratings { Band, Rating, Schedule }

data Entry is Json {
  name: Text,
  currency: Text,
  exposure: Exposure,
  a: PartyEntry,
  b: PartyEntry,
  steps: List<Step>,
}

data PartyEntry { name: Text, rating: Rating?, holds: Holdings = [] }

type Step =
  | independent_amount(Amounts)
  | threshold(Thresholds)
  | collateral(Eligibility)
  | minimum(Amounts)
  | rounding(Roundings)

Step is Json { tag = :member("step") }

data Amounts { a: Amount, b: Amount }
data Thresholds { a: ScheduleEntry, b: ScheduleEntry }
data ScheduleEntry { base: Threshold, by_rating: Map<Rating, Threshold> = Map() }
data Eligibility { a: Discounts, b: Discounts }
data Roundings { deliveries: Rounding, returns: Rounding }

// Steps have to be declared in the order of their stages. Within a stage, either may come first.
table StepKind       | stage: Int {
  independent_amount | 1
  threshold          | 1
  collateral         | 2
  minimum            | 3
  rounding           | 4
}

table Step.kind(self) -> StepKind {
  :independent_amount(_) => :independent_amount
  :threshold(_)          => :threshold
  :collateral(_)         => :collateral
  :minimum(_)            => :minimum
  :rounding(_)           => :rounding
}

// The place is an agreement's name or a path in the JSON. It's empty for the book as a whole.
pub data Invalid { place: Text, reason: LogLine }

pub fn parse(source: [u8]) -> List<Agreement> {
  entries = json.decode_strict<List<Entry>>(source) catch e {
    fail Invalid { place: e.path, reason: e.reason }
  }

  var names = Set<Text>()
  for entry in entries {
    if names.has(entry.name) { fail entry.invalid("another agreement has the same name") }
    names.add(entry.name)
  }

  entries.map(entry => entry.agreement())
}

fn Entry.invalid(self, reason: LogLine) -> Invalid { Invalid { place: @name, reason } }

fn Entry.check_steps(self) {
  kinds = @steps.map(step => step.kind())
  for at, kind in kinds {
    if kinds[..at].has(kind) { fail @invalid("the {kind} step is declared twice") }
    if kinds[..at].first_where(earlier => earlier.stage > kind.stage) is some(early) {
      fail @invalid("the {kind} step has to come before the {early} step")
    }
  }

  if not kinds.has(:collateral) { fail @invalid("it needs a collateral step") }
}

// A step that isn't declared has no effect.
fn Entry.agreement(self) -> Agreement {
  @check_steps()

  var agreement = Agreement {
    name: @name,
    currency: @currency,
    exposure: @exposure,
    a: @a.party(),
    b: @b.party(),
  }

  if @steps is [:threshold(_), :independent_amount(_), ..] { agreement.order = :threshold_first }

  for step in @steps {
    match step {
      :independent_amount(amounts) => {
        agreement.a.independent_amount = amounts.a
        agreement.b.independent_amount = amounts.b
      }
      :threshold(thresholds) => {
        agreement.a.threshold = thresholds.a.schedule()
        agreement.b.threshold = thresholds.b.schedule()
      }
      :collateral(eligibility) => {
        agreement.a.may_give = eligibility.a
        agreement.b.may_give = eligibility.b
      }
      :minimum(minimums) => {
        agreement.a.minimum = minimums.a
        agreement.b.minimum = minimums.b
      }
      :rounding(roundings) => {
        agreement.delivery_rounding = roundings.deliveries
        agreement.return_rounding = roundings.returns
      }
    }
  }

  agreement
}

fn PartyEntry.party(self) -> Party { Party { name: @name, rating: @rating, holds: @holds } }

fn ScheduleEntry.schedule(self) -> Schedule {
  Schedule { base: @base, bands: @by_rating.map((floor, threshold) => Band { floor, threshold }) }
}
