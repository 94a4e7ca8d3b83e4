// A model to check the printed reports against. It counts in whole cents, and calls nothing of
// the program's.
import random
import ./draft { Draft }

pub data Firm {
  name: Text,
  rating: Int,  // This is a position in `grades`, and is past the end if the firm is unrated.
  threshold_from_a: Int?,  // This is none if it's unlimited.
  threshold_from_bbb: Int,
  base_threshold: Int,
  independent_amount: Int,
  minimum: Int,
  bond_discount: Int,  // This is the percentage off the bonds that the firm gives.
  cash: Int,
  bonds: Int,
  shares: Int,  // These are never eligible.
  awaiting: Int,
}

pub data Rule { direction: Text, multiple: Int }

pub data Deal {
  exposure: Int,
  a: Firm,
  b: Firm,
  is_threshold_first: Bool,
  deliveries: Rule,
  returns: Rule,
}

const grades: List<Text> = ["AA", "A", "A-", "BBB", "BBB-"]
const directions: List<Text> = ["up", "down", "nearest"]

fn random_firm(edit rng: random.Rng, name: Str) -> Firm {
  // A threshold can't rise as the rating falls.
  thresholds = List.filled_by(3, _ => rng.below(40)).sorted()
  Firm {
    name,
    rating: rng.below(grades.size + 1),
    threshold_from_a: if rng.below(6) == 0 { none } else { thresholds[2] },
    threshold_from_bbb: thresholds[1],
    base_threshold: thresholds[0],
    independent_amount: rng.below(30),
    minimum: rng.below(25),
    bond_discount: rng.below(101),
    cash: rng.below(20),
    bonds: rng.below(40),
    shares: rng.below(40),
    awaiting: if rng.below(2) == 0 { 0 } else { rng.below(40) },
  }
}

fn random_rule(edit rng: random.Rng) -> Rule {
  Rule { direction: directions[rng.below(3)], multiple: 1 + rng.below(12) }
}

pub fn random_deal(edit rng: random.Rng) -> Deal {
  Deal {
    exposure: rng.below(241) - 120,
    a: random_firm(edit rng, "Alder"),
    b: random_firm(edit rng, "Birch"),
    is_threshold_first: rng.below(2) == 0,
    deliveries: random_rule(edit rng),
    returns: random_rule(edit rng),
  }
}

pub fn dollars(cents: Int) -> Text {
  "{if cents < 0 { "-" } else { "" }}{cents.abs() / 100}.{(cents.abs() % 100).zero_pad(2)}"
}

fn Firm.party(self) -> Text {
  rating = if grades.get(@rating) is some(grade) { draft.quoted(grade) } else { "null" }
  holds = [("cash", @cash), ("share", @shares), ("bond", @bonds)].map(
    ((asset, cents)) => draft.holding(asset, dollars(cents))
  )
  draft.party(@name, rating, holds, dollars(@awaiting))
}

fn Firm.schedule(self) -> Text {
  from_a = if @threshold_from_a is some(cents) { dollars(cents) } else { `"unlimited"` }
  bands = draft.object([("BBB", dollars(@threshold_from_bbb)), ("A", from_a)])
  draft.schedule(dollars(@base_threshold), bands)
}

fn Rule.rounding(self) -> Text { draft.rounded(@direction, dollars(@multiple)) }

fn Deal.step(self, name: Str, term: fn(Firm) -> Text) -> Text {
  draft.step(name, term(@a), term(@b))
}

// Returns the text of a book that has just this deal.
pub fn Deal.book(self) -> Text {
  var steps: List<Text> = [
    @step("independent_amount", firm => dollars(firm.independent_amount)),
    @step("threshold", firm => firm.schedule()),
    @step("collateral", firm => draft.object([("cash", "0"), ("bond", "{firm.bond_discount}")])),
    @step("minimum", firm => dollars(firm.minimum)),
    draft.rounding_step(@deliveries.rounding(), @returns.rounding()),
  ]

  if @is_threshold_first { steps.swap(0, 1) }
  exposure = dollars(@exposure)
  draft.book_of([
    Draft { name: "x", currency: "USD", exposure, a: @a.party(), b: @b.party(), steps },
  ])
}

fn Rule.round(self, cents: Int) -> Int {
  var below = 0
  while below + @multiple <= cents { below += @multiple }
  above = if below == cents { below } else { below + @multiple }
  if @direction == "nearest" {
    return if cents - below < above - cents { below } else { above }
  }

  if @direction == "up" { above } else { below }
}

// The exposure is what the giver owes the holder.
pub data Leg { deal: Deal, holder: Firm, giver: Firm, exposure: Int }

pub fn Deal.legs(self) -> List<Leg> {
  [
    Leg { deal: self, holder: @a, giver: @b, exposure: @exposure },
    Leg { deal: self, holder: @b, giver: @a, exposure: -@exposure },
  ]
}

fn Leg.threshold(self) -> Int? {
  match @giver.rating {
    0 | 1 => @giver.threshold_from_a
    2 | 3 => @giver.threshold_from_bbb
    else => @giver.base_threshold
  }
}

// This goes by the order that's declared, even for the old function, which is given the same
// figure.
fn Leg.independent_amount(self) -> Int {
  if @deal.is_threshold_first and @holder.independent_amount > @giver.independent_amount {
    return 0
  }

  @giver.independent_amount - @holder.independent_amount
}

fn Leg.bond_value(self) -> Int { @holder.bonds * (100 - @giver.bond_discount) / 100 }
fn Leg.held(self) -> Int { @holder.cash + @bond_value() }
fn Leg.held_and_awaited(self) -> Int { @held() + @holder.awaiting }

fn Leg.owed(self, is_threshold_first: Bool) -> Int {
  threshold = @threshold() else {
    return if is_threshold_first { @independent_amount() } else { 0 }
  }

  var owed = @exposure - threshold
  if is_threshold_first and owed < 0 { owed = 0 }
  max(owed + @independent_amount(), 0)
}

// Returns the delivery that the agreement calls for, which is negative for a return.
pub fn Leg.agreed(self) -> Int {
  owed = @owed(@deal.is_threshold_first)
  both = @held_and_awaited()
  if owed > both {
    return if owed - both < @giver.minimum { 0 } else { @deal.deliveries.round(owed - both) }
  }

  if both - owed < @holder.minimum { 0 } else { -min(@deal.returns.round(both - owed), @held()) }
}

// Returns the lines of a report, with no indentation and with " | " between a table's cells.
pub fn rows(report: Str) -> List<Text> {
  report.lines().map(line => {
    line.split_text("  ")
      .filter(cell => not cell.is_blank())
      .map(cell => "{cell.trim()}")
      .join(" | ")
  })
}

pub fn movement_words(cents: Int) -> Text {
  if cents == 0 { return "nothing" }
  "{if cents > 0 { "deliver" } else { "return" }} {dollars(cents.abs())}"
}

pub fn Leg.threshold_words(self) -> Text {
  if @threshold() is some(cents) { dollars(cents) } else { "unlimited" }
}

// Returns the rows that say how the threshold was chosen and the holdings were valued.
pub fn Leg.valuation_rows(self) -> List<Text> {
  [
    "Rating of {@giver.name} | {grades.get(@giver.rating) else "unrated"}",
    "Holds cash worth {dollars(@holder.cash)}, less 0% | {dollars(@holder.cash)}",
    "Holds share worth {dollars(@holder.shares)}, ineligible | 0.00",
    "Holds bond worth {dollars(@holder.bonds)}, less {@giver.bond_discount}% | {dollars(@bond_value())}",
  ]
}

fn Leg.unrounded_rows(self, is_threshold_first: Bool) -> List<Text> {
  var steps: List<Text> = ["Less the threshold, stopping at zero | {@threshold_words()}"]
  if @independent_amount() != 0 {
    steps.push("Plus the net independent amount | {dollars(@independent_amount())}")
  }

  if not is_threshold_first { steps.reverse() }
  owed = @owed(is_threshold_first)
  steps.insert(0, "Exposure | {dollars(@exposure)}")
  steps += ["Collateral required | {dollars(owed)}", "Less the value held | {dollars(@held())}"]
  if @holder.awaiting != 0 {
    steps.push("Less the value awaited | {dollars(@holder.awaiting)}")
  }

  steps + ["Unrounded amount | {dollars(owed - @held_and_awaited())}"]
}

fn minimum_row(minimum: Int, cents: Int) -> Text {
  "Minimum, which {if cents < minimum { "isn't" } else { "is" }} met | {dollars(minimum)}"
}

fn Rule.rows(self, cents: Int) -> List<Text> {
  if @multiple == 1 { return [] }
  way = if @direction == "nearest" { "to the nearest" } else { "{@direction} to a" }
  ["Rounded {way} multiple of {dollars(@multiple)} | {dollars(@round(cents))}"]
}

pub fn Leg.agreed_rows(self) -> List<Text> {
  var lines = @unrounded_rows(@deal.is_threshold_first)
  unrounded = @owed(@deal.is_threshold_first) - @held_and_awaited()
  if unrounded > 0 {
    lines.push(minimum_row(@giver.minimum, unrounded))
    if unrounded >= @giver.minimum { lines += @deal.deliveries.rows(unrounded) }
  } else if unrounded < 0 {
    lines.push(minimum_row(@holder.minimum, -unrounded))
    if -unrounded >= @holder.minimum {
      lines += @deal.returns.rows(-unrounded)
      if @deal.returns.round(-unrounded) > @held() {
        lines.push("Limited to the value held | {dollars(@held())}")
      }
    }
  }

  lines + ["Result | {movement_words(@agreed())}"]
}

// The model's own list of what the old function does wrong, as a report words it.
pub table Fault     | title: Str {
  rounds_first      | "rounded before the minimum"
  threshold_last    | "threshold after the independent amount"
  delivery_minimum  | "delivery's minimum on a return"
  delivery_rounding | "delivery's rounding on a return"
  returns_too_much  | "returned more than is held"
}

// A set of faults has a bit for each, so that counting up to `all_faults` tries every set.
data Faults { bits: Int }

const all_faults = Faults { bits: (1 << Fault.all.size) - 1 }

fn Faults.has(self, fault: Fault) -> Bool { ((@bits >> Int(fault)) & 1) == 1 }

fn Faults.titles(self) -> List<Text> {
  Fault.all.filter(fault => @has(fault)).map(fault => "{fault.title}")
}

fn Leg.answer_with(self, faults: Faults) -> Int {
  is_threshold_first = @deal.is_threshold_first and not faults.has(:threshold_last)
  unrounded = @owed(is_threshold_first) - @held_and_awaited()
  is_delivery = unrounded > 0
  firm = if is_delivery or faults.has(:delivery_minimum) { @giver } else { @holder }
  rule = if is_delivery or faults.has(:delivery_rounding) {
    @deal.deliveries
  } else {
    @deal.returns
  }

  amount = rule.round(unrounded.abs())
  if (if faults.has(:rounds_first) { amount } else { unrounded.abs() }) < firm.minimum { return 0 }
  if is_delivery { return amount }
  if amount > @held() and not faults.has(:returns_too_much) { -@held() } else { -amount }
}

pub fn Leg.old_answer(self) -> Int { @answer_with(all_faults) }
pub fn Leg.is_disputed(self) -> Bool { @agreed() != @old_answer() }
pub fn Leg.at(self, exposure: Int) -> Leg { Leg { ..self, exposure } }

// Returns the fewest faults that give the old function's answer.
pub fn Leg.causes(self) -> List<Text> {
  var fewest = all_faults.titles()
  for bits in 0..all_faults.bits {
    faults = Faults { bits }
    titles = faults.titles()
    if titles.size < fewest.size and @answer_with(faults) == @old_answer() { fewest = titles }
  }

  fewest
}

// A leg as it would be with the giver at any of a run of ratings that share a threshold.
pub data Band { leg: Leg, heading: Text, is_today: Bool }

// These are the ends of each line of a firm's schedule. Line n has the grades 2n and 2n + 1.
const best_grades: List<Text> = ["AAA", "A-", "BBB-"]
const worst_grades: List<Text> = ["A", "BBB"]

fn Leg.rated(self, line: Int) -> Leg { Leg { ..self, giver: Firm { ..@giver, rating: line * 2 } } }

pub fn Leg.bands(self) -> List<Band> {
  lines: List<Int> = [0, 1, 2]
  lines.chunks_by(line => @rated(line).threshold()).map(run => {
    leg = @rated(run[0])
    is_today = run.has(@giver.rating / 2)
    var heading = "Collateral for {@holder.name}, threshold {leg.threshold_words()}"
    if run.size < lines.size {
      rest = if worst_grades.get(run[run.size - 1]) is some(worst) {
        "to {worst}"
      } else {
        "or worse, or unrated"
      }

      heading.add(" with {@giver.name} rated {best_grades[run[0]]} {rest}")
      if is_today { heading.add(" (as today)") }
    }

    Band { leg, heading, is_today }
  })
}

// The old function takes the threshold last, and then rounds and tests the minimum as for a
// delivery.
pub fn Leg.old_rows(self) -> List<Text> {
  var lines = @unrounded_rows(false)
  size = (@owed(false) - @held_and_awaited()).abs()
  if size > 0 {
    lines += @deal.deliveries.rows(size)
    lines.push(minimum_row(@giver.minimum, @deal.deliveries.round(size)))
  }

  lines + ["Result | {movement_words(@old_answer())}"]
}
