// Checks the way from a book's text to the printed calls against a model. The model counts in
// whole cents, and calls nothing of the program's.
import random
import ./book

data Firm {
  name: Text,
  rating: Int,  // This is a position in `grades`, and is past the end if the firm is unrated.
  threshold_from_a: Int,
  threshold_from_bbb: Int,
  base_threshold: Int,
  independent_amount: Int,
  minimum: Int,
  bond_discount: Int,  // This is the percentage off the bonds that the firm gives.
  cash: Int,
  bonds: Int,
  shares: Int,  // These are never eligible.
}

data Rule { direction: Text, multiple: Int }

data Deal {
  exposure: Int,
  a: Firm,
  b: Firm,
  is_threshold_first: Bool,
  deliveries: Rule,
  returns: Rule,
}

const grades: List<Text> = ["AA", "A", "A-", "BBB", "BBB-"]
const directions: List<Text> = ["up", "down", "nearest"]

fn random_firm(edit rng: random.Rng, name: Str) -> Firm {
  Firm {
    name,
    rating: rng.below(grades.size + 1),
    threshold_from_a: rng.below(40),
    threshold_from_bbb: rng.below(40),
    base_threshold: rng.below(40),
    independent_amount: rng.below(30),
    minimum: rng.below(25),
    bond_discount: rng.below(101),
    cash: rng.below(20),
    bonds: rng.below(40),
    shares: rng.below(40),
  }
}

fn random_rule(edit rng: random.Rng) -> Rule {
  Rule { direction: directions[rng.below(3)], multiple: 1 + rng.below(12) }
}

fn random_deal(edit rng: random.Rng) -> Deal {
  Deal {
    exposure: rng.below(241) - 120,
    a: random_firm(edit rng, "Alder"),
    b: random_firm(edit rng, "Birch"),
    is_threshold_first: rng.below(2) == 0,
    deliveries: random_rule(edit rng),
    returns: random_rule(edit rng),
  }
}

fn dollars(cents: Int) -> Text {
  "{if cents < 0 { "-" } else { "" }}{cents.abs() / 100}.{(cents.abs() % 100).zero_pad(2)}"
}

// The text below has < > and ' in place of JSON's braces and quotes.
fn Firm.party(self) -> Text {
  rating = if grades.get(@rating) is some(grade) { "'{grade}'" } else { "null" }
  holds = [("cash", @cash), ("share", @shares), ("bond", @bonds)].map(
    ((asset, cents)) => "<'asset': '{asset}', 'market_value': {dollars(cents)}>"
  )
  "<'name': '{@name}', 'rating': {rating}, 'holds': [{holds.join(", ")}]>"
}

fn Firm.schedule(self) -> Text {
  bands = "<'BBB': {dollars(@threshold_from_bbb)}, 'A': {dollars(@threshold_from_a)}>"
  "<'base': {dollars(@base_threshold)}, 'by_rating': {bands}>"
}

fn Rule.rounding(self) -> Text {
  "<'direction': '{@direction}', 'multiple': {dollars(@multiple)}>"
}

fn Deal.step(self, name: Str, term: fn(Firm) -> Text) -> Text {
  "<'step': '{name}', 'a': {term(@a)}, 'b': {term(@b)}>"
}

fn Deal.printed_calls(self) -> List<Text> {
  var steps: List<Text> = [
    @step("independent_amount", firm => dollars(firm.independent_amount)),
    @step("threshold", firm => firm.schedule()),
    @step("collateral", firm => "<'cash': 0, 'bond': {firm.bond_discount}>"),
    @step("minimum", firm => dollars(firm.minimum)),
    "<'step': 'rounding', 'deliveries': {@deliveries.rounding()}, 'returns': {@returns.rounding()}>",
  ]

  if @is_threshold_first { steps.swap(0, 1) }
  source = "[<'name': 'x', 'currency': 'USD', 'exposure': {dollars(@exposure)}, "
    + "'a': {@a.party()}, 'b': {@b.party()}, 'steps': [{steps.join(", ")}]>]"
  agreements = book.parse(source.replace("<", `{`).replace(">", `}`).replace("'", `"`))
  calls(agreements[0]).lines().map(line => "{line}").sorted()
}

fn Rule.round(self, cents: Int) -> Int {
  var below = 0
  while below + @multiple <= cents { below += @multiple }
  above = if below == cents { below } else { below + @multiple }
  if @direction == "nearest" {
    return if cents - below < above - cents { below } else { above }
  }

  if @direction == "up" { above } else { below }
}

fn Deal.expected_call(self, holder: Firm, giver: Firm, exposure: Int) -> Text? {
  threshold = match giver.rating {
    0 | 1 => giver.threshold_from_a
    2 | 3 => giver.threshold_from_bbb
    else => giver.base_threshold
  }

  var owed = exposure - threshold
  if @is_threshold_first and owed < 0 { owed = 0 }
  owed = max(owed + giver.independent_amount - holder.independent_amount, 0)
  held = holder.cash + holder.bonds * (100 - giver.bond_discount) / 100

  if owed > held {
    amount = @deliveries.round(owed - held)
    if owed - held < giver.minimum or amount == 0 { return none }
    return "x: {giver.name} delivers USD {dollars(amount)} to {holder.name}"
  }

  amount = min(@returns.round(held - owed), held)
  if held - owed < holder.minimum or amount == 0 { return none }
  "x: {holder.name} returns USD {dollars(amount)} to {giver.name}"
}

test "the printed calls match the model's, whichever party is written first" {
  var rng = random.new(1)
  for _ in 0..3000 {
    deal = random_deal(edit rng)
    var expected = [
      deal.expected_call(deal.a, deal.b, deal.exposure),
      deal.expected_call(deal.b, deal.a, -deal.exposure),
    ].filter_map(call => call)

    if expected.is_empty() { expected.push("x: no transfer") }
    expected.sort()
    expect deal.printed_calls() == expected
    expect Deal { ..deal, a: deal.b, b: deal.a, exposure: -deal.exposure }.printed_calls()
      == expected
  }
}
