// Checks the way from a book's text to the printed reports against the model.
import random
import ./book
import ./model { Deal, Leg, dollars }

fn printed_calls(deal: Deal) -> List<Text> {
  calls(book.parse(deal.book())[0]).lines().map(line => "{line}").sorted()
}

fn expected_call(leg: Leg) -> Text? {
  amount = leg.agreed()
  if amount == 0 { return none }
  if amount > 0 {
    return "x: {leg.giver.name} delivers USD {dollars(amount)} to {leg.holder.name}"
  }

  "x: {leg.holder.name} returns USD {dollars(-amount)} to {leg.giver.name}"
}

test "the printed calls match the model's, whichever party is written first" {
  var rng = random.new(1)
  for _ in 0..6000 {
    deal = model.random_deal(edit rng)
    var expected = deal.legs().filter_map(leg => expected_call(leg))
    if expected.is_empty() { expected.push("x: no transfer") }
    expected.sort()
    expect printed_calls(deal) == expected
    expect printed_calls(Deal { ..deal, a: deal.b, b: deal.a, exposure: -deal.exposure })
      == expected
  }
}

test "every line of the printed working matches the model's" {
  var rng = random.new(2)
  for _ in 0..2000 {
    deal = model.random_deal(edit rng)
    var expected = List<Text>()
    for leg in deal.legs() {
      expected += ["", "Collateral for {leg.holder.name}"]
      expected += leg.valuation_rows() + leg.agreed_rows()
    }

    expect model.rows(explanation(book.parse(deal.book())[0])) == expected + [""]
  }
}

// Each name as it's written in a book and as it's printed. A blank one mustn't be printed at all.
const names: List<(Text, Text?)> = [
  ("", none),
  (` \t\u2003\u200b`, none),
  ("Alder", "Alder"),
  (`\u0041lder`, "Alder"),
  ("alder", "alder"),
  ("Alder ", "Alder "),
  (`Alder\n`, "Alder\u{fffd}"),
  (`Alder\t`, "Alder\u{fffd}"),
]

test "a call names its agreement, its currency and two different parties, or its book is refused" {
  (name, currency, a, b) = (each(names), each(names), each(names), each(names))
  source = "[\{'name': '{name.0}', 'currency': '{currency.0}', 'exposure': 1, "
    + "'a': \{'name': '{a.0}'}, 'b': \{'name': '{b.0}'}, "
    + "'steps': [\{'step': 'collateral', 'a': \{}, 'b': \{}}]}]"
  text = source.replace("'", `"`)
  match (name.1, currency.1, a.1, b.1) {
    (some(title), some(unit), some(holder), some(giver)) if holder != giver =>
      expect calls(book.parse(text)[0]) == "{title}: {giver} delivers {unit} 1.00 to {holder}\n"
    else => expect book.parse(text) fails book.Invalid { .. }
  }
}
