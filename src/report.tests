// Checks the way from a book's text to the printed reports against the model.
import random
import ./book
import ./model { Deal, Leg, dollars }

fn printed_calls(deal: Deal) -> List<Text> {
  calls(book.parse(deal.book())[0]).lines().map(line => "{line}").sorted()
}

fn expected_call(leg: Leg) -> Text? {
  amount = leg.agreed()
  if amount == 0 { return none }
  if amount > 0 {
    return "x: {leg.giver.name} delivers USD {dollars(amount)} to {leg.holder.name}"
  }

  "x: {leg.holder.name} returns USD {dollars(-amount)} to {leg.giver.name}"
}

test "the printed calls match the model's, whichever party is written first" {
  var rng = random.new(1)
  for _ in 0..3000 {
    deal = model.random_deal(edit rng)
    var expected = deal.legs().filter_map(leg => expected_call(leg))
    if expected.is_empty() { expected.push("x: no transfer") }
    expected.sort()
    expect printed_calls(deal) == expected
    expect printed_calls(Deal { ..deal, a: deal.b, b: deal.a, exposure: -deal.exposure })
      == expected
  }
}

test "every line of the printed working matches the model's" {
  var rng = random.new(2)
  for _ in 0..1000 {
    deal = model.random_deal(edit rng)
    var expected = List<Text>()
    for leg in deal.legs() {
      expected += ["", "Collateral for {leg.holder.name}"]
      expected += leg.valuation_rows() + leg.agreed_rows()
    }

    expect model.rows(explanation(book.parse(deal.book())[0])) == expected + [""]
  }
}
