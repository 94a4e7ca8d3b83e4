// Checks the way from a book's text to the printed reports against the model.
import random
import ./book
import ./model { Deal, Leg, dollars }
import ./stock

fn printed_calls(deal: Deal) -> List<Text> {
  calls(book.parse(deal.book())[0]).lines().map(line => "{line}").sorted()
}

fn expected_call(leg: Leg) -> Text? {
  amount = leg.agreed()
  if amount == 0 { return none }
  if amount > 0 {
    return "x: {leg.giver.name} delivers USD {dollars(amount)} to {leg.holder.name}"
  }

  "x: {leg.holder.name} returns USD {dollars(-amount)} to {leg.giver.name}"
}

test "the printed calls match the model's, whichever party is written first" {
  var rng = random.new(1)
  for _ in 0..6000 {
    deal = model.random_deal(edit rng)
    var expected = deal.legs().filter_map(leg => expected_call(leg))
    if expected.is_empty() { expected.push("x: no transfer") }
    expected.sort()
    expect printed_calls(deal) == expected
    expect printed_calls(Deal { ..deal, a: deal.b, b: deal.a, exposure: -deal.exposure })
      == expected
  }
}

test "every line of the printed working matches the model's" {
  var rng = random.new(2)
  for _ in 0..2000 {
    deal = model.random_deal(edit rng)
    var expected = List<Text>()
    for leg in deal.legs() {
      expected += ["", "Collateral for {leg.holder.name}"]
      expected += leg.valuation_rows() + leg.agreed_rows()
    }

    expect model.rows(explanation(book.parse(deal.book())[0])) == expected + [""]
  }
}

// Each name as it's written in a book and as it's printed. A blank one mustn't be printed at all.
const names: List<(Text, Text?)> = [
  ("", none),
  (` \t\u2003\u200b`, none),
  ("Alder", "Alder"),
  (`\u0041lder`, "Alder"),
  ("alder", "alder"),
  ("Alder ", "Alder "),
  (`Alder\n`, "Alder\u{fffd}"),
  (`Alder\t`, "Alder\u{fffd}"),
]

test "a call names its agreement, its currency and two different parties, or its book is refused" {
  (name, currency, a, b) = (each(names), each(names), each(names), each(names))
  source = "[\{'name': '{name.0}', 'currency': '{currency.0}', 'exposure': 1, "
    + "'a': \{'name': '{a.0}'}, 'b': \{'name': '{b.0}'}, "
    + "'steps': [\{'step': 'collateral', 'a': \{}, 'b': \{}}]}]"
  text = source.replace("'", `"`)
  match (name.1, currency.1, a.1, b.1) {
    (some(title), some(unit), some(holder), some(giver)) if holder != giver =>
      expect calls(book.parse(text)[0]) == "{title}: {giver} delivers {unit} 1.00 to {holder}\n"
    else => expect book.parse(text) fails book.Invalid { .. }
  }
}

// Returns an agreement under which Birch owes 1.00. Its parts have ' in place of JSON's quotes.
fn entry(name: Str, holds: Str = "", may_give: Str = "", is_swapped: Bool = false) -> Text {
  (holder, giver) = if is_swapped { ("b", "a") } else { ("a", "b") }
  source = "\{'name': '{name}', 'currency': 'USD', 'exposure': {if is_swapped { -1 } else { 1 }}, "
    + "'{holder}': \{'name': 'Alder', 'holds': [{holds}]}, '{giver}': \{'name': 'Birch'}, "
    + "'steps': [\{'step': 'collateral', '{holder}': \{}, '{giver}': \{{may_give}}}]}"
  source.replace("'", `"`)
}

fn check_refused(source: Str, words: Str) {
  _ = book.parse(source) catch e {
    expect "{e.reason}".contains(words)
    return
  }

  panic("it was accepted")
}

test "each agreement's lines have a name of their own, or the book is refused" {
  (first, second) = (each(names), each(names))
  source = "[{entry(first.0)}, {entry("x")}, {entry(second.0)}]"
  match (first.1, second.1) {
    (some(one), some(other)) if one != other => expect book.parse(source)
        .map(agreement => calls(agreement))
      == [one, "x", other].map(title => "{title}: Birch delivers USD 1.00 to Alder\n")
    (some(_), some(_)) => check_refused(source, "same name")
    else => check_refused(source, "blank")
  }
}

test "a warning names its asset, or the book is refused" {
  (written, printed) = each(names)
  source =
    "[{entry("x", "\{'asset': '{written}', 'market_value': 0.01}", is_swapped: each(false, true))}]"
  asset = printed else return check_refused(source, "blank")
  expect warnings(book.parse(source)[0])
    == ["x: Alder holds {asset} worth USD 0.01, which is ineligible"]
}

test "a choice names its asset, or the book is refused" {
  (written, printed) = each(names)
  source = "[{entry("x", may_give: "'{written}': 0", is_swapped: each(false, true))}]"
  asset = printed else return check_refused(source, "blank")
  agreements = book.parse(source)
  var free = stock.Stock([])
  expect settled_calls(agreements[0], settlement.settle(agreements, edit free)[0])
    == "x: Birch delivers USD 1.00 to Alder\n  choice: {asset} worth 1.00\n"
}
