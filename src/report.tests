// Checks the way from a book's text to the printed reports against the model.
import random
import ./book
import ./draft { Draft, book_of, holding, object, party, step }
import ./model { Deal, Leg, dollars }
import ./stock

fn printed_calls(deal: Deal) -> List<Text> {
  calls(book.parse(deal.book())[0]).lines().map(line => "{line}").sorted()
}

fn expected_call(leg: Leg) -> Text? {
  amount = leg.agreed()
  if amount == 0 { return none }
  if amount > 0 {
    return "x: {leg.giver.name} delivers USD {dollars(amount)} to {leg.holder.name}"
  }

  "x: {leg.holder.name} returns USD {dollars(-amount)} to {leg.giver.name}"
}

test "the printed calls match the model's, whichever party is written first" {
  var rng = random.new(1)
  for _ in 0..6000 {
    deal = model.random_deal(edit rng)
    var expected = deal.legs().filter_map(leg => expected_call(leg))
    if expected.is_empty() { expected.push("x: no transfer") }
    expected.sort()
    expect printed_calls(deal) == expected
    expect printed_calls(Deal { ..deal, a: deal.b, b: deal.a, exposure: -deal.exposure })
      == expected
  }
}

test "every line of the printed working matches the model's" {
  var rng = random.new(2)
  for _ in 0..2000 {
    deal = model.random_deal(edit rng)
    var expected = List<Text>()
    for leg in deal.legs() {
      expected += ["", "Collateral for {leg.holder.name}"]
      expected += leg.valuation_rows() + leg.agreed_rows()
    }

    expect model.rows(explanation(book.parse(deal.book())[0])) == expected + [""]
  }
}

// Each name as it's written in a book and as it's printed. A blank one mustn't be printed at all.
const odd_names: List<(Text, Text?)> = [
  ("", none),
  (` \t\u2003\u200b`, none),
  ("Alder", "Alder"),
  (`\u0041lder`, "Alder"),
  ("alder", "alder"),
  ("Alder ", "Alder "),
  (`Alder\n`, "Alder\u{fffd}"),
  (`Alder\t`, "Alder\u{fffd}"),
]

// Birch owes Alder 1.00, and neither may give anything.
const owing = Draft {
  name: "x",
  currency: "USD",
  exposure: "1",
  b: party("Birch"),
  steps: [step("collateral", `{}`, `{}`)],
}

test "a call names its agreement, its currency and two different parties, or its book is refused" {
  (name, currency, a, b) = (each(odd_names), each(odd_names), each(odd_names), each(odd_names))
  named = Draft { ..owing, name: name.0, currency: currency.0, a: party(a.0), b: party(b.0) }
  text = book_of([named])
  match (name.1, currency.1, a.1, b.1) {
    (some(title), some(unit), some(holder), some(giver)) if holder != giver =>
      expect calls(book.parse(text)[0]) == "{title}: {giver} delivers {unit} 1.00 to {holder}\n"
    else => expect book.parse(text) fails book.Invalid { .. }
  }
}

fn check_refused(source: Str, words: Str) {
  _ = book.parse(source) catch e {
    expect "{e.reason}".contains(words)
    return
  }

  panic("it was accepted")
}

test "each agreement's lines have a name of their own, or the book is refused" {
  (first, second) = (each(odd_names), each(odd_names))
  source = book_of([Draft { ..owing, name: first.0 }, owing, Draft { ..owing, name: second.0 }])
  match (first.1, second.1) {
    (some(one), some(other)) if one != other => expect book.parse(source)
        .map(agreement => calls(agreement))
      == [one, "x", other].map(title => "{title}: Birch delivers USD 1.00 to Alder\n")
    (some(_), some(_)) => check_refused(source, "same name")
    else => check_refused(source, "blank")
  }
}

test "a warning names its asset, or the book is refused" {
  (written, shown) = each(odd_names)
  holder = party("Alder", holds: [holding(written, "0.01")])
  source = book_of([
    each(Draft { ..owing, a: holder }, Draft { ..owing, exposure: "-1", a: owing.b, b: holder }),
  ])

  asset = shown else return check_refused(source, "blank")
  expect warnings(book.parse(source)[0])
    == ["x: Alder holds {asset} worth USD 0.01, which is ineligible"]
}

test "a choice names its asset, or the book is refused" {
  (written, shown) = each(odd_names)
  may_give = object([(written, "0")])
  swapped = Draft { ..owing, exposure: "-1", a: owing.b, b: owing.a }
  source = book_of([
    each(
      Draft { ..owing, steps: [step("collateral", `{}`, may_give)] },
      Draft { ..swapped, steps: [step("collateral", may_give, `{}`)] },
    ),
  ])

  asset = shown else return check_refused(source, "blank")
  agreements = book.parse(source)
  var free = stock.Stock([])
  expect settled_calls(agreements[0], settlement.settle(agreements, edit free)[0])
    == "x: Birch delivers USD 1.00 to Alder\n  choice: {asset} worth 1.00\n"
}
