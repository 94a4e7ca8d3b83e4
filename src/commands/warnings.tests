// The warnings of ineligible holdings, which `call` and `settle` print.
import server/scenarios { CommandResult, run_command }
import ../draft { Draft, holding, object, party, step }
import ../main { with_book }
import ../model
import ./scene { elm, write_book }

test "call warns of a holding that counts for nothing because it's misspelled" with scenarios {
  with_book(() => {
    a = party("Alder", holds: [holding("Cash", "1000000")])
    write_book([Draft { ..elm, exposure: "1000000", a }])
    expect run_command("call book.json") == CommandResult {
      stdout: "elm: Elm delivers USD 1,000,000.00 to Alder\n",
      stderr: "collateral: elm: Alder holds Cash worth USD 1,000,000.00, which is ineligible\n",
    }
  })
}

test "call warns of what the giver may not give, even if no transfer is due" with scenarios {
  with_book(() => {
    fir = Draft {
      name: "fir",
      exposure: "-97000",
      b: party("Fir", holds: [holding("gilt", "100000"), holding("equity", "40000")]),
      steps: [step("collateral", `{"gilt": 3}`, `{"equity": 15}`)],
    }

    write_book([elm, fir])
    expect run_command("call book.json") == CommandResult {
      stdout: "elm: Alder returns USD 900,000.00 to Elm\nfir: no transfer\n",
      stderr: "collateral: fir: Fir holds equity worth GBP 40,000.00, which is ineligible\n",
    }
  })
}

// There are few assets, so that a holding is often repeated, or is on just one party's list.
table Asset  | written: Str | printed: Str {
  cash       | "cash"       | "cash"
  misspelled | "Cash"       | "Cash"
  forged     | `a\nb\u001b` | "a\u{fffd}b\u{fffd}"
}

type Cents = Int where 0 <= it <= 2
type Discount = Int where 99 <= it <= 100

data DrawnParty { holds: List<(Asset, Cents)>, may_give: Map<Asset, Discount> }
data DrawnAgreement { a: DrawnParty, b: DrawnParty, exposure: i8 }

fn DrawnParty.party(self, name: Str) -> Text {
  party(name, holds: @holds.map(((asset, cents)) => holding(asset.written, model.dollars(cents))))
}

fn DrawnParty.discounts(self) -> Text {
  object(@may_give.map((asset, discount) => (asset.written, "{discount}")))
}

fn DrawnAgreement.draft(self, name: Str) -> Draft {
  Draft {
    name,
    currency: "EUR",
    exposure: model.dollars(@exposure),
    a: @a.party("Alder"),
    b: @b.party(`Bir\tch`),
    steps: [step("collateral", @a.discounts(), @b.discounts())],
  }
}

fn DrawnAgreement.warnings(self, name: Str) -> Text {
  var expected = ""
  for (holder_name, holder, giver) in [("Alder", @a, @b), ("Bir\u{fffd}ch", @b, @a)] {
    for (asset, cents) in holder.holds {
      if cents == 0 or giver.may_give.has(asset) { continue }
      expected.add("collateral: {name}: {holder_name} holds {asset.printed} ")
      expected.add("worth EUR {model.dollars(cents)}, which is ineligible\n")
    }
  }

  expected
}

test "call and settle warn once of each ineligible holding that's worth anything, and of no other" (
  first: DrawnAgreement,
  second: DrawnAgreement,
) with scenarios {
  with_book(() => {
    write_book([first.draft("y"), second.draft("x")])
    result = run_command("call book.json")
    expect result.exit_code == 0 and result.stderr == first.warnings("y") + second.warnings("x")
    expect run_command("call book.json --agreement x").stderr == second.warnings("x")
    expect run_command("explain book.json").stderr == ""
    expect run_command("settle book.json").stderr == result.stderr
    expect run_command("settle book.json --agreement x").stderr == second.warnings("x")
  })
}
