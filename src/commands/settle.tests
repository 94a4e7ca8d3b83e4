// The assets that `settle` prints, and its exit code.
import random
import server/scenarios { CommandResult, run_command, write_file }
import ../draft { Draft, holding, party, rounded, rounding_step, step, stock_entry }
import ../main { with_book }
import ../model
import ../stock_model
import ./scene { refused, write_book, write_stock }

const bank = party("Alder Bank")

// Returns the steps of an agreement that only says what each party may give.
fn may_give(a: Text, b: Text) -> List<Text> { [step("collateral", a, b)] }

// Alder Bank has to return its gilts, and deliver 1,250,000.
fn damson(bank_may_give: Text) -> Draft {
  Draft {
    name: "damson",
    exposure: "-1250000",
    a: party("Alder Bank", holds: [holding("gilt", "300000")]),
    b: party("Damson Securities"),
    steps: [
      step("collateral", bank_may_give, `{"cash": 0, "gilt": 3}`),
      step("minimum", "100000", "100000"),
    ],
  }
}

test "settle offers each asset that can cover a delivery, in the giver's order" with scenarios {
  with_book(() => {
    write_book([
      damson(`{"gilt": 3, "equity": 100, "cash": 0}`),
      Draft {
        name: "elm",
        currency: "USD",
        exposure: "2000000000000",
        a: bank,
        b: party("Elm"),
        steps: may_give(`{}`, `{"junk": 99.9999, "treasury": 50}`),
      },
      Draft {
        name: "fir",
        currency: "USD",
        exposure: "0",
        a: bank,
        b: party("Fir"),
        steps: may_give(`{}`, `{}`),
      },
    ])

    expect run_command("settle book.json") == CommandResult {
      stdout: """
        damson: Alder Bank returns GBP 291,000.00 to Damson Securities
          gilt worth 300,000.00, counting for 291,000.00
        damson: Alder Bank delivers GBP 1,250,000.00 to Damson Securities
          choice: gilt worth 1,288,659.80
          choice: cash worth 1,250,000.00
        elm: Elm delivers USD 2,000,000,000,000.00 to Alder Bank
          choice: treasury worth 4,000,000,000,000.00
        fir: no transfer

        """,
    }
  })
}

test "settle says what lots keep back from a return, and still exits with 0" with scenarios {
  with_book(() => {
    holds: List<Text> = [
      holding("equity", "500000"),
      holding("treasury", "1000000", lot: "100000"),
      holding("bond", "50000", lot: "50000"),
      holding("cash", "2500"),
    ]

    steps: List<Text> = [
      step("collateral", `{}`, `{"cash": 0, "treasury": 2, "bond": 10}`),
      rounding_step(rounded("up", "10000"), rounded("down", "10000")),
    ]

    a = party("Alder Bank", holds: holds)
    write_book([
      Draft { name: "elm", currency: "USD", exposure: "735000", a, b: party("Elm"), steps },
    ])
    expect run_command("settle book.json") == CommandResult {
      stdout: """
        elm: Alder Bank returns USD 290,000.00 to Elm
          treasury worth 200,000.00, counting for 196,000.00
          bond worth 50,000.00, counting for 45,000.00
          cash worth 2,500.00, counting for 2,500.00
          kept back 46,500.00

        """,
      stderr: "collateral: elm: Alder Bank holds equity worth USD 500,000.00, which is ineligible\n",
    }
  })
}

test "settle returns to the cent, and exits with 1 if a delivery has no choice" with scenarios {
  with_book(() => {
    gilts = holding("gilt", "100.00")
    write_book([
      Draft {
        name: "elm",
        exposure: "-0.50",
        a: bank,
        b: party("Elm", holds: [gilts]),
        steps: may_give(`{"gilt": 3}`, `{}`),
      },
      Draft {
        name: "fir",
        exposure: "96.99",
        a: party("Alder Bank", holds: [gilts, holding("cash", "0.01")]),
        b: party("Fir"),
        steps: may_give(`{}`, `{"gilt": 3, "cash": 100}`),
      },
      Draft {
        name: "gum",
        exposure: "47.50",
        a: party("Alder Bank", holds: [gilts]),
        b: party("Gum"),
        steps: may_give(`{}`, `{"gilt": 50}`),
      },
      Draft {
        name: "hazel",
        exposure: "5",
        a: bank,
        b: party("Hazel"),
        steps: may_give(`{}`, `{"equity": 100}`),
      },
    ])

    expect run_command("settle book.json") == CommandResult {
      exit_code: 1,
      stdout: """
        elm: Elm returns GBP 96.50 to Alder Bank
          gilt worth 99.48, counting for 96.50
        fir: Alder Bank returns GBP 0.01 to Fir
          gilt worth 0.01, counting for 0.01
        gum: Alder Bank returns GBP 2.50 to Gum
          gilt worth 5.00, counting for 2.50
        hazel: Hazel delivers GBP 5.00 to Alder Bank
          short by 5.00

        """,
    }
  })
}

test "settle delivers from the stock, in its order and the agreement's currency" with scenarios {
  with_book(() => {
    write_book([damson(`{"cash": 0, "gilt": 3}`)])
    write_stock([
      stock_entry("Alder Bank", "equity", "GBP", "5000000"),
      stock_entry("Alder Bank", "cash", "USD", "9000000"),
      stock_entry("Alder Bank", "cash", "GBP", "400000"),
      stock_entry("Alder Bank", "gilt", "GBP", "2000000", lot: "10000"),
      stock_entry("Alder Bank", "cash", "GBP", "50000"),
    ])

    expect run_command("settle book.json --stock stock.json") == CommandResult {
      stdout: """
        damson: Alder Bank returns GBP 291,000.00 to Damson Securities
          gilt worth 300,000.00, counting for 291,000.00
        damson: Alder Bank delivers GBP 1,250,000.00 to Damson Securities
          cash worth 400,000.00, counting for 400,000.00
          gilt worth 880,000.00, counting for 853,600.00
          over by 3,600.00

        """,
    }
  })
}

test "what's awaited takes nothing from the stock" with scenarios {
  with_book(() => {
    write_book([
      Draft { name: "elm", exposure: "-1000000", b: party("Elm", awaiting: "700000") },
      Draft { name: "fir", exposure: "-294000", b: party("Fir") },
    ])

    write_stock([
      stock_entry("Alder", "cash", "GBP", "400000"),
      stock_entry("Alder", "gilt", "GBP", "200000", lot: "10000"),
    ])

    expect run_command("settle book.json --stock stock.json") == CommandResult {
      stdout: """
        elm: Alder delivers GBP 300,000.00 to Elm
          cash worth 300,000.00, counting for 300,000.00
        fir: Alder delivers GBP 294,000.00 to Fir
          cash worth 100,000.00, counting for 100,000.00
          gilt worth 200,000.00, counting for 194,000.00

        """,
    }
  })
}

test "an entry that one agreement skips is delivered under the next" with scenarios {
  with_book(() => {
    cash_only = may_give(`{"gilt": 100, "cash": 0}`, `{}`)
    gilts_only = may_give(`{"gilt": 3}`, `{}`)
    either = may_give(`{"cash": 0, "gilt": 3}`, `{}`)
    write_book([
      Draft { name: "elm", exposure: "-1000", b: party("Elm"), steps: cash_only },
      Draft { name: "fir", exposure: "-970", b: party("Fir"), steps: gilts_only },
      Draft { name: "gum", exposure: "-5", b: party("Gum"), steps: either },
    ])

    write_stock([
      stock_entry("Alder", "gilt", "GBP", "1000", lot: "5000"),
      stock_entry("Alder", "cash", "GBP", "1000"),
    ])

    expect run_command("settle book.json --stock stock.json") == CommandResult {
      exit_code: 1,
      stdout: """
        elm: Alder delivers GBP 1,000.00 to Elm
          cash worth 1,000.00, counting for 1,000.00
        fir: Alder delivers GBP 970.00 to Fir
          gilt worth 1,000.00, counting for 970.00
        gum: Alder delivers GBP 5.00 to Gum
          short by 5.00

        """,
    }
  })
}

// Alder Bank delivers under four agreements, and has too little for them all.
fn write_scarce_stock() {
  write_book([
    Draft {
      name: "elm",
      exposure: "-600000",
      a: bank,
      b: party("Elm"),
      steps: may_give(`{"gilt": 3}`, `{}`),
    },
    Draft {
      name: "fir",
      exposure: "500000",
      a: party("Fir"),
      b: bank,
      steps: may_give(`{}`, `{"cash": 0, "gilt": 5}`),
    },
    Draft {
      name: "gum",
      exposure: "-200000",
      a: bank,
      b: party("Gum"),
      steps: may_give(`{"cash": 0, "gilt": 3}`, `{}`),
    },
    Draft {
      name: "hazel",
      exposure: "97000",
      a: bank,
      b: party("Hazel"),
      steps: may_give(`{}`, `{"gilt": 3}`),
    },
    Draft {
      name: "ivy",
      currency: "EUR",
      exposure: "-1000",
      a: bank,
      b: party("Ivy"),
      steps: may_give(`{"cash": 0}`, `{}`),
    },
  ])

  write_stock([
    stock_entry("Alder Bank", "gilt", "GBP", "1050000", lot: "100000"),
    stock_entry("Alder Bank", "cash", "GBP", "250000"),
  ])
}

test "one stock serves the whole book, and only a giver with no entry gets choices" with scenarios {
  with_book(() => {
    write_scarce_stock()
    expect run_command("settle book.json --stock stock.json") == CommandResult {
      exit_code: 1,
      stdout: """
        elm: Alder Bank delivers GBP 600,000.00 to Elm
          gilt worth 700,000.00, counting for 679,000.00
          over by 79,000.00
        fir: Alder Bank delivers GBP 500,000.00 to Fir
          gilt worth 350,000.00, counting for 332,500.00
          cash worth 167,500.00, counting for 167,500.00
        gum: Alder Bank delivers GBP 200,000.00 to Gum
          cash worth 82,500.00, counting for 82,500.00
          short by 117,500.00
        hazel: Hazel delivers GBP 97,000.00 to Alder Bank
          choice: gilt worth 100,000.00
        ivy: Alder Bank delivers EUR 1,000.00 to Ivy
          short by 1,000.00

        """,
    }
  })
}

test "one agreement is settled after the earlier ones, and sets the exit code" with scenarios {
  with_book(() => {
    write_scarce_stock()
    command = "settle book.json --stock stock.json --agreement"
    expect run_command("{command} fir --exposure 300000") == CommandResult {
      stdout: """
        fir: Alder Bank delivers GBP 300,000.00 to Fir
          gilt worth 350,000.00, counting for 332,500.00
          over by 32,500.00

        """,
    }

    expect run_command("{command} gum").exit_code == 1
    expect run_command("{command} hazel").exit_code == 0
    expect run_command("{command} oak") == refused("book.json: no agreement is named oak")
  })
}

fn check_settled(options: Str, expected: Str) {
  result = run_command("settle book.json --stock stock.json {options}")
  expect result.stdout == expected
  expect result.exit_code == if expected.contains("short by") { 1 } else { 0 }
}

test "settle matches the model, for a whole book and for one agreement" with scenarios {
  with_book(() => {
    var rng = random.new(each(0..20))
    for _ in 0..50 {
      world = stock_model.random_world(edit rng)
      write_file("book.json", world.book_text())
      write_file("stock.json", world.stock_text())
      parts = world.settled()
      check_settled("", parts.join(""))

      at = rng.below(parts.size)
      check_settled("--agreement {at}", parts[at])

      var supposed = copy world
      supposed.deals[at].exposure = rng.below(161) - 80
      exposure = model.dollars(supposed.deals[at].exposure)
      check_settled("--agreement {at} --exposure {exposure}", supposed.settled()[at])
    }
  })
}

test "call, explain and probe ignore a holding's lot" with scenarios {
  with_book(() => {
    command = "{each("call", "explain", "probe")} book.json"
    write_book([scene.elm])
    without_lot = run_command(command)
    a = party("Alder", holds: [holding("cash", "1000000", lot: "700000")])
    write_book([Draft { ..scene.elm, a }])
    expect run_command(command) == without_lot
  })
}
