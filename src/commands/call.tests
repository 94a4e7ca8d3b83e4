// The transfers that `call` prints.
import server/scenarios { CommandResult, run_command }
import ../draft { Draft, cash_or_gilts, holding, party, rounded, rounding_step, schedule, step }
import ../main { with_book }
import ./scene { elm_with_threshold_first, fixed_thresholds, usual_steps, write_book }

fn check_calls(drafts: [Draft], expected: Str) {
  with_book(() => {
    write_book(drafts)
    expect run_command("call book.json") == CommandResult { stdout: expected }
  })
}

test "call prints what's due under each agreement" with scenarios {
  with_book(() => {
    expect run_command("call book.json") == CommandResult {
      stdout: """
        birch: no transfer
        cedar: Cedar Fund delivers EUR 500,000.00 to Alder Bank
        damson: Alder Bank returns GBP 291,000.00 to Damson Securities
        damson: Alder Bank delivers GBP 1,250,000.00 to Damson Securities

        """,
      stderr: "collateral: birch: Alder Bank holds equity worth USD 500,000.00, which is ineligible\n",
    }
  })
}

test "one agreement can be tried at another exposure" with scenarios {
  with_book(() => {
    expect run_command("call book.json --agreement birch --exposure 8153999.99").stdout
      == "birch: no transfer\n"
    expect run_command("call book.json --agreement birch --exposure 8154000").stdout
      == "birch: Birch Capital delivers USD 250,000.00 to Alder Bank\n"
    expect run_command("call book.json --agreement birch --exposure -5").stdout
      == "birch: Alder Bank returns USD 2,900,000.00 to Birch Capital\n"
  })
}

test "an independent amount counts once, in either order" with scenarios {
  fir = Draft {
    name: "fir",
    exposure: "-1000000",
    b: party("Fir"),
    steps: [step("independent_amount", "0", "500000"), fixed_thresholds("0", "0"), cash_or_gilts],
  }

  gum = Draft {
    name: "gum",
    exposure: "1000000",
    a: party("Alder", holds: [holding("cash", "600000")]),
    b: party("Gum", holds: [holding("cash", "100000")]),
    steps: [
      fixed_thresholds("50000", "250000"),
      step("independent_amount", "500000", "200000"),
      cash_or_gilts,
    ],
  }

  hazel = Draft {
    name: "hazel",
    exposure: "100000",
    b: party("Hazel"),
    steps: [
      fixed_thresholds("0", "250000"),
      step("independent_amount", "200000", "500000"),
      cash_or_gilts,
    ],
  }

  check_calls([elm_with_threshold_first, fir, gum, hazel], """
    elm: Elm delivers GBP 500,000.00 to Alder
    elm: Alder delivers GBP 1,000,000.00 to Elm
    fir: Alder delivers GBP 500,000.00 to Fir
    gum: Gum delivers GBP 150,000.00 to Alder
    gum: Alder delivers GBP 200,000.00 to Gum
    hazel: Hazel delivers GBP 300,000.00 to Alder

    """)
}

test "thresholds may be equal, and with a band for D the base may be anything" with scenarios {
  rated = schedule("300000", `{"D": 0, "AA": "unlimited", "BBB": 200000, "A": 200000}`)
  steps: List<Text> = [step("threshold", schedule("0"), rated), cash_or_gilts]
  check_calls(
    [
      Draft { name: "elm", exposure: "1000000", b: party("Elm", rating: `"AA"`), steps },
      Draft { name: "fir", exposure: "1000000", b: party("Fir", rating: `"BBB"`), steps },
      Draft { name: "gum", exposure: "1000000", b: party("Gum", rating: `"BBB-"`), steps },
      Draft { name: "hazel", exposure: "1000000", b: party("Hazel", rating: "null"), steps },
    ],
    """
      elm: no transfer
      fir: Fir delivers GBP 800,000.00 to Alder
      gum: Gum delivers GBP 1,000,000.00 to Alder
      hazel: Hazel delivers GBP 700,000.00 to Alder

      """,
  )
}

test "what's on its way isn't called for again" with scenarios {
  waiting = party("Alder", holds: [holding("cash", "400000")], awaiting: "600000")
  not_waiting = party("Alder", holds: [holding("cash", "400000")], awaiting: "0")
  check_calls(
    [
      Draft { name: "elm", exposure: "1000000", a: waiting, b: party("Elm") },
      Draft { name: "fir", exposure: "1000000", a: not_waiting, b: party("Fir") },
    ],
    "elm: no transfer\nfir: Fir delivers GBP 600,000.00 to Alder\n",
  )
}

test "the minimum and the rounding apply to what's left after what's awaited" with scenarios {
  a = party("Alder", awaiting: "600000")
  check_calls(
    [
      Draft { name: "elm", exposure: "699999.99", a, b: party("Elm"), steps: usual_steps },
      Draft { name: "fir", exposure: "700000", a, b: party("Fir"), steps: usual_steps },
      Draft { name: "hazel", exposure: "700000.01", a, b: party("Hazel"), steps: usual_steps },
    ],
    """
      elm: no transfer
      fir: Fir delivers GBP 100,000.00 to Alder
      hazel: Hazel delivers GBP 110,000.00 to Alder

      """,
  )
}

test "party b can await collateral, and what's awaited takes no discount" with scenarios {
  elm = Draft {
    name: "elm",
    exposure: "-2000000",
    b: party("Elm", holds: [holding("gilt", "1000000")], awaiting: "500000.25"),
    steps: [fixed_thresholds("250000", "0"), cash_or_gilts],
  }

  check_calls([elm], "elm: Alder delivers GBP 279,999.75 to Elm\n")
}

test "what's awaited can bring on a return, but only of what's held" with scenarios {
  with_cash = party("Alder", holds: [holding("cash", "500000")], awaiting: "200000")
  with_gilt = party("Alder", holds: [holding("gilt", "100")], awaiting: "200000")
  with_nothing = party("Alder", awaiting: "200000")
  check_calls(
    [
      Draft { name: "elm", exposure: "575000", a: with_cash, b: party("Elm"), steps: usual_steps },
      Draft { name: "fir", exposure: "0", a: with_cash, b: party("Fir"), steps: usual_steps },
      Draft { name: "gum", exposure: "0", a: with_gilt, b: party("Gum"), steps: usual_steps },
      Draft {
        name: "hazel",
        exposure: "0",
        a: with_nothing,
        b: party("Hazel"),
        steps: usual_steps,
      },
    ],
    """
      elm: Alder returns GBP 120,000.00 to Elm
      fir: Alder returns GBP 500,000.00 to Fir
      gum: Alder returns GBP 97.00 to Gum
      hazel: no transfer

      """,
  )
}

test "a return may be cut to below the minimum, but a last balance below it stays" with scenarios {
  with_cash = party("Alder", holds: [holding("cash", "400000")], awaiting: "600000")
  with_gilt = party("Alder", holds: [holding("gilt", "50")], awaiting: "600000")
  with_nothing = party("Alder", awaiting: "600000")
  last_balance = party("Alder", holds: [holding("cash", "99999.99")])
  steps = usual_steps
  check_calls(
    [
      Draft { name: "elm", exposure: "100000", a: with_cash, b: party("Elm"), steps },
      Draft { name: "fir", exposure: "0", a: with_gilt, b: party("Fir"), steps },
      Draft { name: "gum", exposure: "0", a: with_nothing, b: party("Gum"), steps },
      Draft { name: "hazel", exposure: "0", a: last_balance, b: party("Hazel"), steps },
    ],
    """
      elm: Alder returns GBP 400,000.00 to Elm
      fir: Alder returns GBP 48.50 to Fir
      gum: no transfer
      hazel: no transfer

      """,
  )
}

test "a half rounds up, and rounding may end at nothing or below the minimum" with scenarios {
  nearest: List<Text> = [
    cash_or_gilts,
    step("minimum", "0", "0"),
    rounding_step(rounded("nearest", "10000"), rounded("nearest", "10000")),
  ]

  down: List<Text> = [
    cash_or_gilts,
    step("minimum", "0", "250000"),
    rounding_step(rounded("down", "100000"), rounded("down", "100000")),
  ]

  with_cash = party("Alder", holds: [holding("cash", "15000")])
  check_calls(
    [
      Draft { name: "elm", exposure: "25000", b: party("Elm"), steps: nearest },
      Draft { name: "fir", exposure: "24999.99", b: party("Fir"), steps: nearest },
      Draft { name: "gum", exposure: "4999.99", b: party("Gum"), steps: nearest },
      Draft { name: "hazel", exposure: "250000", b: party("Hazel"), steps: down },
      Draft { name: "ivy", exposure: "0", a: with_cash, b: party("Ivy"), steps: nearest },
    ],
    """
      elm: Elm delivers GBP 30,000.00 to Alder
      fir: Fir delivers GBP 20,000.00 to Alder
      gum: no transfer
      hazel: Hazel delivers GBP 200,000.00 to Alder
      ivy: Alder returns GBP 15,000.00 to Ivy

      """,
  )
}
