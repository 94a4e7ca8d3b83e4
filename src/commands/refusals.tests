// The books and stocks that are refused. book.tests has more of a book's mistakes.
import server/scenarios { CommandResult, run_command, write_file }
import ../draft {
  Draft, cash_or_gilts, holding, party, rounded, rounding_step, schedule, step, stock_entry,
}
import ../main { with_book }
import ./scene { elm, refused, write_book, write_changed_book, write_stock }

test "a file that isn't a list of agreements is refused by every command" with scenarios {
  with_book(() => {
    write_file("book.json", each("", "7"))
    result = run_command("{each("call", "explain", "probe", "settle")} book.json")
    expect result.exit_code == 2 and result.stdout == ""
    expect result.stderr.starts_with("collateral: book.json: ")
  })
}

test "nothing is printed from a book with a mistake in it" with scenarios {
  with_book(() => {
    write_changed_book(`"gilt": 3`, `"gilt": 103`)
    expect run_command("call book.json")
      == refused(`book.json: "[2].steps[0].a.gilt": must be 0 to 100`)
  })
}

// Every command refuses the book, even if it's asked only for the sound agreement.
fn check_refused_whole(mistaken: Draft, message: Str) {
  with_book(() => {
    write_book([Draft { ..elm, name: "fir" }, mistaken])
    expect run_command(
      "{each("call", "explain", "probe", "settle")} book.json {each("", "--agreement fir")}"
    ) == refused("book.json: {message}")
  })
}

test "a book with a blank name or currency is refused" with scenarios {
  blank = each("", ` \t`, `\u00a0\u3000`)
  (mistaken, field) = each(
    (Draft { ..elm, name: blank }, "name"),
    (Draft { ..elm, currency: blank }, "currency"),
    (Draft { ..elm, a: party(blank) }, "a.name"),
    (Draft { ..elm, b: party(blank) }, "b.name"),
  )

  check_refused_whole(mistaken, "\"[1].{field}\": can't be blank")
}

test "a book is refused if an asset on a giver's list is blank" with scenarios {
  check_refused_whole(
    Draft { ..elm, steps: [step("collateral", `{}`, `{"": 0}`)] },
    `"[1].steps[0].b.": its name can't be blank`,
  )
}

test "a book is refused if a holding's asset is blank" with scenarios {
  check_refused_whole(
    Draft { ..elm, a: party("Alder", holds: [holding("", "5")]) },
    `"[1].a.holds[0].asset": can't be blank`,
  )
}

test "a book is refused if an agreement's parties have one name" with scenarios {
  check_refused_whole(Draft { ..elm, b: party("Alder") }, "elm: both parties have the same name")
}

test "a book is refused if two agreements' names print alike" with scenarios {
  with_book(() => {
    write_book([Draft { ..elm, name: `x\u0001` }, Draft { ..elm, name: `x\u0002` }, elm])
    expect run_command(
      "{each("call", "explain", "probe", "settle")} book.json {each("", "--agreement elm")}"
    ) == refused(`book.json: "x\x02": another agreement has the same name`)
  })
}

test "a book is refused if a schedule is written backward, whatever today's rating" with scenarios {
  backward = schedule("5000000", `{"BB+": 0}`)
  gum = Draft {
    name: "gum",
    exposure: "1000000",
    b: party("Gum", rating: each(`"D"`, `"AAA"`, "null")),
    steps: [step("threshold", schedule("0"), backward), cash_or_gilts],
  }

  check_refused_whole(gum, "gum: a threshold can't rise as the rating falls")
}

test "a book is refused if what's awaited is negative" with scenarios {
  check_refused_whole(
    Draft { ..elm, a: party("Alder", awaiting: "-1") },
    `"[1].a.awaiting": must be 0 to 1000000000000000`,
  )
}

test "a book is refused if what's awaited takes the holdings over their limit" with scenarios {
  a = party("Alder", holds: [holding("cash", "1000000000000000")], awaiting: "0.01")
  check_refused_whole(
    Draft { ..elm, a },
    `"[1].a": holds and awaiting must add up to at most 1000000000000000.00`,
  )
}

test "steps that are out of order are blamed before the parties or a threshold" with scenarios {
  steps: List<Text> = [
    step("threshold", schedule("0"), schedule("5000000", `{"BB+": 0}`)),
    cash_or_gilts,
    rounding_step(rounded("up", "10000"), rounded("down", "10000")),
    step("minimum", "0", "0"),
  ]

  check_refused_whole(
    Draft { name: "elm", exposure: "5", b: party("Alder"), steps },
    "elm: the minimum step has to come before the rounding step",
  )
}

// The exposure is given on the command line, and then in the book.
fn check_refused_with_range(exposure: Str) {
  with_book(() => {
    from_option = run_command("call book.json --agreement birch --exposure {exposure}")
    expect from_option.stderr.starts_with("collateral: --exposure must be ")
    write_book([Draft { ..elm, exposure }])
    for result in [from_option, run_command("call book.json")] {
      expect result.exit_code == 2 and result.stdout == "" and result.stderr.contains("exposure")
      expect result.stderr.contains("must be -1000000000000000 to 1000000000000000")
    }
  })
}

test "an exposure that's just over the limit is refused with the range" with scenarios {
  check_refused_with_range(each("1000000000000000.01", "-1000000000000000.01", "-1000000000000001"))
}

test "an exposure that's too long to be read as money is refused with the range" with scenarios {
  check_refused_with_range("{each("", "-")}{"9".repeat(each(16..=40))}")
}

test "the refusal of a very long exposure gives both the range and the decimal places"
    with scenarios {
  with_book(() => {
    exposure = "1000000000000000000000000000000"
    rule = "must be -1000000000000000 to 1000000000000000, with at most 2 decimal places"
    expect run_command("call book.json --agreement birch --exposure {exposure}")
      == refused("--exposure {rule} (see --help)")
    write_book([Draft { name: "elm", exposure, b: party("Elm") }])
    expect run_command("call book.json") == refused("book.json: \"[0].exposure\": {rule}")
  })
}

test "an exposure at the limit is accepted" with scenarios {
  with_book(() => {
    exposure = each("1000000000000000", "-1000000000000000.00")
    write_book([Draft { ..elm, exposure }])
    expect run_command(
      "call book.json {each("", "--agreement elm --exposure {exposure}")}"
    ).exit_code == 0
  })
}

test "a stock that's missing, or isn't a list, is refused" with scenarios {
  with_book(() => {
    if each<Text?>(none, "", "7", `{}`, "[") is some(text) { write_file("stock.json", text) }
    result = run_command("settle book.json --stock stock.json")
    expect result.exit_code == 2 and result.stdout == ""
    expect result.stderr.lines().size == 1 and result.stderr.contains("stock.json")
  })
}

test "a stock with any mistake is refused whole, and the message says where" with scenarios {
  with_book(() => {
    (good, bad, field, reason) = each(
      ("Alder Bank", "Alder bank", "party", `no agreement has a party named "Alder bank"`),
      ("Alder Bank", ` \u200b`, "party", "can't be blank"),
      ("gilt", "", "asset", "can't be blank"),
      ("GBP", " ", "currency", "can't be blank"),
      (`"currency": "GBP", `, "", "currency", "is needed"),
      (`"lot"`, `"lots"`, "lots", "line 1: lots isn't allowed here. Did you mean lot?"),
      ("25", "-1", "market_value", "must be 0 to 1000000000000000"),
      ("25", "1000000000000000.01", "market_value", "must be 0 to 1000000000000000"),
      ("25", "25.001", "market_value", "must have at most 2 digits after the point"),
      ("7", "0", "lot", "must be 0.01 to 1000000000000000"),
      ("7", "1000000000000000.01", "lot", "must be 0.01 to 1000000000000000"),
    )

    write_stock([
      stock_entry("Alder Bank", "cash", "GBP", "2000000"),
      stock_entry("Alder Bank", "gilt", "GBP", "25", lot: "7").replace(good, bad),
    ])
    expect run_command("settle book.json --stock stock.json {each("", "--agreement birch")}")
      == refused("stock.json: \"[1].{field}\": {reason}")
  })
}
