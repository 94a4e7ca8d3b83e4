// These tests run the real main on a simulated machine.
import glue
import server/scenarios { CommandResult, run_command, write_file }
import ./commands/scene { refused, write_changed_book, write_stock }
import ./legacy { Legacy }

pub const sample: [u8] = embed "../examples/book.json"

// Runs a scene on a machine that has main, and the example book as book.json.
pub fn with_book(scene: fn()) {
  scenarios.run(main, autostart: false, () => {
    write_file("book.json", sample)
    scene()
  })
}

fn write_book(entries: [Text]) { write_file("book.json", "[{entries.join(", ")}]") }

test "a wrong command line is refused" with scenarios {
  with_book(() => {
    expect run_command("call none.json") == refused(`"none.json": no such file or folder`)
    expect run_command("call book.json --agreement elm")
      == refused("book.json: no agreement is named elm")
    expect run_command("call book.json --exposure 5")
      == refused("--exposure needs --agreement (see --help)")
    expect run_command("call book.json --agreement birch --exposure 0.001").exit_code == 2
    expect run_command("call book.json --agreement birch --exposure 2000000000000000").exit_code
      == 2
  })
}

test "a name can't forge a line of output" with scenarios {
  with_book(() => {
    write_changed_book("Cedar Fund", `Cedar\nFund`)
    expect run_command("call book.json --agreement cedar").stdout
      == "cedar: Cedar\u{fffd}Fund delivers EUR 500,000.00 to Alder Bank\n"
  })
}

test "nor can a name forge a line of the working, a probe's report or a settlement" with scenarios {
  with_book(() => {
    command = "{each("explain", "probe", "settle")} book.json"
    line_count = run_command(command).stdout.lines().size
    name = each("Alder Bank", "Birch Capital", "birch", "treasury", "gilt", "USD")
    write_changed_book(name, name + `\nResult`)
    expect run_command(command).stdout.lines().size == line_count
  })
}

test "output that's lost ends a command with 3" with scenarios {
  with_book(() => {
    process = scenarios.start_command(
      "{each("call", "explain", "probe", "settle")} book.json",
      has_piped_output: true,
    )
    process.close_output()
    expect process.wait_for_exit(10s) == 3
  })
}

test "if the old function doesn't answer, no agreement is called clean" {
  Legacy.margin_calls.answer_next(each(:timed_out, :failed(glue.LibraryError {
    message: "raised",
  })))

  expect probe_all(book.parse(sample)) fails Failure { code: 3, .. }
}

// Returns an entry of Alder Bank's. Its figures are the market value, and any lot after that.
fn free(asset: Str, currency: Str, figures: Str) -> Text {
  "\{'party': 'Alder Bank', 'asset': '{asset}', 'currency': '{currency}', 'market_value': {figures}}".replace(
    "'",
    `"`,
  )
}

test "only settle takes a stock" with scenarios {
  with_book(() => {
    write_stock([])
    expect run_command("settle book.json --stock stock.json") == run_command("settle book.json")
    expect run_command("{each("call", "explain", "probe")} book.json --stock stock.json").exit_code
      == 2
  })
}

// Returns an agreement with Alder, under which either party may give cash or gilts. The fields are
// each party's after its name. Its parts have ' in place of JSON's quotes.
fn with_alder(
  other: Str,
  exposure: Str,
  alder_fields: Str = "",
  other_fields: Str = "",
  steps: Str = cash_or_gilts,
) -> Text {
  source = "\{'name': '{other.lower_ascii()}', 'currency': 'GBP', 'exposure': {exposure}, "
    + "'a': \{'name': 'Alder'{alder_fields}}, 'b': \{'name': '{other}'{other_fields}}, "
    + "'steps': [{steps}]}"
  source.replace("'", `"`)
}

const cash_or_gilts =
  `{'step': 'collateral', 'a': {'cash': 0, 'gilt': 3}, 'b': {'cash': 0, 'gilt': 3}}`

test "a second stock can't hide a shortfall in the first" with scenarios {
  with_book(() => {
    write_book([with_alder("Elm", "1000000")])
    for party in ["Elm", "Alder"] {
      entry = free("cash", "GBP", "5").replace("Alder Bank", party)
      write_file("{party.lower_ascii()}.json", "[{entry}]")
    }

    expect run_command("settle book.json --stock elm.json").exit_code == 1
    expect run_command("settle book.json --stock elm.json --stock alder.json")
      == refused("--stock was given twice (see --help)")
  })
}

test "a second agreement can't drop the call on the first" with scenarios {
  with_book(() => {
    write_book([with_alder("Elm", "1000000"), with_alder("Fir", "1000000")])
    expect run_command("call book.json --agreement elm --agreement fir")
      == refused("--agreement was given twice (see --help)")
  })
}

test "every command refuses any option that's repeated, even with one value" with scenarios {
  with_book(() => {
    write_stock([])
    command = each("call", "explain", "probe", "settle")
    var options: List<Text> = ["--agreement birch", "--exposure 5"]
    if command == "settle" { options.push("--stock stock.json") }
    option = each(options)
    again = option.replace(" ", each(" ", "="))
    once = "book.json {options.join(" ")}"
    expect run_command("{command} {each("{again} {once}", "{once} {again}")}")
      == refused("{option.cut(' ').0} was given twice (see --help)")
  })
}
