// These tests run the real main on a simulated machine.
import glue
import server/scenarios { CommandResult, run_command, write_file }
import ./commands/scene { refused, write_changed_book, write_stock }
import ./legacy { Legacy }

pub const sample: [u8] = embed "../examples/book.json"

// Runs a scene on a machine that has main, and the example book as book.json.
pub fn with_book(scene: fn()) {
  scenarios.run(main, autostart: false, () => {
    write_file("book.json", sample)
    scene()
  })
}

// Alder holds 1,000,000 of cash, and is owed 50,000.
const elm = `{"name": "elm", "currency": "USD", "exposure": 50000,`
  + ` "a": {"name": "Alder", "holds": [{"asset": "cash", "market_value": 1000000}]},`
  + ` "b": {"name": "Elm"}, "steps": [{"step": "collateral", "a": {}, "b": {"cash": 0}},`
  + ` {"step": "rounding", "deliveries": {"direction": "up", "multiple": 1000},`
  + ` "returns": {"direction": "down", "multiple": 100000}}]}`

fn write_book(entries: [Text]) { write_file("book.json", "[{entries.join(", ")}]") }

test "a wrong command line is refused" with scenarios {
  with_book(() => {
    expect run_command("call none.json") == refused(`"none.json": no such file or folder`)
    expect run_command("call book.json --agreement elm")
      == refused("book.json: no agreement is named elm")
    expect run_command("call book.json --exposure 5")
      == refused("--exposure needs --agreement (see --help)")
    expect run_command("call book.json --agreement birch --exposure 0.001").exit_code == 2
    expect run_command("call book.json --agreement birch --exposure 2000000000000000").exit_code
      == 2
  })
}

// The exposure is given on the command line, and then in the book.
fn check_refused_with_range(exposure: Str) {
  with_book(() => {
    from_option = run_command("call book.json --agreement birch --exposure {exposure}")
    expect from_option.stderr.starts_with("collateral: --exposure must be ")
    write_book([elm.replace("50000", exposure)])
    for result in [from_option, run_command("call book.json")] {
      expect result.exit_code == 2 and result.stdout == "" and result.stderr.contains("exposure")
      expect result.stderr.contains("must be -1000000000000000 to 1000000000000000")
    }
  })
}

test "an exposure that's just over the limit is refused with the range" with scenarios {
  check_refused_with_range(each("1000000000000000.01", "-1000000000000000.01", "-1000000000000001"))
}

test "so is one of any length, even if it's too long to be read as money" with scenarios {
  check_refused_with_range("{each("", "-")}{"9".repeat(each(16..=40))}")
}

test "an exposure at the limit is accepted" with scenarios {
  with_book(() => {
    exposure = each("1000000000000000", "-1000000000000000.00")
    write_book([elm.replace("50000", exposure)])
    expect run_command(
      "call book.json {each("", "--agreement elm --exposure {exposure}")}"
    ).exit_code == 0
  })
}

test "nothing is printed from a book with a mistake in it" with scenarios {
  with_book(() => {
    write_changed_book(`"gilt": 3`, `"gilt": 103`)
    expect run_command("call book.json")
      == refused(`book.json: "[2].steps[0].a.gilt": must be 0 to 100`)
  })
}

// Every command refuses the book, even if it's asked only for the sound agreement.
fn check_refused_whole(entry: Str, message: Str) {
  with_book(() => {
    write_book([elm.replace(`"elm"`, `"fir"`), entry])
    expect run_command(
      "{each("call", "explain", "probe", "settle")} book.json {each("", "--agreement fir")}"
    ) == refused("book.json: {message}")
  })
}

test "a book with a blank name or currency is refused" with scenarios {
  (name, field) = each(("elm", "name"), ("USD", "currency"), ("Alder", "a.name"), ("Elm", "b.name"))
  blank = each("", ` \t`, `\u00a0\u3000`)
  check_refused_whole(elm.replace(name, blank), "\"[1].{field}\": can't be blank")
}

test "a book is refused if an agreement's parties have one name" with scenarios {
  check_refused_whole(elm.replace("Elm", "Alder"), "elm: both parties have the same name")
}

test "a file that isn't a list of agreements is refused by every command" with scenarios {
  with_book(() => {
    write_file("book.json", each("", "7"))
    result = run_command("{each("call", "explain", "probe", "settle")} book.json")
    expect result.exit_code == 2 and result.stdout == ""
    expect result.stderr.starts_with("collateral: book.json: ")
  })
}

test "a name can't forge a line of output" with scenarios {
  with_book(() => {
    write_changed_book("Cedar Fund", `Cedar\nFund`)
    expect run_command("call book.json --agreement cedar").stdout
      == "cedar: Cedar\u{fffd}Fund delivers EUR 500,000.00 to Alder Bank\n"
  })
}

test "nor can a name forge a line of the working, a probe's report or a settlement" with scenarios {
  with_book(() => {
    command = "{each("explain", "probe", "settle")} book.json"
    line_count = run_command(command).stdout.lines().size
    name = each("Alder Bank", "Birch Capital", "birch", "treasury", "gilt", "USD")
    write_changed_book(name, name + `\nResult`)
    expect run_command(command).stdout.lines().size == line_count
  })
}

test "output that's lost ends a command with 3" with scenarios {
  with_book(() => {
    process = scenarios.start_command(
      "{each("call", "explain", "probe", "settle")} book.json",
      has_piped_output: true,
    )
    process.close_output()
    expect process.wait_for_exit(10s) == 3
  })
}

test "if the old function doesn't answer, no agreement is called clean" {
  Legacy.margin_calls.answer_next(each(:timed_out, :failed(glue.LibraryError {
    message: "raised",
  })))

  expect probe_all(book.parse(sample)) fails Failure { code: 3, .. }
}

// Returns an agreement whose steps begin with collateral. Its parts have ' in place of JSON's
// quotes.
fn deal(name: Str, currency: Str, exposure: Str, a: Firm, b: Firm, more_steps: Str = "") -> Text {
  source = "\{'name': '{name}', 'currency': '{currency}', 'exposure': {exposure}, "
    + "'a': \{'name': '{a.name}', 'holds': [{a.holds}]}, "
    + "'b': \{'name': '{b.name}', 'holds': [{b.holds}]}, "
    + "'steps': [\{'step': 'collateral', 'a': \{{a.may_give}}, 'b': \{{b.may_give}}}{more_steps}]}"
  source.replace("'", `"`)
}

data Firm { name: Text, holds: Text = "", may_give: Text = "" }

const alder = Firm { name: "Alder Bank" }

// Returns an entry of Alder Bank's. Its figures are the market value, and any lot after that.
fn free(asset: Str, currency: Str, figures: Str) -> Text {
  "\{'party': 'Alder Bank', 'asset': '{asset}', 'currency': '{currency}', 'market_value': {figures}}".replace(
    "'",
    `"`,
  )
}

test "a stock with any mistake is refused whole, and the message says where" with scenarios {
  with_book(() => {
    (good, bad, field, reason) = each(
      ("Alder Bank", "Alder bank", "party", `no agreement has a party named "Alder bank"`),
      ("Alder Bank", ` \u200b`, "party", "can't be blank"),
      ("gilt", "", "asset", "can't be blank"),
      ("GBP", " ", "currency", "can't be blank"),
      (`"currency": "GBP", `, "", "currency", "is needed"),
      (`"lot"`, `"lots"`, "lots", "line 1: lots isn't allowed here. Did you mean lot?"),
      ("25", "-1", "market_value", "must be 0 to 1000000000000000"),
      ("25", "1000000000000000.01", "market_value", "must be 0 to 1000000000000000"),
      ("25", "25.001", "market_value", "must have at most 2 digits after the point"),
      ("7", "0", "lot", "must be 0.01 to 1000000000000000"),
      ("7", "1000000000000000.01", "lot", "must be 0.01 to 1000000000000000"),
    )

    write_stock([
      free("cash", "GBP", "2000000"),
      free("gilt", "GBP", "25, 'lot': 7").replace(good, bad),
    ])
    expect run_command("settle book.json --stock stock.json {each("", "--agreement birch")}")
      == refused("stock.json: \"[1].{field}\": {reason}")
  })
}

test "a stock that's missing, or isn't a list, is refused" with scenarios {
  with_book(() => {
    if each<Text?>(none, "", "7", `{}`, "[") is some(text) { write_file("stock.json", text) }
    result = run_command("settle book.json --stock stock.json")
    expect result.exit_code == 2 and result.stdout == ""
    expect result.stderr.lines().size == 1 and result.stderr.contains("stock.json")
  })
}

test "only settle takes a stock" with scenarios {
  with_book(() => {
    write_stock([])
    expect run_command("settle book.json --stock stock.json") == run_command("settle book.json")
    expect run_command("{each("call", "explain", "probe")} book.json --stock stock.json").exit_code
      == 2
  })
}

// Returns an agreement with Alder, under which either party may give cash or gilts. The fields are
// each party's after its name. Its parts have ' in place of JSON's quotes.
fn with_alder(
  other: Str,
  exposure: Str,
  alder_fields: Str = "",
  other_fields: Str = "",
  steps: Str = cash_or_gilts,
) -> Text {
  source = "\{'name': '{other.lower_ascii()}', 'currency': 'GBP', 'exposure': {exposure}, "
    + "'a': \{'name': 'Alder'{alder_fields}}, 'b': \{'name': '{other}'{other_fields}}, "
    + "'steps': [{steps}]}"
  source.replace("'", `"`)
}

const cash_or_gilts =
  `{'step': 'collateral', 'a': {'cash': 0, 'gilt': 3}, 'b': {'cash': 0, 'gilt': 3}}`

fn awaits(amount: Str) -> Text { ", 'awaiting': {amount}" }

fn holds_one(asset: Str, market_value: Str) -> Text {
  ", 'holds': [\{'asset': '{asset}', 'market_value': {market_value}}]"
}

test "a book is refused if what's awaited is negative" with scenarios {
  check_refused_whole(
    with_alder("Elm", "1000000", awaits("-1")),
    `"[1].a.awaiting": must be 0 to 1000000000000000`,
  )
}

test "a book is refused if what's awaited takes the holdings over their limit" with scenarios {
  check_refused_whole(
    with_alder("Elm", "1000000", awaits("0.01") + holds_one("cash", "1000000000000000")),
    `"[1].a": holds and awaiting must add up to at most 1000000000000000.00`,
  )
}

// Returns a step with a term for each party.
fn step(name: Str, a: Str, b: Str) -> Text { "\{'step': '{name}', 'a': {a}, 'b': {b}}" }

// Returns these steps, and then a collateral step.
fn before_collateral(steps: [Text]) -> Text { "{steps.join(", ")}, {cash_or_gilts}" }

// Returns an agreement under which the other party owes 1,000,000, and has this threshold.
fn with_schedule(other: Str, rating: Str, schedule: Str) -> Text {
  steps = before_collateral([step("threshold", `{'base': 0}`, schedule)])
  with_alder(other, "1000000", "", ", 'rating': {rating}", steps)
}

test "a book is refused if a schedule is written backward, whatever today's rating" with scenarios {
  backward = `{'base': 5000000, 'by_rating': {'BB+': 0}}`
  check_refused_whole(
    with_schedule("Gum", each("'D'", "'AAA'", "null"), backward),
    "gum: a threshold can't rise as the rating falls",
  )
}

test "a second stock can't hide a shortfall in the first" with scenarios {
  with_book(() => {
    write_book([with_alder("Elm", "1000000")])
    for party in ["Elm", "Alder"] {
      entry = free("cash", "GBP", "5").replace("Alder Bank", party)
      write_file("{party.lower_ascii()}.json", "[{entry}]")
    }

    expect run_command("settle book.json --stock elm.json").exit_code == 1
    expect run_command("settle book.json --stock elm.json --stock alder.json")
      == refused("--stock was given twice (see --help)")
  })
}

test "a second agreement can't drop the call on the first" with scenarios {
  with_book(() => {
    write_book([with_alder("Elm", "1000000"), with_alder("Fir", "1000000")])
    expect run_command("call book.json --agreement elm --agreement fir")
      == refused("--agreement was given twice (see --help)")
  })
}

test "every command refuses any option that's repeated, even with one value" with scenarios {
  with_book(() => {
    write_stock([])
    command = each("call", "explain", "probe", "settle")
    var options: List<Text> = ["--agreement birch", "--exposure 5"]
    if command == "settle" { options.push("--stock stock.json") }
    option = each(options)
    again = option.replace(" ", each(" ", "="))
    once = "book.json {options.join(" ")}"
    expect run_command("{command} {each("{again} {once}", "{once} {again}")}")
      == refused("{option.cut(' ').0} was given twice (see --help)")
  })
}

test "a book is refused if an asset on a giver's list is blank" with scenarios {
  check_refused_whole(
    deal("elm", "GBP", "5", alder, Firm { name: "Elm", may_give: "'': 0" }),
    `"[1].steps[0].b.": its name can't be blank`,
  )
}

test "a book is refused if a holding's asset is blank" with scenarios {
  check_refused_whole(
    with_alder("Elm", "5", holds_one("", "5")),
    `"[1].a.holds[0].asset": can't be blank`,
  )
}

test "a book is refused if two agreements' names print alike" with scenarios {
  with_book(() => {
    write_book([elm.replace("elm", `x\u0001`), elm.replace("elm", `x\u0002`), elm])
    expect run_command(
      "{each("call", "explain", "probe", "settle")} book.json {each("", "--agreement elm")}"
    ) == refused(`book.json: "x\x02": another agreement has the same name`)
  })
}
