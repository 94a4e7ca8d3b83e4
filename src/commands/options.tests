// The command lines that are refused.
import server/scenarios { run_command, write_file }
import ../draft { Draft, party, stock_entry }
import ../main { with_book }
import ./scene { elm, refused, write_book, write_stock }

test "a wrong command line is refused" with scenarios {
  with_book(() => {
    expect run_command("call none.json") == refused(`"none.json": no such file or folder`)
    expect run_command("call book.json --agreement elm")
      == refused("book.json: no agreement is named elm")
    expect run_command("call book.json --exposure 5")
      == refused("--exposure needs --agreement (see --help)")
    expect run_command("call book.json --agreement birch --exposure 0.001").exit_code == 2
    expect run_command("call book.json --agreement birch --exposure 2000000000000000").exit_code
      == 2
  })
}

test "only settle takes a stock" with scenarios {
  with_book(() => {
    write_stock([])
    expect run_command("settle book.json --stock stock.json") == run_command("settle book.json")
    expect run_command("{each("call", "explain", "probe")} book.json --stock stock.json").exit_code
      == 2
  })
}

test "every command refuses any option that's repeated, even with one value" with scenarios {
  with_book(() => {
    write_stock([])
    command = each("call", "explain", "probe", "settle")
    var options: List<Text> = ["--agreement birch", "--exposure 5"]
    if command == "settle" { options.push("--stock stock.json") }
    option = each(options)
    again = option.replace(" ", each(" ", "="))
    once = "book.json {options.join(" ")}"
    expect run_command("{command} {each("{again} {once}", "{once} {again}")}")
      == refused("{option.cut(' ').0} was given twice (see --help)")
  })
}

test "a second stock can't hide a shortfall in the first" with scenarios {
  with_book(() => {
    write_book([Draft { name: "elm", exposure: "1000000", b: party("Elm") }])
    for owner in ["Elm", "Alder"] {
      write_file("{owner.lower_ascii()}.json", draft.list([stock_entry(owner, "cash", "GBP", "5")]))
    }

    expect run_command("settle book.json --stock elm.json").exit_code == 1
    expect run_command("settle book.json --stock elm.json --stock alder.json")
      == refused("--stock was given twice (see --help)")
  })
}

test "a second agreement can't drop the call on the first" with scenarios {
  with_book(() => {
    write_book([elm, Draft { ..elm, name: "fir" }])
    expect run_command("call book.json --agreement elm --agreement fir")
      == refused("--agreement was given twice (see --help)")
  })
}
