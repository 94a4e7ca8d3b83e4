// What holds of every command's output.
import server/scenarios { run_command }
import ../main { with_book }
import ./scene { write_changed_book }

test "a name can't forge a line of the calls" with scenarios {
  with_book(() => {
    write_changed_book("Cedar Fund", `Cedar\nFund`)
    expect run_command("call book.json --agreement cedar").stdout
      == "cedar: Cedar\u{fffd}Fund delivers EUR 500,000.00 to Alder Bank\n"
  })
}

test "a name can't forge a line of a working, a probe's report or a settlement" with scenarios {
  with_book(() => {
    command = "{each("explain", "probe", "settle")} book.json"
    line_count = run_command(command).stdout.lines().size
    name = each("Alder Bank", "Birch Capital", "birch", "treasury", "gilt", "USD")
    write_changed_book(name, name + `\nResult`)
    expect run_command(command).stdout.lines().size == line_count
  })
}

test "output that's lost ends a command with 3" with scenarios {
  with_book(() => {
    process = scenarios.start_command(
      "{each("call", "explain", "probe", "settle")} book.json",
      has_piped_output: true,
    )
    process.close_output()
    expect process.wait_for_exit(10s) == 3
  })
}
