// The reports that `probe` prints, and its exit code. The old answers are the real Python's.
import server/scenarios { CommandResult, run_command }
import ../audit
import ../book
import ../draft { Draft, book_of, cash_or_gilts, holding, party, rounded, rounding_step, step }
import ../main { with_book }
import ./scene { elm, elm_with_threshold_first, fixed_thresholds, write_book }

test "probe exits with 0 if nothing is disputed" with scenarios {
  with_book(() => {
    expect run_command("probe book.json --agreement damson")
      == CommandResult { stdout: "damson (GBP): no dispute in 32 probes\n\n" }
  })
}

test "probe finds no dispute where the minimums are equal and nothing is rounded" with scenarios {
  with_book(() => {
    a = party("Alder", holds: [holding("gilt", "300000")])
    steps: List<Text> = [cash_or_gilts, step("minimum", "100000", "100000")]
    write_book([Draft { name: "elm", exposure: "500000", a, b: party("Elm"), steps }])
    expect run_command("probe book.json")
      == CommandResult { stdout: "elm (GBP): no dispute in 32 probes\n\n" }
  })
}

test "probe finds just the exposures that round up to the minimum" with scenarios {
  with_book(() => {
    steps: List<Text> = [
      fixed_thresholds(`"unlimited"`, "1000000"),
      cash_or_gilts,
      step("minimum", "250000", "250000"),
      rounding_step(rounded("up", "10000"), rounded("up", "10000")),
    ]

    write_book([Draft { name: "elm", exposure: "1241000", b: party("Elm"), steps }])
    expect run_command("probe book.json") == CommandResult {
      exit_code: 1,
      stdout: """
        elm (GBP): disputes in 5 of 30 probes

          Collateral for Alder, threshold 1,000,000.00
            Exposure                      Agreement  Old function        Why
            1,240,000.01 to 1,249,999.99  nothing    deliver 250,000.00  rounded before the minimum

          Today's call, disputed by 250,000.00: rounded before the minimum
          Collateral for Alder, threshold 1,000,000.00
            The agreement
              Exposure                              1,241,000.00
              Less the threshold, stopping at zero  1,000,000.00
              Collateral required                     241,000.00
              Less the value held                           0.00
              Unrounded amount                        241,000.00
              Minimum, which isn't met                250,000.00
              Result                                     nothing
            The old function
              Exposure                                     1,241,000.00
              Less the threshold, stopping at zero         1,000,000.00
              Collateral required                            241,000.00
              Less the value held                                  0.00
              Unrounded amount                               241,000.00
              Rounded up to a multiple of 10,000.00          250,000.00
              Minimum, which is met                          250,000.00
              Result                                 deliver 250,000.00


        """,
    }
  })
}

test "probe lists the disputes at each rating, and exits with 1" with scenarios {
  with_book(() => {
    result = run_command("probe book.json")
    expect result.exit_code == 1 and result.stderr == ""

    lines = result.stdout.lines().map(line => line.words().list().join(" "))
    expect lines.has(
      each(
        "Collateral for Alder Bank, threshold 5,000,000.00 with Birch Capital rated AAA to A- (as today)",
        "8,144,000.01 to 8,153,999.99 nothing deliver 250,000.00 rounded before the minimum",
        "Collateral for Alder Bank, threshold 0.00 with Birch Capital rated BBB+ or worse, or unrated",
        "3,144,000.01 to 3,153,999.99 nothing deliver 250,000.00 rounded before the minimum",
        "Rounding disputes can recur at every multiple, and can go on past the ends of a row. These are the ones near a boundary.",
        "up to 999,999.99 deliver 500,000.00 nothing .. deliver 499,999.99 threshold after the independent amount",
      )
    )
  })
}

// Only a giver with a limited threshold can be disputed. Both are unlimited at today's ratings.
test "probe exits with 1 for a dispute at just one rating of either party" with scenarios {
  with_book(() => {
    clean = `{"base": "unlimited"}`
    var agreement = Draft {
      name: "x",
      exposure: "0",
      a: party("Alder", rating: `"A"`),
      b: party("Birch", rating: `"A"`),
      steps: [
        step("threshold", clean, clean),
        step("collateral", `{}`, `{}`),
        step("minimum", "250", "250"),
        rounding_step(rounded("up", "100"), rounded("up", "100")),
      ],
    }

    write_book([agreement])
    expect run_command("probe book.json").exit_code == 0

    limited = each(
      `{"base": "unlimited", "by_rating": {"C": "unlimited", "D": 0}}`,
      `{"base": 0, "by_rating": {"C": "unlimited"}}`,
      `{"base": 0, "by_rating": {"D": "unlimited"}}`,
    )

    agreement.steps[0] = each(step("threshold", limited, clean), step("threshold", clean, limited))
    write_book([agreement])
    expect run_command("probe book.json").exit_code == 1
  })
}

test "probe sets out a disputed amount both ways" with scenarios {
  with_book(() => {
    expect run_command("probe book.json --agreement birch").stdout.contains("""

        Today's call, disputed by 250,000.00: rounded before the minimum
        Collateral for Alder Bank, threshold 5,000,000.00 with Birch Capital rated AAA to A- (as today)
          The agreement
            Exposure                              8,145,000.00
            Less the threshold, stopping at zero  5,000,000.00
            Collateral required                   3,145,000.00
            Less the value held                   2,904,000.00
            Unrounded amount                        241,000.00
            Minimum, which isn't met                250,000.00
            Result                                     nothing
          The old function
            Exposure                                     8,145,000.00
            Less the threshold, stopping at zero         5,000,000.00
            Collateral required                          3,145,000.00
            Less the value held                          2,904,000.00
            Unrounded amount                               241,000.00
            Rounded up to a multiple of 10,000.00          250,000.00
            Minimum, which is met                          250,000.00
            Result                                 deliver 250,000.00

      """)
  })
}

test "probe says that a rounding dispute can go on past the end of its row" with scenarios {
  with_book(() => {
    // The first row's dispute goes on to 99,999.99.
    write_book([elm])
    result = run_command("probe book.json")
    expect result.exit_code == 1 and result.stderr == ""
    expect result.stdout == """
      elm (USD): disputes in 22 of 45 probes

        Collateral for Alder, threshold 0.00
          Exposure                  Agreement          Old function                              Why
          0.01 to 2,999.99          return 900,000.00  return 1,000,000.00 .. return 998,000.00  delivery's rounding on a return
          899,000.00 to 899,999.99  return 100,000.00  return 101,000.00                         delivery's rounding on a return
          900,000.01 to 999,999.99  nothing            return 100,000.00 .. return 1,000.00      delivery's rounding on a return
          Rounding disputes can recur at every multiple, and can go on past the ends of a row. These are the ones near a boundary.

        Today's call, disputed by 50,000.00: delivery's rounding on a return
        Collateral for Alder, threshold 0.00
          The agreement
            Exposure                                          50,000.00
            Less the threshold, stopping at zero                   0.00
            Collateral required                               50,000.00
            Less the value held                            1,000,000.00
            Unrounded amount                                -950,000.00
            Minimum, which is met                                  0.00
            Rounded down to a multiple of 100,000.00         900,000.00
            Result                                    return 900,000.00
          The old function
            Exposure                                      50,000.00
            Less the threshold, stopping at zero               0.00
            Collateral required                           50,000.00
            Less the value held                        1,000,000.00
            Unrounded amount                            -950,000.00
            Rounded up to a multiple of 1,000.00         950,000.00
            Minimum, which is met                              0.00
            Result                                return 950,000.00


      """
  })
}

test "probe shows that the old function would return what's only awaited" with scenarios {
  with_book(() => {
    a = party("Alder", holds: [holding("cash", "400000")], awaiting: "600000")
    write_book([Draft { name: "elm", exposure: "100000", a, b: party("Elm") }])
    result = run_command("probe book.json")
    expect result.exit_code == 1 and result.stderr == ""
    expect result.stdout.cut('\n').1 == """

        Collateral for Alder, threshold 0.00
          Exposure          Agreement          Old function                              Why
          up to 599,999.99  return 400,000.00  return 1,000,000.00 .. return 400,000.01  returned more than is held

        Today's call, disputed by 500,000.00: returned more than is held
        Collateral for Alder, threshold 0.00
          The agreement
            Exposure                                     100,000.00
            Less the threshold, stopping at zero               0.00
            Collateral required                          100,000.00
            Less the value held                          400,000.00
            Less the value awaited                       600,000.00
            Unrounded amount                            -900,000.00
            Minimum, which is met                              0.00
            Limited to the value held                    400,000.00
            Result                                return 400,000.00
          The old function
            Exposure                                     100,000.00
            Less the threshold, stopping at zero               0.00
            Collateral required                          100,000.00
            Less the value held                          400,000.00
            Less the value awaited                       600,000.00
            Unrounded amount                            -900,000.00
            Minimum, which is met                              0.00
            Result                                return 900,000.00


      """
  })
}

test "the old function is given the same net independent amount as the agreement uses" {
  cases = audit.cases(book.parse(book_of([elm_with_threshold_first]))[0])
  expect cases.map(case => case.today?.old_answer) == [0, 1_000_000]
  expect cases.map(case => case.is_disputed()) == [true, false]
}
