// The working that `explain` prints.
import server/scenarios { CommandResult, run_command }
import ../draft { Draft, cash_or_gilts, holding, party, rounded, rounding_step, schedule, step }
import ../main { with_book }
import ../model
import ./scene { elm_with_threshold_first, usual_steps, write_book, write_changed_book }

test "explain shows the rating, each holding and each step" with scenarios {
  with_book(() => {
    expect run_command("explain book.json --agreement birch --exposure 6000000").stdout == """
      birch: Alder Bank returns USD 1,900,000.00 to Birch Capital

        Collateral for Alder Bank
          Rating of Birch Capital                                       A
          Holds cash worth 944,000.00, less 0%                 944,000.00
          Holds treasury worth 2,000,000.00, less 2%         1,960,000.00
          Holds equity worth 500,000.00, ineligible                  0.00
          Exposure                                           6,000,000.00
          Less the threshold, stopping at zero               5,000,000.00
          Collateral required                                1,000,000.00
          Less the value held                                2,904,000.00
          Unrounded amount                                  -1,904,000.00
          Minimum, which is met                                100,000.00
          Rounded down to a multiple of 10,000.00            1,900,000.00
          Result                                      return 1,900,000.00

        Collateral for Birch Capital
          Exposure                              -6,000,000.00
          Less the threshold, stopping at zero      unlimited
          Collateral required                            0.00
          Less the value held                            0.00
          Unrounded amount                               0.00
          Result                                      nothing


      """
  })
}

test "explain shows a discount to its last place" with scenarios {
  with_book(() => {
    (discount, value) = each(("2.5", "1,950,000.00"), ("0.0125", "1,999,750.00"), ("100", "0.00"))
    write_changed_book(`"treasury": 2`, `"treasury": ` + discount)
    expect model.rows(run_command("explain book.json").stdout)
      .has("Holds treasury worth 2,000,000.00, less {discount}% | {value}")
  })
}

test "explain shows the value awaited, but only where there is one" with scenarios {
  with_book(() => {
    a = party("Alder", holds: [holding("gilt", "300000")], awaiting: "500000")
    write_book([Draft { name: "elm", exposure: "1000000", a, b: party("Elm"), steps: usual_steps }])
    expect run_command("explain book.json") == CommandResult {
      stdout: """
        elm: Elm delivers GBP 210,000.00 to Alder

          Collateral for Alder
            Holds gilt worth 300,000.00, less 3%           291,000.00
            Exposure                                     1,000,000.00
            Less the threshold, stopping at zero                 0.00
            Collateral required                          1,000,000.00
            Less the value held                            291,000.00
            Less the value awaited                         500,000.00
            Unrounded amount                               209,000.00
            Minimum, which is met                          100,000.00
            Rounded up to a multiple of 10,000.00          210,000.00
            Result                                 deliver 210,000.00

          Collateral for Elm
            Exposure                              -1,000,000.00
            Less the threshold, stopping at zero           0.00
            Collateral required                            0.00
            Less the value held                            0.00
            Unrounded amount                               0.00
            Result                                      nothing


        """,
    }
  })
}

test "after a threshold, only one working has a line for the independent amount" with scenarios {
  with_book(() => {
    write_book([elm_with_threshold_first])
    expect run_command("explain book.json") == CommandResult {
      stdout: """
        elm: Elm delivers GBP 500,000.00 to Alder
        elm: Alder delivers GBP 1,000,000.00 to Elm

          Collateral for Alder
            Exposure                                   -1,000,000.00
            Less the threshold, stopping at zero                0.00
            Plus the net independent amount               500,000.00
            Collateral required                           500,000.00
            Less the value held                                 0.00
            Unrounded amount                              500,000.00
            Minimum, which is met                               0.00
            Result                                deliver 500,000.00

          Collateral for Elm
            Exposure                                      1,000,000.00
            Less the threshold, stopping at zero                  0.00
            Collateral required                           1,000,000.00
            Less the value held                                   0.00
            Unrounded amount                              1,000,000.00
            Minimum, which is met                                 0.00
            Result                                deliver 1,000,000.00


        """,
    }
  })
}

test "explain shows an independent amount ahead of a threshold, and a cut return" with scenarios {
  with_book(() => {
    rated = schedule("0", `{"A-": 5000000, "BBB-": 1150000}`)
    write_book([
      Draft {
        name: "elm",
        exposure: "1000000",
        a: party("Alder", holds: [holding("gilt", "200000")]),
        b: party("Elm", rating: `"BBB"`),
        steps: [
          step("independent_amount", "0", "200000"),
          step("threshold", schedule(`"unlimited"`), rated),
          cash_or_gilts,
          step("minimum", "100000", "100000"),
          rounding_step(rounded("up", "10000"), rounded("up", "100000")),
        ],
      },
    ])

    expect run_command("explain book.json") == CommandResult {
      stdout: """
        elm: Alder returns GBP 194,000.00 to Elm

          Collateral for Alder
            Rating of Elm                                         BBB
            Holds gilt worth 200,000.00, less 3%           194,000.00
            Exposure                                     1,000,000.00
            Plus the net independent amount                200,000.00
            Less the threshold, stopping at zero         1,150,000.00
            Collateral required                             50,000.00
            Less the value held                            194,000.00
            Unrounded amount                              -144,000.00
            Minimum, which is met                          100,000.00
            Rounded up to a multiple of 100,000.00         200,000.00
            Limited to the value held                      194,000.00
            Result                                  return 194,000.00

          Collateral for Elm
            Exposure                              -1,000,000.00
            Plus the net independent amount         -200,000.00
            Less the threshold, stopping at zero      unlimited
            Collateral required                            0.00
            Less the value held                            0.00
            Unrounded amount                               0.00
            Result                                      nothing


        """,
    }
  })
}
