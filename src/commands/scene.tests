// What the tests in this folder share. Each runs the real main, inside `with_book`.
import server/scenarios { CommandResult, write_file }
import ../draft { Draft, cash_or_gilts, holding, party, rounded, rounding_step, schedule, step }
import ../main { sample }

pub fn write_book(drafts: [Draft]) { write_file("book.json", draft.book_of(drafts)) }

pub fn write_stock(entries: [Text]) { write_file("stock.json", draft.list(entries)) }

// Writes the example book with one of its words or figures changed.
pub fn write_changed_book(before: Str, after: Str) {
  write_file("book.json", sample.replace(before, after))
}

pub fn refused(message: Str) -> CommandResult {
  CommandResult { exit_code: 2, stderr: "collateral: {message}\n" }
}

// Alder holds 1,000,000 of cash, and is owed 50,000.
pub const elm = Draft {
  name: "elm",
  currency: "USD",
  exposure: "50000",
  a: party("Alder", holds: [holding("cash", "1000000")]),
  b: party("Elm"),
  steps: [
    step("collateral", `{}`, `{"cash": 0}`),
    rounding_step(rounded("up", "1000"), rounded("down", "100000")),
  ],
}

pub const usual_steps: List<Text> = [
  cash_or_gilts,
  step("minimum", "100000", "100000"),
  rounding_step(rounded("up", "10000"), rounded("down", "10000")),
]

pub fn fixed_thresholds(a: Text, b: Text) -> Text { step("threshold", schedule(a), schedule(b)) }

// Alder owes 1,000,000, and only Elm has an independent amount.
pub const elm_with_threshold_first = Draft {
  name: "elm",
  exposure: "-1000000",
  b: party("Elm"),
  steps: [fixed_thresholds("0", "0"), step("independent_amount", "0", "500000"), cash_or_gilts],
}
