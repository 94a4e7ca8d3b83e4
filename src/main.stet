// The command line. This is the only module that reads files or prints.
import cli
import io
import ./agreement { Agreement }
import ./audit
import ./book
import ./findings
import ./money { Exposure, Money }
import ./report
import ./settlement
import ./stock { Stock }

// Works out the collateral that's owed under each agreement in a book.
type Command =
  | call(book: cli.File, Selection)  // print the transfers that are due
  | explain(book: cli.File, Selection)  // print them with their working
  | probe(book: cli.File, Selection)  // find the exposures that the old function gets wrong
  | settle(book: cli.File, Supply, Selection)  // print the transfers with their assets

data Selection {
  agreement: Text?,     // use only this agreement
  exposure: Supposed?,  // suppose that its party b owes its party a this much
} where exposure is none or agreement is not none, "--exposure needs --agreement"

// An exposure on the command line. It reads itself, so that a wrong one is refused with its range.
data Supposed { amount: Exposure }

Supposed is Shown {
  fn text(self) -> Text { @amount.text() }
}

Supposed is FromText {
  misfit = money.exposure_misfit

  fn read(text: Str) -> Supposed? { Supposed { amount: try Exposure.of(try Money.read(text)) } }
}

data Supply {
  stock: cli.File?,  // deliver from what this file lists as free to give
}

Command is cli.Cli
Supply is cli.Cli { stock as "--stock FILE" }

Selection is cli.Cli {
  agreement as "--agreement NAME", exposure as "--exposure AMOUNT"
}

const disputed: u8 = 1
const short: u8 = 1
const bad_input: u8 = 2
const incomplete: u8 = 3

type Failure { code: u8, message: LogLine }

fn read_file(file: cli.File) -> List<u8> {
  io.read(file.path()) catch e { fail Failure { code: bad_input, message: "{e}" } }
}

fn refusal(file: cli.File, mistake: book.Invalid) -> Failure {
  if mistake.place.is_empty() {
    return Failure { code: bad_input, message: "{file}: {mistake.reason}" }
  }

  Failure { code: bad_input, message: "{file}: {mistake.place}: {mistake.reason}" }
}

fn Selection.includes(self, agreement: Agreement) -> Bool {
  @agreement is none or @agreement == agreement.name
}

// Returns every agreement, with any exposure that's supposed for the selected one.
fn load_whole(file: cli.File, selection: Selection) -> List<Agreement> {
  source = read_file(file)
  var agreements = book.parse(source) catch e { fail refusal(file, e) }
  name = selection.agreement else return agreements
  edit chosen = agreements.first_where(agreement => agreement.name == name)
    else fail Failure { code: bad_input, message: "{file}: no agreement is named {name}" }
  chosen.exposure = selection.exposure?.amount else chosen.exposure
  agreements
}

fn load(file: cli.File, selection: Selection) -> List<Agreement> {
  var agreements = load_whole(file, selection)
  agreements.retain(agreement => selection.includes(agreement))
  agreements
}

fn load_stock(supply: Supply, agreements: [Agreement]) -> Stock {
  file = supply.stock else return Stock([])
  source = read_file(file)
  stock.parse(source, agreements) catch e { fail refusal(file, e) }
}

fn print(text: Str) {
  io.write_stdout(text) catch e {
    fail Failure { code: incomplete, message: "the output is incomplete: {e}" }
  }
}

fn warn(agreement: Agreement) {
  for warning in report.warnings(agreement) { io.print_error("collateral: {warning}") }
}

// Settles the whole book, and prints the selected part. Returns true if a delivery there is short.
fn settle_all(file: cli.File, supply: Supply, selection: Selection) -> Bool {
  agreements = load_whole(file, selection)
  var free = load_stock(supply, agreements), is_short = false
  for at, settlements in settlement.settle(agreements, edit free) {
    agreement = agreements[at]
    if not selection.includes(agreement) { continue }

    warn(agreement)
    print(report.settled_calls(agreement, settlements))
    if settlements.any(settled => settled.is_short()) { is_short = true }
  }

  is_short
}

// Returns true if anything is disputed.
fn probe_all(agreements: [Agreement]) -> Bool {
  var is_disputed = false
  for agreement in agreements {
    cases = audit.cases(agreement) catch e {
      fail Failure { code: incomplete, message: "{agreement.name}: {e.message}" }
    }

    print(findings.describe(agreement, cases))
    if cases.any(case => case.is_disputed()) { is_disputed = true }
  }

  is_disputed
}

fn run(command: Command) -> u8 {
  match command {
    :call(file, selection) => for agreement in load(file, selection) {
      warn(agreement)
      print(report.calls(agreement))
    }
    :explain(file, selection) => for agreement in load(file, selection) {
      print(report.calls(agreement) + report.explanation(agreement))
    }
    :probe(file, selection) => if probe_all(load(file, selection)) { return disputed }
    :settle(file, supply, selection) => if settle_all(file, supply, selection) { return short }
  }

  0
}

fn main() -> u8 {
  command = cli.read<Command>("collateral", reject_repeats: true) catch e { return cli.report(e) }
  run(command) catch failure { io.report(failure.code, "collateral: {failure.message}") }
}
