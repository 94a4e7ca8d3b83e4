// Puts each agreement's transfers into words.
import ./agreement { Agreement, Side, Transfer, TransferKind }
import ./figures { figure }
import ./layout { add_line, add_working }
import ./names { printed }
import ./pieces { Pick }
import ./settlement { Settlement }
import ./working

fn add_call(edit out: Text, agreement: Agreement, transfer: Transfer) {
  from = agreement.party(transfer.from).name
  to = agreement.party(transfer.from.other()).name
  add_line(
    edit out,
    "{agreement.name}: {from} {transfer.kind.verb} {agreement.currency} {figure(transfer.amount)} to {to}",
  )
}

// Returns what's added for each thing that's due, or else a line that says that nothing is.
fn outline<T>(agreement: Agreement, due: [T], add: fn(edit Text, T)) -> Text {
  var out = ""
  for item in due { add(edit out, item) }
  if due.is_empty() { add_line(edit out, "{agreement.name}: no transfer") }
  out
}

// Returns a line for each transfer that's due.
pub fn calls(agreement: Agreement) -> Text {
  transfers = Side.all.filter_map(holder => agreement.transfer(holder))
  outline(agreement, transfers, (edit out, transfer) => add_call(edit out, agreement, transfer))
}

fn add_pick(edit out: Text, kind: TransferKind, pick: Pick) {
  for piece in pick.pieces {
    add_line(
      edit out,
      "  {piece.asset} worth {figure(piece.market_value)}, counting for {figure(piece.value)}",
    )
  }

  if pick.remainder == 0 { return }
  words = match kind {
    :deliver => if pick.remainder > 0 { "short by" } else { "over by" }
    :give_back => "kept back"
  }

  add_line(edit out, "  {words} {figure(pick.remainder.abs())}")
}

fn add_assets(edit out: Text, settled: Settlement) {
  match settled.assets {
    :picked(pick) => add_pick(edit out, settled.transfer.kind, pick)
    :choices(choices) => for choice in choices {
      add_line(edit out, "  choice: {choice.asset} worth {figure(choice.market_value)}")
    }
  }
}

// Returns the lines of `calls`, with each transfer's assets beneath it.
pub fn settled_calls(agreement: Agreement, settlements: [Settlement]) -> Text {
  outline(agreement, settlements, (edit out, settled) => {
    add_call(edit out, agreement, settled.transfer)
    add_assets(edit out, settled)
  })
}

// Returns a line, without its line break, for each holding that the calls ignore.
pub fn warnings(agreement: Agreement) -> List<Text> {
  Side.all.flat_map(holder => agreement.ignored_holdings(holder).map(holding => {
    printed(
      "{agreement.name}: {agreement.party(holder).name} holds {holding.asset} "
        + "worth {agreement.currency} {figure(holding.market_value)}, which is ineligible"
    )
  }))
}

// Returns the working for both legs, to follow an agreement's calls.
pub fn explanation(agreement: Agreement) -> Text {
  var out = ""
  for holder in Side.all {
    out.add("\n")
    add_line(edit out, "  Collateral for {agreement.party(holder).name}")
    lines = working.rating(agreement.party(holder.other()))
      + working.holdings(agreement, holder)
      + working.agreed(agreement.terms(holder), agreement.exposure_of(holder))
    add_working(edit out, "    ", lines)
  }

  out + "\n"
}
