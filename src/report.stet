// Puts each agreement's transfers into words.
import printf
import ./agreement { Agreement, Side, Transfer }
import ./money { Money }

fn figure(amount: Money) -> Text { amount.text().with_commas() }

// Names come from the book, so they're kept from moving the cursor or starting a line.
fn add_line(edit out: Text, line: Str) { out.add("{printf.replace_control_chars(line)}\n") }

fn sentence(agreement: Agreement, transfer: Transfer) -> Text {
  from = agreement.party(transfer.from).name
  to = agreement.party(transfer.from.other()).name
  "{from} {transfer.kind.verb} {agreement.currency} {figure(transfer.amount)} to {to}"
}

// Returns a line for each transfer that's due.
pub fn calls(agreement: Agreement) -> Text {
  var out = ""
  transfers = Side.all.filter_map(holder => agreement.transfer(holder))
  for transfer in transfers {
    add_line(edit out, "{agreement.name}: {sentence(agreement, transfer)}")
  }

  if transfers.is_empty() { add_line(edit out, "{agreement.name}: no transfer") }
  out
}
