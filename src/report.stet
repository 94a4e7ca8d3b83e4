// Puts each agreement's transfers into words.
import printf
import unicode
import ./agreement { Agreement, Side, Transfer }
import ./working { Line, figure }

// Names come from the book, so they're kept from moving the cursor or starting a line.
pub fn add_line(edit out: Text, line: Str) { out.add("{printf.replace_control_chars(line)}\n") }

pub fn add_table(edit out: Text, indent: Str, rows: [List<Text>], alignments: [unicode.Align]) {
  for row in unicode.format_table(rows, alignments).lines() { out.add("{indent}{row}\n") }
}

pub fn add_working(edit out: Text, indent: Str, lines: [Line]) {
  add_table(edit out, indent, lines.map(line => [line.label, line.value]), [:left, :right])
}

fn sentence(agreement: Agreement, transfer: Transfer) -> Text {
  from = agreement.party(transfer.from).name
  to = agreement.party(transfer.from.other()).name
  "{from} {transfer.kind.verb} {agreement.currency} {figure(transfer.amount)} to {to}"
}

// Returns a line for each transfer that's due.
pub fn calls(agreement: Agreement) -> Text {
  var out = ""
  transfers = Side.all.filter_map(holder => agreement.transfer(holder))
  for transfer in transfers {
    add_line(edit out, "{agreement.name}: {sentence(agreement, transfer)}")
  }

  if transfers.is_empty() { add_line(edit out, "{agreement.name}: no transfer") }
  out
}

// Returns a line, without its line break, for each holding that the calls ignore.
pub fn warnings(agreement: Agreement) -> List<Text> {
  Side.all.flat_map(holder => agreement.ignored_holdings(holder).map(holding => {
    printf.replace_control_chars(
      "{agreement.name}: {agreement.party(holder).name} holds {holding.asset} "
        + "worth {agreement.currency} {figure(holding.market_value)}, which is ineligible"
    )
  }))
}

// Returns the working for both legs, to follow an agreement's calls.
pub fn explanation(agreement: Agreement) -> Text {
  var out = ""
  for holder in Side.all {
    out.add("\n")
    add_line(edit out, "  Collateral for {agreement.party(holder).name}")
    lines = working.rating(agreement.party(holder.other()))
      + working.holdings(agreement, holder)
      + working.agreed(agreement.terms(holder), agreement.exposure_of(holder))
    add_working(edit out, "    ", lines)
  }

  out + "\n"
}
