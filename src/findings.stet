// Puts what the probes found into words.
import ./agreement { Agreement }
import ./audit { Case, Example }
import ./faults { Fault }
import ./figures { figure, movement_text, threshold_text }
import ./layout { add_line, add_table, add_working }
import ./money { Money, max_amount }
import ./probe { Dispute }
import ./ratings { Rating }
import ./working

// Describes a run of ratings. Returns none if it has them all.
fn ratings_text(band: [Rating?]) -> Text? {
  best = band[0] else return "unrated"
  worst = band[band.size - 1] else {
    return if best is :aaa { none } else { "rated {best} or worse, or unrated" }
  }

  if best == worst { "rated {best}" } else { "rated {best} to {worst}" }
}

fn heading(agreement: Agreement, case: Case) -> Text {
  holder = agreement.party(case.holder).name
  var text = "Collateral for {holder}, threshold {threshold_text(case.terms.threshold)}"
  if ratings_text(case.ratings) is some(band) {
    text.add(" with {agreement.party(case.holder.other()).name} {band}")
    if case.today is not none { text.add(" (as today)") }
  }

  text
}

fn exposures_text(dispute: Dispute) -> Text {
  low = dispute.first.exposure
  high = dispute.last.exposure
  if low == high { return figure(low) }
  if low == -max_amount {
    return if high == max_amount { "any" } else { "up to {figure(high)}" }
  }

  if high == max_amount { "from {figure(low)}" } else { "{figure(low)} to {figure(high)}" }
}

fn movements_text(first: Money, last: Money) -> Text {
  if first == last { return movement_text(first) }
  "{movement_text(first)} .. {movement_text(last)}"
}

fn causes_text(causes: List<Fault>?) -> Text {
  known = causes else return "not a known fault"
  known.map(fault => "{fault.title}").join("; ")
}

fn add_disputes(edit out: Text, agreement: Agreement, case: Case) {
  disputes = probe.disputes(case.probes)
  if disputes.is_empty() { return }

  out.add("\n")
  add_line(edit out, "  {heading(agreement, case)}")
  var rows: List<List<Text>> = [["Exposure", "Agreement", "Old function", "Why"]]
  for dispute in disputes {
    rows.push([
      exposures_text(dispute),
      movements_text(dispute.first.agreed, dispute.last.agreed),
      movements_text(dispute.first.old_answer, dispute.last.old_answer),
      causes_text(dispute.causes),
    ])
  }

  add_table(edit out, "    ", rows, [])
  if probe.may_repeat(disputes) {
    out.add(
      "    Rounding disputes can recur at every multiple, and can go on past the ends of a row. "
        + "These are the ones near a boundary.\n"
    )
  }
}

fn add_example(edit out: Text, agreement: Agreement, example: Example) {
  title = if example.is_today { "Today's call" } else { "Example" }
  terms = example.case.terms
  out.add("\n  {title}, disputed by {figure(example.probe.difference())}: ")
  add_line(edit out, causes_text(example.probe.causes))
  add_line(edit out, "  {heading(agreement, example.case)}")
  out.add("    The agreement\n")
  add_working(edit out, "      ", working.agreed(terms, example.probe.exposure))
  out.add("    The old function\n")
  add_working(edit out, "      ", working.old_function(terms, example.probe))
}

pub fn describe(agreement: Agreement, cases: [Case]) -> Text {
  probes = cases.flat_map(case => case.probes) + cases.filter_map(case => case.today)
  disputed = probes.count(each_probe => each_probe.is_disputed())
  verdict = if disputed == 0 { "no dispute in" } else { "disputes in {disputed} of" }

  var out = ""
  add_line(edit out, "{agreement.name} ({agreement.currency}): {verdict} {probes.size} probes")
  for case in cases { add_disputes(edit out, agreement, case) }
  for example in audit.examples(cases) { add_example(edit out, agreement, example) }
  out + "\n"
}
