// Puts what the probes found into words.
import ./agreement { Agreement }
import ./audit { Case }
import ./faults { Fault }
import ./money { Money, max_amount }
import ./probe { Dispute }
import ./ratings { Rating }
import ./report { add_line, add_table }
import ./working { figure, movement_text, threshold_text }

// Describes a run of ratings. Returns none if it has them all.
fn ratings_text(band: [Rating?]) -> Text? {
  best = band[0] else return "unrated"
  worst = band[band.size - 1] else {
    return if best is :aaa { none } else { "rated {best} or worse, or unrated" }
  }

  if best == worst { "rated {best}" } else { "rated {best} to {worst}" }
}

fn threshold_sentence(agreement: Agreement, case: Case) -> Text {
  giver = agreement.party(case.holder.other()).name
  threshold = "threshold {threshold_text(case.terms.threshold)}"
  band = ratings_text(case.ratings) else return threshold
  "{threshold} with {giver} {band}{if case.today is none { "" } else { " (as today)" }}"
}

fn exposures_text(dispute: Dispute) -> Text {
  low = dispute.first.exposure
  high = dispute.last.exposure
  if low == high { return figure(low) }
  if low == -max_amount {
    return if high == max_amount { "any" } else { "up to {figure(high)}" }
  }

  if high == max_amount { "from {figure(low)}" } else { "{figure(low)} to {figure(high)}" }
}

fn movements_text(first: Money, last: Money) -> Text {
  if first == last { return movement_text(first) }
  "{movement_text(first)} .. {movement_text(last)}"
}

fn causes_text(causes: List<Fault>?) -> Text {
  known = causes else return "not a known fault"
  known.map(fault => "{fault.title}").join("; ")
}

fn add_disputes(edit out: Text, agreement: Agreement, case: Case) {
  disputes = probe.disputes(case.probes)
  if disputes.is_empty() { return }

  holder = agreement.party(case.holder).name
  out.add("\n")
  add_line(edit out, "  Collateral for {holder}, {threshold_sentence(agreement, case)}")
  var rows: List<List<Text>> = [["Exposure", "Agreement", "Old function", "Why"]]
  for dispute in disputes {
    rows.push([
      exposures_text(dispute),
      movements_text(dispute.first.agreed, dispute.last.agreed),
      movements_text(dispute.first.old_answer, dispute.last.old_answer),
      causes_text(dispute.causes),
    ])
  }

  add_table(edit out, "    ", rows, [])
  if probe.may_repeat(disputes) {
    out.add(
      "    Rounding disputes can recur at every multiple. These are the ones near a boundary.\n"
    )
  }
}

pub fn describe(agreement: Agreement, cases: [Case]) -> Text {
  probes = cases.flat_map(case => case.probes) + cases.filter_map(case => case.today)
  disputed = probes.count(each_probe => each_probe.is_disputed())
  verdict = if disputed == 0 { "no dispute in" } else { "disputes in {disputed} of" }

  var out = ""
  add_line(edit out, "{agreement.name} ({agreement.currency}): {verdict} {probes.size} probes")
  for case in cases { add_disputes(edit out, agreement, case) }
  out + "\n"
}
