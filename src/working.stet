// Sets out a calculation a line at a time, so that a person can check it.
import ./agreement { Agreement, Party, Side }
import ./faults { Fault }
import ./figures { figure, movement_text, threshold_text }
import ./layout { Line }
import ./margin { Terms }
import ./money { Amount, Exposure, Money, Rounding }
import ./probe { Probe }

fn line(label: Str, amount: Money) -> Line { Line { label, value: figure(amount) } }

// Returns the giver's rating, if its threshold depends on that.
pub fn rating(giver: Party) -> List<Line> {
  if giver.threshold.bands.is_empty() { return [] }
  [Line { label: "Rating of {giver.name}", value: giver.rating?.symbol else "unrated" }]
}

// Returns what each of a party's holdings counts for.
pub fn holdings(agreement: Agreement, holder: Side) -> List<Line> {
  discounts = agreement.party(holder.other()).may_give
  agreement.party(holder).holds.map(holding => {
    treatment = match discounts.get(holding.asset) {
      some(discount) => "less {discount.text().without_trailing_zeros()}%"
      none => "ineligible"
    }

    line(
      "Holds {holding.asset} worth {figure(holding.market_value)}, {treatment}",
      holding.value(discounts),
    )
  })
}

// Returns the steps from an exposure to the unrounded amount.
fn unrounded_lines(terms: Terms, exposure: Exposure) -> List<Line> {
  var lines: List<Line> = [
    line("Exposure", exposure),
    Line { label: "Less the threshold, stopping at zero", value: threshold_text(terms.threshold) },
  ]

  if terms.independent_amount != 0 {
    at = if terms.order is :threshold_first { 2 } else { 1 }
    lines.insert(at, line("Plus the net independent amount", terms.independent_amount))
  }

  lines.push(line("Collateral required", terms.required(exposure)))
  lines.push(line("Less the value held", terms.held))
  if terms.awaited > 0 { lines.push(line("Less the value awaited", terms.awaited)) }
  lines + [line("Unrounded amount", terms.unrounded(exposure))]
}

fn minimum_line(minimum: Amount, size: Money) -> Line {
  line(if size >= minimum { "Minimum, which is met" } else { "Minimum, which isn't met" }, minimum)
}

fn rounding_lines(rounding: Rounding, size: Money) -> List<Line> {
  if rounding.multiple == money.cent { return [] }
  way = match rounding.direction {
    :up => "up to a"
    :down => "down to a"
    :nearest => "to the nearest"
  }

  [line("Rounded {way} multiple of {figure(rounding.multiple)}", rounding.apply(size))]
}

fn result_line(movement: Money) -> Line { Line { label: "Result", value: movement_text(movement) } }

// Returns the agreement's own steps.
pub fn agreed(terms: Terms, exposure: Exposure) -> List<Line> {
  var lines = unrounded_lines(terms, exposure)
  unrounded = terms.unrounded(exposure)
  size = unrounded.abs()
  transfer = if unrounded > 0 { terms.deliveries } else { terms.returns }
  if size > 0 { lines.push(minimum_line(transfer.minimum, size)) }
  if size > 0 and size >= transfer.minimum {
    lines += rounding_lines(transfer.rounding, size)
    if unrounded < 0 and transfer.rounding.apply(size) > terms.held {
      lines.push(line("Limited to the value held", terms.held))
    }
  }

  lines + [result_line(terms.movement(exposure))]
}

// Returns the old function's steps. They're rebuilt from its known faults, so if those don't lead
// to its answer, only the answer is shown.
pub fn old_function(terms: Terms, probe: Probe) -> List<Line> {
  if probe.causes is none { return [result_line(probe.old_answer)] }

  understood = faults.misread(terms, Fault.all)
  size = understood.unrounded(probe.exposure).abs()
  rounding = understood.deliveries.rounding
  var lines = unrounded_lines(understood, probe.exposure)
  if size > 0 {
    lines += rounding_lines(rounding, size)
    lines.push(minimum_line(understood.deliveries.minimum, rounding.apply(size)))
  }

  lines + [result_line(probe.old_answer)]
}
