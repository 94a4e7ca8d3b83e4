import random
import ./samples { round_up, sample_terms }
import ./small

const sample = Terms { ..sample_terms, independent_amount: 20, returns: round_up }

fn joined(lines: [Line]) -> Text { lines.map(line => "{line.label}: {line.value}").join("; ") }

test "the independent amount is shown where it's declared" {
  expect agreed(sample, 0)[1].value == "20.00"
  expect agreed(Terms { ..sample, order: :threshold_first }, 0)[2].value == "20.00"
}

test "an amount below the minimum isn't rounded" {
  expect joined(agreed(sample, 1679.99)[5..])
    == "Unrounded amount: 249.99; Minimum, which isn't met: 250.00; Result: nothing"
}

test "a return says when it's limited to what's held" {
  expect joined(agreed(sample, 0)[7..])
    == "Rounded up to a multiple of 100.00: 500.00; Limited to the value held: 450.00; "
      + "Result: return 450.00"
}

test "what's awaited has its own line, and doesn't raise the limit on a return" {
  expect joined(agreed(Terms { ..sample, awaited: 600 }, 0)[4..])
    == "Less the value held: 450.00; Less the value awaited: 600.00; Unrounded amount: -1,050.00; "
      + "Minimum, which is met: 250.00; Rounded up to a multiple of 100.00: 1,100.00; "
      + "Limited to the value held: 450.00; Result: return 450.00"
}

test "no working is made up for an answer that the known faults don't explain" {
  unexplained = Probe { exposure: 0, agreed: -450, old_answer: 7, causes: none }
  expect joined(old_function(sample, unexplained)) == "Result: deliver 7.00"
}

fn read_figure(text: Str) -> Money {
  Money.read(text.replace(",", "")) else panic("it's a figure")
}

// Checks a rounded figure against the words on its line.
fn check_rounding(label: Str, unrounded: Money, rounded: Money) {
  (way, some(step)) = label.cut_text(" multiple of ") else panic("no such label: {label}")
  multiple = read_figure(step)
  expect rounded % multiple == 0
  expect match way {
    "Rounded up to a" => unrounded <= rounded < unrounded + multiple
    "Rounded down to a" => rounded <= unrounded < rounded + multiple
    "Rounded to the nearest" => -multiple < (rounded - unrounded) * 2 <= multiple
    else => false
  }
}

// Does what each line says, as a counterparty would, and checks each total on the way. It knows
// nothing of the terms. Returns the delivery that it arrives at, which is negative for a return.
fn follow(lines: [Line]) -> Money {
  [Line { label: "Exposure", value: exposure }, .., Line { label: "Result", value: outcome }] =
    lines else panic("the working runs from an exposure to a result")
  var total = read_figure(exposure), held: Money = 0, is_return = false
  for line in lines[1..lines.size - 1] {
    // An unlimited threshold takes off everything.
    amount = if line.value == "unlimited" { total } else { read_figure(line.value) }
    match line.label {
      "Less the threshold, stopping at zero" => total = max(total - amount, 0)
      "Plus the net independent amount" => total += amount
      "Collateral required" => expect amount == total
      "Less the value held" => {
        held = amount
        total -= held
      }
      "Less the value awaited" => total -= amount
      "Unrounded amount" => {
        expect amount == total
        is_return = total < 0
        total = total.abs()
      }
      "Minimum, which is met" => expect total >= amount
      "Minimum, which isn't met" => {
        expect total < amount
        total = 0
      }
      "Limited to the value held" => {
        expect is_return and amount == held and amount < total
        total = amount
      }
      else => {
        check_rounding(line.label, total, amount)
        total = amount
      }
    }
  }

  verb = if is_return { "return" } else { "deliver" }
  expect outcome == if total == 0 { "nothing" } else { "{verb} {total.text().with_commas()}" }
  if is_return { -total } else { total }
}

// The old answers come from the real Python function.
fn follow_both_ways(terms: Terms, exposures: [Exposure]) {
  for probed in probe.compare(terms, exposures) {
    expect follow(agreed(terms, probed.exposure)) == probed.agreed
    expect follow(old_function(terms, probed)) == probed.old_answer
  }
}

test "a working's lines lead to its result, at any size" (terms: Terms, exposure: Exposure) {
  follow_both_ways(terms, [exposure])
}

test "a working's lines lead to its result at every cent of evenly spread terms" {
  set_time_limit(120s)
  var rng = random.new(1)
  for _ in 0..200 {
    follow_both_ways(small.random_terms(edit rng), small.exposures())
  }
}
