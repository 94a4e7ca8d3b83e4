// Puts amounts into the words that every report uses.
import ./margin { Threshold }
import ./money { Money }

pub fn figure(amount: Money) -> Text { amount.text().with_commas() }

pub fn threshold_text(threshold: Threshold) -> Text {
  if threshold is :limited(limit) { figure(limit) } else { "unlimited" }
}

// Puts a delivery, or a return if it's negative, into words.
pub fn movement_text(movement: Money) -> Text {
  if movement == 0 { return "nothing" }
  if movement > 0 { "deliver {figure(movement)}" } else { "return {figure(-movement)}" }
}
