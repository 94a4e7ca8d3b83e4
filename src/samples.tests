// The values that several modules' tests start from.
import ./collateral { Discounts }
import ./margin { Terms, TransferTerms }
import ./money { Money, Rounding }
import ./pieces { Pick }

pub const round_up = TransferTerms {
  minimum: 250,
  rounding: Rounding { direction: :up, multiple: 100 },
}

// The leg is in balance at an exposure of 1,450. A delivery starts at 1,700, and a return at 1,330.
pub const sample_terms = Terms {
  order: :independent_amount_first,
  threshold: :limited(1000),
  independent_amount: 0,
  held: 450,
  deliveries: round_up,
  returns: TransferTerms { minimum: 120, rounding: Rounding { direction: :down, multiple: 50 } },
}

pub const eligible: Discounts =
  Map.of_pairs([("cash", 0), ("gilt", 3), ("bond", 50), ("junk", 100)])

// The source, market value and value of each piece of a pick, and its remainder.
pub type Summary = (List<(Int, Money, Money)>, Money)

pub fn summary(pick: Pick) -> Summary {
  (pick.pieces.map(piece => (piece.source, piece.market_value, piece.value)), pick.remainder)
}
