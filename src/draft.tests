// Writes the JSON of books and stocks for the tests. It calls nothing of the program's, so the
// models use it too.
//
// A name is only put in quotes, so it may have JSON's escapes. Any other value is JSON as it's to
// be written, so that a test can give a wrong one. What's none is left out.

// An agreement. Its parties come from `party`, and its steps from `step` and `rounding_step`.
pub data Draft {
  name: Text,
  currency: Text = "GBP",
  exposure: Text,
  a: Text = party("Alder"),
  b: Text,
  steps: List<Text> = [cash_or_gilts],
}

pub fn quoted(name: Str) -> Text { "\"{name}\"" }

pub fn list(items: [Text]) -> Text { "[{items.join(", ")}]" }

pub fn object(members: [(Text, Text?)]) -> Text {
  written = members.filter_map(((name, value)) => "{quoted(name)}: {try value}")
  "\{{written.join(", ")}}"
}

pub fn book_of(drafts: [Draft]) -> Text {
  list(drafts.map(draft => object([
    ("name", quoted(draft.name)),
    ("currency", quoted(draft.currency)),
    ("exposure", draft.exposure),
    ("a", draft.a),
    ("b", draft.b),
    ("steps", list(draft.steps)),
  ])))
}

pub fn party(
  name: Str,
  rating: Text? = none,
  holds: List<Text>? = none,
  awaiting: Text? = none,
) -> Text {
  object([
    ("name", quoted(name)),
    ("rating", rating),
    ("holds", holds.map(holdings => list(holdings))),
    ("awaiting", awaiting),
  ])
}

pub fn holding(asset: Str, market_value: Text, lot: Text? = none) -> Text {
  object([("asset", quoted(asset)), ("market_value", market_value), ("lot", lot)])
}

// Returns a step with a term for each party.
pub fn step(name: Str, a: Text, b: Text) -> Text {
  object([("step", quoted(name)), ("a", a), ("b", b)])
}

pub fn schedule(base: Text, by_rating: Text? = none) -> Text {
  object([("base", base), ("by_rating", by_rating)])
}

pub fn rounded(direction: Str, multiple: Text) -> Text {
  object([("direction", quoted(direction)), ("multiple", multiple)])
}

pub fn rounding_step(deliveries: Text, returns: Text) -> Text {
  object([("step", quoted("rounding")), ("deliveries", deliveries), ("returns", returns)])
}

pub const cash_or_gilts = step("collateral", `{"cash": 0, "gilt": 3}`, `{"cash": 0, "gilt": 3}`)

// A stock is a `list` of these.
pub fn stock_entry(
  owner: Str,
  asset: Str,
  currency: Str,
  market_value: Text,
  lot: Text? = none,
) -> Text {
  object([
    ("party", quoted(owner)),
    ("asset", quoted(asset)),
    ("currency", quoted(currency)),
    ("market_value", market_value),
    ("lot", lot),
  ])
}
