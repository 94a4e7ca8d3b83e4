import ./collateral { Holding }
import ./draft { Draft, book_of, holding, object, party, rounded, schedule, step }

const independent_step = step("independent_amount", "1", "2")
const threshold_step = step("threshold", schedule(`"unlimited"`), schedule("3", `{"A-": 4.50}`))
const collateral_step = step("collateral", `{"cash": 0}`, `{"bond": 2.5}`)
const minimum_step = step("minimum", "5", "6")
const rounding_step = draft.rounding_step(rounded("up", "7"), rounded("down", "8"))

// These have a market value of 10, and count for 9.75.
const bonds = holding("bond", "10")

// This has every step, and a different figure for each term.
const full = Draft {
  name: "x",
  currency: "EUR",
  exposure: "-9.99",
  a: party("Alder", holds: [bonds]),
  b: party("Birch", rating: `"BBB+"`),
  steps: [independent_step, threshold_step, collateral_step, minimum_step, rounding_step],
}

const full_book = book_of([full])

fn book_with(steps: [Text]) -> Text { book_of([Draft { ..full, steps }]) }

// Returns why a book is refused.
fn refusal(source: Str) -> Text {
  _ = parse(source) catch e { return "{e.place}: {e.reason}" }
  "it was accepted"
}

test "each term goes to its own party" {
  [read_back] = parse(full_book) else panic("there's one agreement")
  expect read_back == Agreement {
    name: "x",
    currency: "EUR",
    exposure: -9.99,
    a: Party {
      name: "Alder",
      holds: [Holding { asset: "bond", market_value: 10 }],
      independent_amount: 1,
      threshold: Schedule { base: :unlimited },
      may_give: Map.of_pairs([("cash", 0)]),
      minimum: 5,
    },
    b: Party {
      name: "Birch",
      rating: :bbb_plus,
      independent_amount: 2,
      threshold: Schedule {
        base: :limited(3),
        bands: [Band { floor: :a_minus, threshold: :limited(4.50) }],
      },
      may_give: Map.of_pairs([("bond", 2.5)]),
      minimum: 6,
    },
    order: :independent_amount_first,
    delivery_rounding: Rounding { direction: :up, multiple: 7 },
    return_rounding: Rounding { direction: :down, multiple: 8 },
  }
}

test "a holding's lot is a cent unless it's given" {
  expect parse(full_book)[0].a.holds[0].lot == 0.01
  a = party("Alder", holds: [holding("bond", "10", lot: "2.50")])
  expect parse(book_of([Draft { ..full, a }]))[0].a.holds[0].lot == 2.50
}

fn book_awaiting(a: Text, b: Text) -> Text {
  alder = party("Alder", holds: [bonds], awaiting: a)
  birch = party("Birch", rating: `"BBB+"`, awaiting: b)
  book_of([Draft { ..full, a: alder, b: birch }])
}

test "each party awaits its own amount, which is zero unless it's given" {
  read_back = parse(book_awaiting("11", "12.50"))[0]
  expect read_back.a.awaiting == 11 and read_back.b.awaiting == 12.50
  expect parse(book_awaiting("0", "0.00")) == parse(full_book)
}

test "what's awaited is refused as any other figure is" {
  (bad, reason) = each(
    ("-0.01", "must be 0 to 1000000000000000"),
    ("1000000000000000.01", "must be 0 to 1000000000000000"),
    ("0.001", "must have at most 2 digits after the point"),
  )

  expect refusal(book_awaiting("0", bad)) == "[0].b.awaiting: {reason}"
}

test "what's awaited has to be a number" {
  expect refusal(book_awaiting(each("null", `"unlimited"`, "[]"), "0"))
    .starts_with("[0].a.awaiting: ")
}

test "what a party awaits shares one limit with the market value of its own holdings" {
  expect parse(book_awaiting("999999999999990", "1000000000000000")) succeeds
  expect refusal(book_awaiting("999999999999990.01", "0"))
    == "[0].a: holds and awaiting must add up to at most 1000000000000000.00"
}

test "holdings that are over the limit by themselves are blamed alone" {
  a = party("Alder", holds: [bonds, holding("share", "999999999999990.01")])
  expect refusal(book_of([Draft { ..full, a }]))
    == "[0].a.holds: must add up to at most 1000000000000000.00"
}

test "the messages that spell out the limit on a total give the limit that's in force" {
  largest = holding("cash", money.max_amount.text())
  a = each(party("Alder", holds: [largest, bonds]), party("Alder", holds: [largest], awaiting: "1"))
  expect refusal(book_of([Draft { ..full, a }])).ends_with(" at most {money.max_amount}")
}

test "the threshold may be declared ahead of the independent amount" {
  source = book_with([threshold_step, independent_step, collateral_step])
  expect parse(source)[0].order == :threshold_first
}

test "a step that isn't declared has no effect" {
  [read_back] = parse(book_with([collateral_step])) else panic("there's one agreement")
  party = read_back.party(each(agreement.Side.all))
  expect party.independent_amount == 0 and party.minimum == 0
  expect party.threshold.threshold_for(party.rating) == :limited(0)
  expect read_back.delivery_rounding.multiple == 0.01 and read_back.return_rounding.multiple == 0.01
}

test "steps that are out of order, repeated or missing are refused" {
  expect refusal(book_with([collateral_step, rounding_step, minimum_step]))
    == "x: the minimum step has to come before the rounding step"
  expect refusal(book_with([collateral_step, threshold_step]))
    == "x: the threshold step has to come before the collateral step"
  expect refusal(book_with([collateral_step, minimum_step, minimum_step]))
    == "x: the minimum step is declared twice"
  expect refusal(book_with([])) == "x: it needs a collateral step"
}

// These are the floors of the bands that are tried, best first, and the thresholds, smallest first.
const floors: List<Text> = ["AAA", "BB+", "C", "D"]
const levels: List<Text> = ["0", "0.01", "1000000000000000", `"unlimited"`]

test "a schedule is refused just if a rating would get more than a better one" {
  var bands = List<(Text, Text?)>(), by_rating = List<Int>()
  for floor in floors {
    if each(false, true) { continue }
    level = each(0..levels.size)
    bands.insert(bands.size / 2, (floor, levels[level]))
    by_rating.push(level)
  }

  base = each(0..levels.size)
  if not bands.any(band => band.0 == "D") { by_rating.push(base) }

  tried = schedule(levels[base], object(bands))
  (a, b) = each((tried, schedule("0")), (schedule("0"), tried))
  expect refusal(book_with([step("threshold", a, b), collateral_step]))
    == if by_rating.reversed().is_sorted() {
      "it was accepted"
    } else {
      "x: a threshold can't rise as the rating falls"
    }
}

test "two agreements can't share a name" {
  expect refusal(book_of([full, full])) == "x: another agreement has the same name"
}

test "of several mistakes, the JSON's is reported first, then a shared name, then an agreement's" {
  rising = step("threshold", schedule("0"), schedule("5", `{"D": 0, "C": 1, "CC": 0}`))
  var drafts: List<Draft> = [
    Draft { ..full, b: full.a, steps: [rising] },
    Draft { ..full, steps: [] },
    Draft { ..full, name: "z", currency: "" },
  ]

  // Mending each mistake shows the next.
  expect refusal(book_of(drafts)) == "[2].currency: can't be blank"
  drafts[2].currency = "EUR"
  expect refusal(book_of(drafts)) == "x: another agreement has the same name"
  drafts[1].name = "y"
  expect refusal(book_of(drafts)) == "x: it needs a collateral step"
  drafts[0].steps.push(collateral_step)
  expect refusal(book_of(drafts)) == "x: both parties have the same name"
  drafts[0].b = full.b
  expect refusal(book_of(drafts)) == "x: a threshold can't rise as the rating falls"
  drafts[0].steps[0] = threshold_step
  expect refusal(book_of(drafts)) == "y: it needs a collateral step"
}

test "a term that's out of range, inexact or misspelled is refused, and the message says where" {
  (good, bad, place) = each(
    (`-9.99`, `-9.999`, "[0].exposure"),
    (`-9.99`, `1000000000000000.01`, "[0].exposure"),
    (`"market_value": 10`, `"market_value": -1`, "[0].a.holds[0].market_value"),
    (`"market_value": 10`, `"market_value": 10, "lot": 0`, "[0].a.holds[0].lot"),
    (`"market_value": 10`, `"market_value": 10, "lot": 0.015`, "[0].a.holds[0].lot"),
    (`"BBB+"`, `"Baa1"`, "[0].b.rating"),
    (`"rating"`, `"ratings"`, "[0].b.ratings"),
    (`"base": 3`, `"base": -3`, "[0].steps[1].b.base"),
    (`4.50`, `4.505`, "[0].steps[1].b.by_rating"),
    (`"A-": 4.50`, `"A-": 4.50, "A-": 1`, "[0].steps[1].b.by_rating"),
    (`2.5`, `100.5`, "[0].steps[2].b.bond"),
    (`"a": 5, `, "", "[0].steps[3].a"),
    (`"minimum"`, `"minimal"`, "[0].steps[3]"),
    (`"multiple": 7`, `"multiple": 0`, "[0].steps[4].deliveries.multiple"),
    (`"direction": "down", `, "", "[0].steps[4].returns.direction"),
  )

  expect refusal(full_book.replace(good, bad)).starts_with(place)
}

test "any figure that's out of range is refused with its range" {
  (field, good, range) = each(
    ("exposure", "-9.99", "-1000000000000000 to 1000000000000000"),
    ("market_value", "10", "0 to 1000000000000000"),
    ("a", "1", "0 to 1000000000000000"),
    ("base", "3", "0 to 1000000000000000"),
    ("A-", "4.50", "0 to 1000000000000000"),
    ("bond", "2.5", "0 to 100"),
    ("a", "5", "0 to 1000000000000000"),
    ("multiple", "7", "0.01 to 1000000000000000"),
  )

  bad = each("-", "") + if field == "bond" { "100.0001" } else { "1000000000000000.01" }
  expect refusal(full_book.replace("\"{field}\": {good}", "\"{field}\": {bad}")).contains(range)
}

test "a damaged book never causes a panic" (position: u16, new_byte: u8?) {
  var source = copy full_book.bytes
  at = Int(position) % source.size
  if new_byte is some(byte) { source[at] = byte } else { source.truncate(at) }
  _ = parse(source) catch _ { return }
}
