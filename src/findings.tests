import random
import ./book
import ./legacy { Legacy }
import ./model { Band, Deal, Leg }
import ./report

test "a run of ratings is described by its ends" {
  expect ratings_text([:aa, :aa_minus, :a_plus]) == "rated AA to A+"
  expect ratings_text([:aaa]) == "rated AAA"
  expect ratings_text([:c, :d, none]) == "rated C or worse, or unrated"
  expect ratings_text([none]) == "unrated"
}

fn range_text(low: money.Exposure, high: money.Exposure) -> Text {
  first = probe.Probe { exposure: low, agreed: 0, old_answer: 1, causes: none }
  exposures_text(Dispute { first, last: probe.Probe { ..first, exposure: high }, causes: none })
}

test "a range that reaches the largest exposure is open at that end" {
  expect range_text(5, 5) == "5.00"
  expect range_text(-5, 1000) == "-5.00 to 1,000.00"
  expect range_text(-max_amount, 5) == "up to 5.00"
  expect range_text(5, max_amount) == "from 5.00"
  expect range_text(-max_amount, max_amount) == "any"
}

test "any agreement can be probed and described, and every dispute has a cause" (
  agreement: Agreement,
) {
  cases = audit.cases(agreement)
  expect cases.all(case => case.probes.all(probed => probed.causes is not none))
  expect audit.examples(cases).is_empty() != cases.any(case => case.is_disputed())
  expect describe(agreement, cases) succeeds
  expect report.explanation(agreement) succeeds
}

// On this agreement, the old function's known faults never show.
const plain = Agreement {
  name: "x",
  currency: "USD",
  exposure: 500,
  a: agreement.Party { name: "Alder" },
  b: agreement.Party { name: "Birch" },
}

test "a new fault that shows only in today's call is still a dispute" {
  Legacy.margin_calls.answer_next(:ok([7]))
  cases = audit.cases(plain)
  expect cases.map(case => case.is_disputed()) == [true, false]

  printed = model.rows(describe(plain, cases))
  expect printed[0].starts_with("x (USD): disputes in 1 of ")
  expect printed[2] == "Today's call, disputed by 493.00: not a known fault"
  expect printed.last_items(3) == ["The old function", "Result | deliver 7.00", ""]
}

test "a row blames no known fault for an answer that the known faults don't explain" {
  Legacy.margin_calls.answer_next(:ok([7, 8, 8]))
  terms = plain.terms(:a)
  probes = probe.compare(terms, [1, 1.01, 2])
  printed = describe(plain, [Case { holder: :a, ratings: [none], terms, probes, today: none }])
  expect model.rows(printed)[4..7] == [
    "1.00 to 1.01 | deliver 1.00 .. deliver 1.01 | deliver 7.00 .. deliver 8.00 | not a known fault",
    "2.00 | deliver 2.00 | deliver 8.00 | not a known fault",
    "",
  ]
}

// The tests below check the report as it's printed. They take only the probes' positions from the
// program, and all else from the model. The old answers in the report are the real Python's.

// Every boundary of the model's deals is well within this many cents of zero.
const reach = 240

fn read_cents(text: Str) -> Int { text.replace(".", "").to_int() else panic("it's a figure") }

fn read_range(text: Str) -> (Int, Int) {
  match text.words().list() {
    ["any"] => (-max_amount.units, max_amount.units)
    ["up", "to", high] => (-max_amount.units, read_cents(high))
    ["from", low] => (read_cents(low), max_amount.units)
    [low, "to", high] => (read_cents(low), read_cents(high))
    else => (read_cents(text), read_cents(text))
  }
}

fn expected_amounts(first: Int, last: Int) -> Text {
  amounts: List<Int> = if first == last { [first] } else { [first, last] }
  amounts.map(cents => model.movement_words(cents)).join(" .. ")
}

// Checks each cell of a row, and returns its range.
fn check_row(row: Str, leg: Leg, probed: [Int]) -> (Int, Int) {
  [range, agreed, old_answers, why] =
    row.split_text(" | ").list() else panic("a row has four cells")
  (low, high) = read_range(range)
  expect low <= high
  expect agreed == expected_amounts(leg.at(low).agreed(), leg.at(high).agreed())
  expect old_answers == expected_amounts(leg.at(low).old_answer(), leg.at(high).old_answer())

  var causes = List<Text>()
  for exposure in probed.filter(exposure => low <= exposure <= high) {
    for cause in leg.at(exposure).causes() { causes.push_unique(cause) }
  }

  expect why == causes.join("; ")
  (low, high)
}

fn check_table(printed: [Text], band: Band, probed: [Int]) {
  expect printed[..2] == [band.heading, "Exposure | Agreement | Old function | Why"]
  may_recur = printed.any(row => row.contains(model.Fault.delivery_rounding.title))
  expect printed[printed.size - 1].starts_with("Rounding disputes can recur") == may_recur

  ranges = printed[2..printed.size - if may_recur { 1 } else { 0 }].map(
    row => check_row(row, band.leg, probed)
  )
  for at in 1..ranges.size { expect ranges[at - 1].1 < ranges[at].0 }
  for exposure in -reach..=reach {
    leg = band.leg.at(exposure)
    if ranges.any(((low, high)) => low <= exposure <= high) {
      expect leg.is_disputed()
    } else if leg.is_disputed() {
      rounded_alike = Leg { ..leg, deal: Deal { ..leg.deal, returns: leg.deal.deliveries } }
      expect may_recur and rounded_alike.agreed() == leg.old_answer() and not probed.has(exposure)

      // A reader takes the cent beside a row to be agreed, unless the report says otherwise.
      if ranges.any(((low, high)) => exposure == low - 1 or exposure == high + 1) {
        expect printed[printed.size - 1].contains("can go on past the ends of a row")
      }
    }
  }
}

fn expected_example(title: Str, band: Band, exposure: Int) -> List<Text> {
  leg = band.leg.at(exposure)
  difference = model.dollars((leg.agreed() - leg.old_answer()).abs())
  var lines: List<Text> = [
    "{title}, disputed by {difference}: {leg.causes().join("; ")}",
    band.heading,
  ]
  lines + ["The agreement"] + leg.agreed_rows() + ["The old function"] + leg.old_rows()
}

// Today's disputes come first. Each later example adds a cause, until they've all been shown.
fn check_examples(printed: [List<Text>], bands: [Band], causes: [Text]) {
  today = bands.filter(band => band.is_today and band.leg.is_disputed())
  expect printed[..today.size]
    == today.map(band => expected_example("Today's call", band, band.leg.exposure))

  var shown = Set.of(today.flat_map(band => band.leg.causes()))
  for example in printed[today.size..] {
    band =
      bands.first_where(candidate => candidate.heading == example[1]) else panic("no such heading")
    exposure = read_cents(example[3].trim_prefix("Exposure | "))
    expect example == expected_example("Example", band, exposure)

    example_causes = band.leg.at(exposure).causes()
    expect example_causes.any(cause => not shown.has(cause))
    shown.extend(example_causes)
  }

  expect shown == Set.of(causes)
}

fn differs_anywhere(leg: Leg) -> Bool {
  for exposure in -reach..=reach {
    if leg.at(exposure).is_disputed() { return true }
  }

  false
}

fn check_report(deal: Deal) {
  agreement = book.parse(deal.book())[0]
  cases = audit.cases(agreement)
  var paragraphs =
    describe(agreement, cases).trim_end().split_text("\n\n").map(text => model.rows(text))
  verdict = paragraphs.remove(0)

  bands = deal.legs().flat_map(leg => leg.bands())
  expect cases.size == bands.size
  var asked = deal.legs()
  for at, band in bands {
    probed = cases[at].probes.map(each_probe => each_probe.exposure.units)
    asked += probed.map(exposure => band.leg.at(exposure))
    if differs_anywhere(band.leg) { check_table(paragraphs.remove(0), band, probed) }
  }

  disputed = asked.count(leg => leg.is_disputed())
  summary = if disputed == 0 { "no dispute in" } else { "disputes in {disputed} of" }
  expect verdict == ["x (USD): {summary} {asked.size} probes"]
  check_examples(paragraphs, bands, asked.flat_map(leg => leg.causes()))
}

test "a probe's printed report matches the model's" {
  set_time_limit(120s)
  var rng = random.new(3)
  for _ in 0..600 { check_report(model.random_deal(edit rng)) }
}
