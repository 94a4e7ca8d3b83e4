# Collateral calls from contract terms

Two trading firms hand over assets, called collateral, when one owes the other more than they've agreed to leave unsecured. This program reads a *book* of such agreements and works out the transfers that are due, by the steps that each agreement declares. It also finds where the documentation unit's old Python function, legacy/margin_call.py, asks for a different amount, and shows why.

The *exposure* is what one party owes the other. The *giver* is the party that hands over collateral, and the *holder* is the party that it secures. A giver *delivers* collateral, and a holder *returns* what it no longer needs. Either party can be the holder, so each agreement is worked out both ways.

## Running it
Build the program with `stet build`, which needs Python 3.11 or later and a C compiler. That writes tmp/main, and the folder tmp/main.foreign, which has to stay beside it.

Save this book as book.json. Elm owes Alder 1,241,000, and may owe 1,000,000 unsecured.

```json
[{
  "name": "elm", "currency": "GBP", "exposure": 1241000,
  "a": {"name": "Alder"},
  "b": {"name": "Elm"},
  "steps": [
    {"step": "threshold", "a": {"base": "unlimited"}, "b": {"base": 1000000}},
    {"step": "collateral", "a": {}, "b": {"cash": 0, "gilt": 3}},
    {"step": "minimum", "a": 250000, "b": 250000},
    {"step": "rounding",
     "deliveries": {"direction": "up", "multiple": 10000},
     "returns": {"direction": "up", "multiple": 10000}}
  ]
}]
```

`call` prints the transfers that are due. Elm is 241,000 over its threshold, which is less than its minimum, so it delivers nothing until the exposure rises.

```console
$ tmp/main call book.json
elm: no transfer
$ tmp/main call book.json --agreement elm --exposure 1253000
elm: Elm delivers GBP 260,000.00 to Alder
```

`probe` shows that the old function would have asked for 250,000 today, because it rounds too soon.

```console
$ tmp/main probe book.json
elm (GBP): disputes in 5 of 30 probes

  Collateral for Alder, threshold 1,000,000.00
    Exposure                      Agreement  Old function        Why
    1,240,000.01 to 1,249,999.99  nothing    deliver 250,000.00  rounded before the minimum

  Today's call, disputed by 250,000.00: rounded before the minimum
  Collateral for Alder, threshold 1,000,000.00
    The agreement
      Exposure                              1,241,000.00
      Less the threshold, stopping at zero  1,000,000.00
      Collateral required                     241,000.00
      Less the value held                           0.00
      Unrounded amount                        241,000.00
      Minimum, which isn't met                250,000.00
      Result                                     nothing
    The old function
      Exposure                                     1,241,000.00
      Less the threshold, stopping at zero         1,000,000.00
      Collateral required                            241,000.00
      Less the value held                                  0.00
      Unrounded amount                               241,000.00
      Rounded up to a multiple of 10,000.00          250,000.00
      Minimum, which is met                          250,000.00
      Result                                 deliver 250,000.00
```

`explain` prints the calls with their working, and `settle` prints them with the assets to move. There's a larger book to try them on in examples/. Every command takes `--agreement` to pick one agreement, and then `--exposure` to replace its exposure.

| Exit code | Meaning |
|-|-|
| 0 | The command succeeded. |
| 1 | `probe` found a dispute, or `settle` printed a delivery that's short. |
| 2 | The book, the stock or the command line has a mistake, or main.foreign is missing. |
| 3 | The old function failed to answer, or output was lost. |

## The book
A book is a JSON list of agreements, and is refused whole if it has any mistake. Each agreement has its own `name`, a `currency`, two parties `a` and `b`, the `exposure` that b owes a (negative if a owes b), and its `steps`.

A party has a `name`, and may also have these fields:
- `rating` is its credit rating, from AAA to D.
- `holds` lists the assets that it holds from the other party. Each has an `asset` and a `market_value`, and may have a `lot`, which only `settle` uses.
- `awaiting` is the amount that it has called for and not yet received. That counts along with what it holds, so it isn't called for again.

The steps go in this order, except that the first two may be swapped. Only `collateral` is required. Every step but `rounding` gives a term for `a` and one for `b`.

| Step | Its term | What it does |
|-|-|-|
| `independent_amount` | `500000` | It adds what the giver gives whatever the exposure, less the holder's own amount. If the threshold is declared first, this net amount stops at zero. |
| `threshold` | `{"base": 0, "by_rating": {"A-": 5000000}}` | It takes off what the giver may owe unsecured, stopping at zero. That's the amount for the best rating that the giver reaches, or else the base. Either may be `"unlimited"`. |
| `collateral` | `{"cash": 0, "treasury": 2}` | It takes off the value held and the value awaited, which leaves the *unrounded amount*. The term lists what the party may give, with each discount in percent. Any other asset is *ineligible*, and counts for nothing. |
| `minimum` | `250000` | It drops a delivery or a return by the party if the unrounded amount is smaller. |
| `rounding` | `{"direction": "up", "multiple": 10000}`, for `deliveries` and for `returns` | It rounds `up`, `down` or to the `nearest` multiple. |

## Reading a probe
`probe` takes each party in turn as the holder, with each threshold that a rating could give the giver. It compares the two answers around every boundary, such as the threshold and each minimum. An exposure in its report is what the holder is owed, and the answers differ at every cent of a range.

The Python function only gives an amount. Its working and the reasons come from a copy of its known faults in src/faults.stet. If that copy gives another amount, the reason is "not a known fault".

## Settling in assets
The *stock* is a JSON list of what the parties have free to give, most preferred first. Each entry has a `party`, an `asset`, a `currency` and a `market_value`. It may have a `lot`, which is the market value of the smallest unit that can move, and is 0.01 by default. A stock is also refused whole if it has any mistake.

```console
$ tmp/main settle examples/book.json --stock examples/stock.json --agreement damson
damson: Alder Bank returns GBP 291,000.00 to Damson Securities
  gilt worth 300,000.00, counting for 291,000.00
damson: Alder Bank delivers GBP 1,250,000.00 to Damson Securities
  cash worth 400,000.00, counting for 400,000.00
  gilt worth 880,000.00, counting for 853,600.00
  over by 3,600.00
```

A delivery draws on the giver's entries in the agreement's currency, in the stock's order, and says if it ends `over by` or `short by` anything. A giver with no entry at all gets a `choice` of each asset that could cover the delivery, as does every giver without `--stock`. A return draws on the holder's holdings in the book's order, and what lots leave over is `kept back`.

## Warnings and limits
- **An asset's name has to match the giver's list exactly.** `call` and `settle` warn on standard error of each ineligible holding that's worth anything, but that doesn't change the exit code.
- **Names that only look alike are different names,** such as `Elm` and `Elm ` with a space, or two ways of encoding an accent.
- **A book is refused if a threshold rises as the rating falls.** Each rating in `by_rating` is the floor of a *band*, and the base is for the ratings below every band, so "5,000,000, falling to zero at BB+" is `{"base": 0, "by_rating": {"BBB-": 5000000}}`. Ratings aren't compared between agreements.
- **A party whose rating is withdrawn or left out gets the base,** even if that's larger than its last threshold. With a band for D, the base may be anything.
- **What's awaited can bring on a return, but a return is still cut to the value held,** since what hasn't arrived can't be sent back.
- **A probe doesn't list every rounding dispute.** Where returns and deliveries are rounded differently, disputes can recur at every multiple, and can go on past the ends of a row. The report says so. A cent between two probes may also have a cause that "Why" doesn't give.
- **The probes are placed for the old function's known faults,** so a new fault elsewhere could be missed, and the agreement called clean.
- **Another order of the agreements or of the stock might avoid a shortfall,** and `settle` doesn't look for one. One stock serves the whole book in order, even with `--agreement`.
- **Exit code 3 is promised for the old function's failures.** `probe` then stops, and names the agreement, which gets no verdict. That code isn't promised if Python is killed before the book is read, or if one of the program's own processes is killed.

NOTES.md has the rules that must always hold, and the finer points.

## What's proved
`stet prove` checks these for every input. They start once the JSON is decoded, and stop before anything is printed.

**Books**
- Taken by itself, an agreement is refused just if its parties' names print alike, a step is repeated or out of order, it has no `collateral` step, or a threshold rises as the rating falls. Otherwise each declared term goes to its own party.
- In an accepted book, no two agreements' names print alike, and a downgrade never raises a threshold.

**Calls**
- The threshold and the independent amount are applied in their declared order, and a rating gets the threshold of the best band that it reaches, or else the base.
- An independent amount counts once across both parties, if the thresholds are zero or are declared first.
- Nobody is asked for a transfer when the unrounded amount is below their minimum. An amount that reaches it is rounded as declared, and a return is then cut to the value held. The result is asked of the right party, unless it's zero.
- However much is awaited, a return never exceeds the value held, and no delivery is called while what's held and awaited covers the collateral required.
- An ineligible asset changes no transfer. The holdings that are picked for a warning are ineligible, and add up to all the market value that's ineligible.
- Swapping the parties and their terms reverses each transfer without changing its amount.
- A larger exposure never leaves the holder with less, and working out a transfer never overflows or crashes.

**Probes**
- No rating of either party is left out, and each is taken with the threshold that it brings.
- A probe around a boundary is in a range just if it's disputed, and a range has just the causes of its probes.
- At every cent of a range that has causes, the agreement differs from the copy of the old function. In any other range, every cent was probed and found to differ.

**Settling**
- Across the whole book, each transfer that's due is settled once, and no more of a stock entry is promised than there is.
- Any one delivery takes only the giver's own eligible assets, in the agreement's currency. They cover the call, unless it's marked short, and then the giver has nothing usable left.
- Each choice is the least of an eligible asset that covers the delivery, and no asset that could do so within the limit on a figure is left out.
- Any one return takes whole lots or all of a holding, and never more than there is. It never lowers the value held by more than the call.

## What's only tested
`stet test --scripts` runs the tests. They compare thousands of books with two models, src/model.tests and src/stock_model.tests, which share no code with the program. The tests of whole commands are in src/commands/, and one of them runs the examples on this page.

- Reading books, stocks and options is only tested. So are the order of the ratings, the limit on a figure, and that a step which isn't declared has no effect.
- All that's printed is only tested, as are the exit codes. That includes each warning coming once and in order, and each working leading to its result.
- **Where the probes fall is only tested, so a verdict of "no dispute" isn't proved.** Nor is it proved that the old function is given the right figures, that a probe's causes are the fewest that explain it, or that today's call is probed at today's exposure and rating.
- **It's only tested that a delivery takes whole lots and no more than it needs, and that a return hands back all that it can.** So are the order in which assets are drawn on, who gets choices, and the gathering of each transfer's assets into the book's.
- Nothing is proved about the Python function. Tests compare it with the copy of its faults, and a script breaks it in 22 ways. It runs in a sandbox, and the count and range of its answers are checked on every call.
