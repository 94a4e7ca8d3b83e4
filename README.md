# Collateral calls from contract terms

Works out the collateral that's owed under each agreement, from the steps that the agreement declares, and the assets that settle it. It also finds the exposures at which the documentation unit's old Python function, legacy/margin_call.py, asks for something else, and prints worked examples of them.

## Running it
Build it with `stet build`, which needs Python 3.11 or later and a C compiler. Keep tmp/main.foreign beside the program.

    tmp/main call examples/book.json      # the transfers that are due
    tmp/main explain examples/book.json   # the same, with the working
    tmp/main probe examples/book.json     # where the old function differs, and why
    tmp/main settle examples/book.json --stock examples/stock.json   # the assets to move
    tmp/main call examples/book.json --agreement birch --exposure 8154000

The last one prints:

    birch: Birch Capital delivers USD 250,000.00 to Alder Bank

`call` and `settle` also warn on standard error of each ineligible holding with a market value above zero, whether or not a transfer is due. An asset with a discount of 100% is eligible. The warnings come in the book's order, with a's holdings before b's, and don't change the exit code. Here there's one:

    collateral: birch: Alder Bank holds equity worth USD 500,000.00, which is ineligible

Each command takes `--agreement` to pick one agreement, and then `--exposure` to replace its exposure. An option that's given twice is refused, even with the same value. The exit code is 0 on success, 1 if `probe` found a dispute or `settle` printed a delivery that's short, 2 for a mistake in the book, the stock or the command line or if main.foreign is missing, and 3 if Python failed or output was lost.

## The book
A book is a JSON list of agreements, as in examples/book.json. Each has a `name`, a `currency`, two parties `a` and `b`, the `exposure` that b owes a (negative if a owes b), and its `steps`. A party has a `name`, and may have a `rating` from AAA to D and a list of the assets that it `holds` from the other party. A holding has an `asset` and a `market_value`, and may have a `lot`, which only `settle` uses. One party may be in many agreements.

A book is refused whole if an agreement's name, its currency, a party's name or an asset is blank, whether that asset is held or on a giver's list. It's also refused if two agreements, or an agreement's two parties, have the same name, as they do if they differ only in which control characters they have. Names that only look alike are different names, such as `Elm` and `Elm ` with a space, or two ways of encoding an accent.

A party may also have `awaiting`, the amount that it has already called from the other and not yet received, as in `"awaiting": 600000`. It's zero by default, takes no discount, and counts toward the limit on the total of that party's holdings. Every command counts it along with the value held, so it isn't called for again, and a working shows it as `Less the value awaited`. It can bring on a return, but **a return is still cut to the value held,** since what hasn't arrived can't be sent back.

The steps go in this order, except that the first two may be swapped. Only `collateral` is required. All but `rounding` give a term for `a` and one for `b`.

| Step | Its term | What it does |
|-|-|-|
| `independent_amount` | `500000` | Adds what the party gives whatever the exposure, less the other party's. If the threshold is declared first, this net amount stops at zero. |
| `threshold` | `{"base": 0, "by_rating": {"A-": 5000000}}` | Takes off what the party may owe unsecured, stopping at zero. That's the amount for the best rating that it reaches, or else the base. Either may be `"unlimited"`. |
| `collateral` | `{"cash": 0, "treasury": 2}` | Takes off the value held and the value awaited. It lists what the party may give, with each discount in percent. Anything else is ineligible. |
| `minimum` | `250000` | Drops a delivery or a return by the party if the unrounded amount is smaller. |
| `rounding` | `{"direction": "up", "multiple": 10000}`, for `deliveries` and for `returns` | Rounds `up`, `down` or to the `nearest` multiple. |

With the threshold first, the party with the larger independent amount gives the difference whatever the exposure, and nothing comes off the collateral that it's owed. That collateral's working has no line for it.

**A threshold can't rise as the rating falls.** A book is refused whole if any rating from AAA to D would get a larger threshold than a better one, whatever today's rating is. Equal thresholds are fine, and `"unlimited"` is larger than any amount. The base counts for the ratings below every band. If there's a band for D, the base is only for an unrated party, and may be anything. So "5,000,000, falling to zero at BB+" is `{"base": 0, "by_rating": {"BBB-": 5000000}}`. Ratings aren't compared between agreements, which may use different agencies.

## Settling in assets
`settle` prints what `call` does, with each transfer's assets beneath it. For the example book and stock, that's:

    birch: no transfer
    cedar: Cedar Fund delivers EUR 500,000.00 to Alder Bank
      choice: cash worth 500,000.00
    damson: Alder Bank returns GBP 291,000.00 to Damson Securities
      gilt worth 300,000.00, counting for 291,000.00
    damson: Alder Bank delivers GBP 1,250,000.00 to Damson Securities
      cash worth 400,000.00, counting for 400,000.00
      gilt worth 880,000.00, counting for 853,600.00
      over by 3,600.00

**The stock** is a JSON list of what parties have free to give, most preferred first, as in examples/stock.json. Each entry has a `party`, an `asset`, a `currency` and a `market_value`, and may have a `lot`. That's the market value of the smallest unit that can move, which is above zero, and 0.01 by default. A stock is refused whole for any mistake, such as an unknown field, a blank name or currency, a figure that a book would refuse, or a party that's in none of the book's agreements.

A *piece* of an entry or a holding is a whole number of lots, or all that's left of it. An entry or holding is skipped if it's ineligible, or if all that's left counts for nothing. Minimums and rounding aren't applied again to pieces.
- **A delivery** draws on the giver's entries in the agreement's currency, in the stock's order, until it's covered. From each it takes the smallest piece that covers what's still owed, or else all that's left. A piece counts as a new holding would. A last line gives any difference, as `over by` or `short by`.
- **A giver with no entry at all** gets choices, as does every giver without `--stock`. For each asset on its list, that's the least market value that covers the whole delivery, unless it would be over 1,000,000,000,000,000. With no choice, the delivery is `short by` its whole amount.
- **A return** draws on the holder's holdings, in the book's order, until nothing is left to return. From each it takes the largest piece that counts for no more than is still to be returned. A piece counts for the fall in its holding's discounted value. What lots leave over is `kept back`.

One stock serves the whole book, in the book's order. What one agreement takes is gone for the next, even if it ends short, and nothing that's delivered or returned joins the stock. What's awaited has already been sent, and takes nothing from it. **Another order of the agreements or of the stock might avoid a shortfall,** and `settle` doesn't look for one. With `--agreement`, the earlier agreements still draw on the stock first.

## Reading a probe
`probe` takes each party in turn as the holder of collateral, with each threshold that a rating could give the other. It asks both calculations about the cents around the threshold, each minimum, the point of balance, the nearest rounding steps and the point where the old answer passes the agreement's under the threshold. An exposure in its report is what the holder is owed.

    Exposure                      Agreement  Old function        Why
    8,144,000.01 to 8,153,999.99  nothing    deliver 250,000.00  rounded before the minimum

The two differ at every cent of a range. "Why" gives the causes at the exposures that were probed, so a cent between two probes may have another. Where returns and deliveries are rounded differently, disputes can recur at every multiple, so only those near a boundary are listed, and one may go on past the ends of its row. The report says both. Any dispute that needs another cause is listed. Today's call is then worked both ways if it's disputed, followed by an example of each other fault.

The old function is given the same net independent amount as the agreement uses, which stops at zero if the threshold is declared first. It knows nothing of `awaiting`, so it's given the value held and the value awaited added together. Where it would then return some of what's only awaited, the cause is "returned more than is held".

The Python function only gives an amount. Its working and the reasons come from a copy of its known faults in src/faults.stet, and are shown only if that copy gives the same amount. Otherwise the reason is "not a known fault".

If the old function fails to answer, `probe` stops with exit code 3 and a message that names the agreement, which gets no verdict. Reports already printed stay. That covers a function that raises an exception, exits, hangs, gives no number or can't be loaded, and a Python process that dies. In the last case, Stet's runtime logs a stack trace ahead of the message. If Python dies between two calls, it's started again and the probe carries on.

## Limits
- A party whose rating is withdrawn or left out gets the base threshold, even if that's larger than its last one. With `{"base": 5000000, "by_rating": {"D": 0}}`, a defaulter that loses its rating gets 5,000,000.
- Exit code 3 is promised for the old function's failures. It isn't promised if Python is killed before the book is read, or if one of the program's own processes is killed.

## What's proved
**The calls.** These start from an agreement's decoded JSON, and stop at the transfer, before it's printed. But for the one on counting once, the rules on amounts take each party's collateral by itself.
- An agreement is refused if its parties' names are printed alike, if a step is repeated or out of order, if it has no `collateral` step, or if a threshold rises as the rating falls. Once it's decoded, nothing else in the agreement itself gets it refused.
- In an accepted book, no two agreements' names are printed alike.
- An agreement keeps its name and its currency, and each declared term goes to its own party.
- The threshold and the independent amount are applied in the order that the agreement declares.
- An independent amount counts once. With thresholds of zero, in either order, the collateral required for a less that for b is the exposure, plus b's independent amount, less a's. With any thresholds that are declared first, the same goes for the part of the exposure that's over its threshold.
- No delivery is called while the value held and the value awaited together cover the collateral required.
- Nobody is asked for a transfer when the unrounded amount, which is the collateral required less both of those, is below their own minimum.
- An amount that reaches the minimum is rounded as the agreement declares for a delivery or for a return, and a return is then cut to what's held. The result is asked of the right party, unless it's zero. It may be below the minimum.
- However much is awaited, a return never exceeds the value held. That's the holdings' value after the giver's discounts, and is never more than their market value.
- An ineligible asset is valued at nothing, and changes no transfer, whichever party holds it.
- Only ineligible holdings with a market value are picked for a warning, and they add up to all the market value that's ineligible. That each comes once, in order, is only tested.
- Swapping the parties and their terms reverses each transfer without changing its amount.
- A rating gets the threshold of the best band that it reaches, and any other party gets the base. The order of the ratings is only tested.
- In an accepted book, a downgrade never raises a threshold.
- A larger exposure never leaves the holder with less, and working out a transfer never overflows or crashes.

**Settling.** These start from the agreements and the stock's entries as they've been read, and stop at the pieces and choices, before they're printed. The first two are proved for the whole book. The rest are proved for one transfer at a time, and gathering those results is only tested.
- Each transfer that's due is settled once, and no other is.
- No more of a stock entry is promised than there is.
- A delivery takes from the stock just what it promises, and nothing joins the stock.
- A delivery's pieces are the giver's own, eligible and in the agreement's currency. They count for at least the call, unless it's marked short, and then the giver has nothing usable left.
- Each choice is the least of an eligible asset that covers the delivery. No asset that could cover it within the limit is left out of a list of choices.
- A return takes whole lots or all of a holding, and never more than there is. It never lowers the value held by more than the call.

**It's only tested that a delivery takes whole lots and no more than it needs, and that a return hands back all that it can.** Finding the right piece of one entry or holding for a given amount is proved. But which ones are drawn on, in what order and for what amounts is not.

**The probe.** These stop at the list of disputed ranges, before it's printed. **Where the probes fall is only tested, so a verdict of "no dispute" isn't proved.**
- No rating of either party is left out, and each is taken with the threshold that it brings.
- Every probe around a boundary is in a range if it's disputed, and in none if it isn't.
- A range has the causes of all its probes, and no others.
- At every cent of a range that has causes, the agreement differs from the copy of the old function in src/faults.stet. That the Python function matches this copy between two probes is only tested.
- In a range that's "not a known fault", every cent was probed and found to differ.

## What's only tested
The models in src/model.tests and src/stock_model.tests work in whole cents, and share no code with the program.
- Decoding the JSON, refusing a blank name or asset, a figure or a total that's over the limit, or an option that's given twice, accepting agreements whose names differ, and that a step which isn't declared has no effect.
- All that's printed, and the exit codes. The model checks the calls for 6,000 agreements, each written both ways round, and each line of `explain` for 2,000. For 600, it checks the probe's verdict, each cell of its tables and each line of its worked examples.
- Reading or refusing a stock, who gets choices, and all that `settle` prints. Its output and exit code are compared with a model that tries every piece, for 1,000 books, whole and with `--agreement` and `--exposure`.
- That `call` and `settle` warn of just the right holdings, in order, on drawn books, and that a printed call has its agreement, its currency and two different names.
- That `awaiting` changes nothing in a book in which nothing is awaited.
- That the working leads to its result. A test does what each line says, knowing nothing of the terms, for the agreement and for the old function.
- That each boundary is probed, that no dispute is missed unless it's down to the rounding of returns alone and the report says that those recur and can go on past a row, and so that an agreement is never wrongly called clean. On agreements of a few cents, the probes and ranges are compared with the real Python function at every exposure.
- That the old function is given the right figures, that a probe's causes are the fewest faults that give its answer, and that today's call is probed at today's exposure and rating.
- That `probe` exits with 3 and names the agreement when the old function fails to answer. A script breaks the real function in 22 ways, at the start, middle and end of each agreement.
- That the known faults account for all that the Python function does. The probes are placed for those faults, so a new fault elsewhere could be missed, and the agreement called clean.

## What's checked as it runs
Nothing is proved about the Python function. It runs in a sandbox, and the count and range of its answers are checked on every call. Each answer is also compared with the copy of its known faults, and gets no causes if they differ.
