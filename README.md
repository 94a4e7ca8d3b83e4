# Collateral calls from contract terms

Works out the collateral that's owed under each agreement, from the steps that the agreement declares. It also finds the exposures at which the documentation unit's old Python function, legacy/margin_call.py, asks for something else, and prints worked examples of them.

## Running it
Build it with `stet build`, which needs Python 3.11 or later and a C compiler. Keep tmp/main.foreign beside the program.

    tmp/main call examples/book.json      # the transfers that are due
    tmp/main explain examples/book.json   # the same, with the working
    tmp/main probe examples/book.json     # where the old function differs, and why
    tmp/main call examples/book.json --agreement birch --exposure 8154000

The last one prints:

    birch: Birch Capital delivers USD 250,000.00 to Alder Bank

Each command takes `--agreement` to pick one agreement, and then `--exposure` to replace its exposure. The exit code is 0 on success, 1 if `probe` found a dispute, 2 for a mistake in the book or the command line, and 3 if Python failed or output was lost.

## The book
A book is a JSON list of agreements, as in examples/book.json. Each has a `name`, a `currency`, two parties `a` and `b`, the `exposure` that b owes a (negative if a owes b), and its `steps`. A party has a `name`, and may have a `rating` from AAA to D and a list of the assets that it `holds` from the other party.

The steps go in this order, except that the first two may be swapped. Only `collateral` is required. All but `rounding` give a term for `a` and one for `b`.

| Step | Its term | What it does |
|-|-|-|
| `independent_amount` | `500000` | Adds what the party gives whatever the exposure, less the other party's. |
| `threshold` | `{"base": 0, "by_rating": {"A-": 5000000}}` | Takes off what the party may owe unsecured, stopping at zero. That's the amount for the best rating that it reaches, or else the base. Either may be `"unlimited"`. |
| `collateral` | `{"cash": 0, "treasury": 2}` | Takes off the value held. It lists what the party may give, with each discount in percent. Anything else is ineligible. |
| `minimum` | `250000` | Drops a delivery or a return by the party if the unrounded amount is smaller. |
| `rounding` | `{"direction": "up", "multiple": 10000}`, for `deliveries` and for `returns` | Rounds `up`, `down` or to the `nearest` multiple. |

## Reading a probe
`probe` takes each party in turn as the holder of collateral, with each threshold that a rating could give the other. It asks both calculations about the cents around the threshold, each minimum, the point of balance and the nearest rounding steps. An exposure in its report is what the holder is owed.

    Exposure                      Agreement  Old function        Why
    8,144,000.01 to 8,153,999.99  nothing    deliver 250,000.00  rounded before the minimum

The two differ at every cent of a range. Where returns and deliveries are rounded differently, disputes can recur at every multiple, so only those near a boundary are listed, and the report says so. Today's call is then worked both ways if it's disputed, followed by an example of each other fault.

The Python function only gives an amount. Its working and the reasons come from a copy of its known faults in src/faults.stet, and are shown only if that copy gives the same amount. Otherwise the reason is "not a known fault".

## What's proved
For every agreement, once it has been read:
- Nobody is asked for a transfer when the unrounded amount is below their own minimum.
- An amount that reaches the minimum is called for, rounded as a delivery or a return is, with a return cut to what's held. Picking that minimum and rounding out of the agreement is only tested.
- A return never exceeds the discounted value held, which never exceeds the market value.
- An ineligible asset is valued at nothing, and adding one to a party's holdings changes no transfer.
- Swapping the parties and their terms reverses each transfer without changing its amount.
- A rating gets the threshold of the best band that it reaches, or else the base. The order of the ratings is only tested.
- A larger exposure never leaves the holder with less, and working out a transfer never overflows or crashes.
- The two answers differ at both ends of each disputed range, and a list of probes with a dispute in it gives at least one range.

## What's only tested
- Reading the book, giving each party's side the right terms, and printing. An independent model checks the printed calls for 3,000 agreements, each written both ways round.
- That a range is disputed all the way through, and that no dispute is missed except the recurring ones. On agreements of a few cents, the report is compared with the real Python function at every exposure.
- That the known faults account for all that the Python function does. This is also checked at each probe. The probes are placed for those faults, so a new fault elsewhere could be missed.

Nothing is proved about the Python function. It runs in a sandbox, and the count and range of its answers are checked on every call.
