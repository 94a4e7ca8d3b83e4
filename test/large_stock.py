#!/usr/bin/env python3
"""Settles large books from large stocks. Searching the whole stock for each piece would time out."""
import json
import os
import subprocess

COUNT = int(os.environ.get("COUNT", 100_000))
LARGEST = 10**15


def agreement(name, exposure, may_give, holds=(), independent_amount=0):
    return {
        "name": name,
        "currency": "USD",
        "exposure": exposure,
        "a": {"name": "Alder", "holds": list(holds)},
        "b": {"name": "Birch"},
        "steps": [
            {"step": "independent_amount", "a": 0, "b": independent_amount},
            {"step": "collateral", "a": {}, "b": may_give},
        ],
    }


def entry(asset, market_value, **others):
    return {"party": "Birch", "asset": asset, "currency": "USD", "market_value": market_value, **others}


def settle(book, stock, exit_code):
    for name, items in [("book.json", book), ("stock.json", stock)]:
        with open(name, "w") as file:
            file.write(json.dumps(items))
    command = [os.environ["PROGRAM"], "settle", "book.json", "--stock", "stock.json"]
    done = subprocess.run(command, capture_output=True, text=True, timeout=COUNT / 2000)
    assert (done.returncode, done.stderr) == (exit_code, ""), (done.returncode, done.stderr[:1000])
    return done.stdout.splitlines()


# Each agreement uses up one entry, behind many that none of them can use. The last finds nothing.
book = [agreement(f"deal{n}", 97, {"gilt": 3, "junk": 100}) for n in range(COUNT + 1)]
unusable = [entry("share", 100), entry("junk", 100), entry("gilt", 0.01), entry("gilt", 100, currency="EUR")]
lines = settle(book, unusable * COUNT + [entry("gilt", 100)] * COUNT, 1)
assert lines[1::2] == ["  gilt worth 100.00, counting for 97.00"] * COUNT + ["  short by 97.00"]

# One agreement has many assets to deliver, to choose from, and to return.
assets = [f"bond{n}" for n in range(COUNT)]
may_give = {asset: 50 for asset in reversed(assets)}
pieces = [f"  {asset} worth 2.00, counting for 1.00" for asset in assets]
assert settle([agreement("wide", COUNT, may_give)], [entry(asset, 2) for asset in assets], 0)[1:] == pieces
assert settle([agreement("wide", 1, may_give)], [], 0)[1:] == [f"  choice: {asset} worth 2.00" for asset in may_give]
holds = [{"asset": asset, "market_value": 2} for asset in assets]
assert settle([agreement("wide", 0, may_give, holds)], [], 0)[1:] == pieces

# A delivery can be larger than any one entry or choice may be.
book = [agreement("huge", LARGEST, {"junk": 99.9999, "cash": 0}, independent_amount=LARGEST)]
call = "huge: Birch delivers USD 2,000,000,000,000,000.00 to Alder"
assert settle(book, [], 1) == [call, "  short by 2,000,000,000,000,000.00"]
assert settle(book, [entry("junk", LARGEST)] + [entry("cash", LARGEST, lot=LARGEST)] * 3, 0) == [
    call,
    "  junk worth 1,000,000,000,000,000.00, counting for 1,000,000,000.00",
    "  cash worth 1,000,000,000,000,000.00, counting for 1,000,000,000,000,000.00",
    "  cash worth 1,000,000,000,000,000.00, counting for 1,000,000,000,000,000.00",
    "  over by 1,000,000,000.00",
]
