#!/usr/bin/env python3
"""Runs the built program, with its real Python function, on a large book and the largest figures."""
import json
import os
import subprocess

AGREEMENTS = 2000
LARGEST = 10**15


def agreement(name, exposure, threshold, holds, minimum, multiple):
    return {
        "name": name,
        "currency": "USD",
        "exposure": exposure,
        "a": {"name": "Alder", "rating": "AA", "holds": holds},
        "b": {"name": "Birch", "rating": "A"},
        "steps": [
            {"step": "threshold", "a": threshold, "b": threshold},
            {"step": "independent_amount", "a": 0, "b": minimum},
            {"step": "collateral", "a": {"cash": 0}, "b": {"cash": 0}},
            {"step": "minimum", "a": minimum // 2, "b": minimum},
            {
                "step": "rounding",
                "deliveries": {"direction": "up", "multiple": multiple},
                "returns": {"direction": "down", "multiple": multiple},
            },
        ],
    }


def run(command, agreements, exit_code, warnings=""):
    with open("book.json", "w") as file:
        json.dump(agreements, file)
    done = subprocess.run([os.environ["PROGRAM"], command, "book.json"], capture_output=True, text=True)
    assert (done.returncode, done.stderr) == (exit_code, warnings), (done.returncode, done.stderr[:1000])
    assert "not a known fault" not in done.stdout
    return done.stdout


def cash(amount):
    return {"asset": "cash", "market_value": amount}


rated = {"base": 0, "by_rating": {"AA-": 10_000_000, "A-": 5_000_000, "BBB-": 1_000_000}}
book = [
    agreement(f"deal{n}", 7_000_000 + n, rated, [cash(40_180)] * 50, 250_000, 10_000)
    for n in range(AGREEMENTS)
]

# The unrounded delivery starts at 241,000 and never reaches the minimum, but rounds up to it.
assert run("call", book, 0).count(": no transfer\n") == AGREEMENTS
assert run("explain", book, 0).count("Minimum, which isn't met") == AGREEMENTS
assert run("probe", book, 1).count("Today's call, disputed by 250,000.00") == AGREEMENTS

# With 241,000 on its way, what's left is too small for the old function to call either.
for entry in book:
    entry["a"]["awaiting"] = 241_000
assert run("call", book, 0).count(": no transfer\n") == AGREEMENTS
assert run("explain", book, 0).count("Less the value awaited") == AGREEMENTS
assert "Today's call" not in run("probe", book, 1)

# No warning is dropped, however many there are, or cut short, however long it is.
assets = [f"bond{n}" for n in range(100_000)] + ["x" * 100_000]
ignored = agreement("ignored", 0, {"base": 0}, [{"asset": asset, "market_value": 1} for asset in assets], 0, 1)
warnings = "".join(
    f"collateral: ignored: Alder holds {asset} worth USD 1.00, which is ineligible\n" for asset in assets
)
assert run("call", [ignored], 0, warnings) == "ignored: no transfer\n"

extremes = [
    agreement("owed", LARGEST, {"base": 0}, [], LARGEST, LARGEST - 1),
    agreement("owing", -LARGEST, {"base": LARGEST}, [cash(LARGEST)], 0, LARGEST - 1),
]
assert run("call", extremes, 0).splitlines() == [
    "owed: Birch delivers USD 2,999,999,999,999,997.00 to Alder",
    "owing: Alder returns USD 999,999,999,999,999.00 to Birch",
]
assert "return 1,999,999,999,999,998.00" in run("probe", extremes, 1)

# The most that can be awaited beside a holding doesn't add to its return.
awaiting = agreement("awaiting", -LARGEST, {"base": LARGEST}, [cash(1)], 0, LARGEST - 1)
awaiting["a"]["awaiting"] = LARGEST - 1
assert run("settle", [awaiting], 0).splitlines() == [
    "awaiting: Alder returns USD 1.00 to Birch",
    "  cash worth 1.00, counting for 1.00",
]
assert "return 1,999,999,999,999,998.00" in run("probe", [awaiting], 1)
