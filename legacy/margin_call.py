"""The documentation unit's collateral calculation.

The command measures each agreement against this function, so its mistakes are kept on purpose.
"""
from decimal import ROUND_DOWN, ROUND_HALF_UP, ROUND_UP, Decimal

ROUNDINGS = {"up": ROUND_UP, "down": ROUND_DOWN, "nearest": ROUND_HALF_UP}


def margin_call(exposure, threshold, independent_amount, held, minimum, multiple, direction):
    """Returns what the counterparty has to deliver, or what it gets back if that's negative."""
    required = max(exposure + independent_amount - threshold, Decimal(0))
    multiples = ((required - held) / multiple).to_integral_value(ROUNDINGS[direction])
    amount = multiples * multiple
    if abs(amount) < minimum:
        return Decimal(0)
    return amount
