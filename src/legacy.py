"""The Python side of legacy.stet."""
from decimal import Decimal

from margin_call import margin_call
from stet import Inputs


def margin_calls(inputs: Inputs, exposures: list[Decimal]) -> list[Decimal]:
    threshold = Decimal("Infinity") if inputs.threshold is None else inputs.threshold
    return [
        margin_call(
            exposure,
            threshold,
            inputs.independent_amount,
            inputs.held,
            inputs.minimum,
            inputs.rounding.multiple,
            inputs.rounding.direction.name,
        )
        for exposure in exposures
    ]
