"""The Python side of legacy.stet."""
from decimal import Decimal

from stet import Inputs


def margin_calls(inputs: Inputs, exposures: list[Decimal]) -> list[Decimal]:
    """Raises an ordinary exception for any failure, since anything else is logged as a crash."""
    try:
        answers = ask(inputs, exposures)
    except (SystemExit, KeyboardInterrupt) as stop:
        raise RuntimeError(f"it ended with {stop!r}") from stop

    for answer in answers:
        if type(answer) not in (Decimal, int):
            raise TypeError(f"it gave {answer!r}, which isn't an exact number")

    return answers


def ask(inputs: Inputs, exposures: list[Decimal]) -> list:
    # At the top of the file, an import that failed would stop the program before it had read a book.
    from margin_call import margin_call

    threshold = Decimal("Infinity") if inputs.threshold is None else inputs.threshold
    return [
        margin_call(
            exposure,
            threshold,
            inputs.independent_amount,
            inputs.held_and_awaited,
            inputs.minimum,
            inputs.rounding.multiple,
            inputs.rounding.direction.name,
        )
        for exposure in exposures
    ]
