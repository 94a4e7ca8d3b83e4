# Notes

## Open questions about the spec
- **The documentation unit's Python function wasn't supplied.** legacy/margin_call.py is written from SPEC.md's description of it. "Treats deliveries and returns alike" is read as: a return gets a delivery's minimum and rounding, and isn't limited to what is held. It also has one fixed order, with the independent amounts ahead of the threshold. Is that the real function?
- **Did the old function know about ratings and discounts?** We assume that a clerk looked them up. It's given the threshold in force and the discounted value held, so a dispute is never about those figures.
- **May an agreement declare rounding ahead of its minimum?** That would break rule 1, so it's refused.
- **Is a small last balance returned?** Many real agreements waive the minimum once nothing is owed. Rule 1 has no exception, so the balance stays where it is.

## Rules that must always hold
1. Nobody is asked for a transfer when the unrounded amount is below their minimum.
2. Nobody is asked to return more than they hold.
3. An ineligible asset counts for nothing.
4. Swapping the two parties and their terms reverses each transfer, and leaves its amount alone.
5. An amount that reaches the minimum is called for, rounded as the agreement declares for that kind of transfer.
6. An exposure is reported as disputed only if the old function and the agreement really differ there, and an agreement on which they differ is never reported as clean.
