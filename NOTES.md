# Notes

## Rules that must always hold
1. Nobody is asked for a transfer when the unrounded amount is below their minimum, even for a last balance. The unrounded amount is the collateral required, less the value held and the value awaited.
2. Nobody is asked to return more than they hold, which is the discounted value of their eligible holdings and none of what they await. A larger return is cut to that value, even if it then isn't a multiple or is below the minimum.
3. An amount that reaches the minimum is called for, rounded as the agreement declares for that kind of transfer, so far as rule 2 allows. That's so even if rounding takes it below the minimum, but not if it rounds to zero.
4. No delivery is called while the value held and the value awaited together cover the collateral required.
5. An ineligible asset counts for nothing. `call` and `settle` warn once of each ineligible holding that's worth anything, and of no other.
6. Swapping the two parties and their terms reverses each transfer, and leaves its amount alone.
7. The threshold and the independent amount are applied in the order that the agreement declares.
8. An independent amount counts once. With thresholds of zero, in either order, the collateral required for a less that for b is the exposure, plus b's independent amount, less a's.
9. In an accepted book, a downgrade never raises a threshold. Losing a rating isn't a downgrade.
10. Every printed transfer names its agreement, its currency and two different parties. No two agreements' names print alike, and no asset's is blank.
11. The printed working has the agreement's own figures, and doing what its lines say leads to its result.
12. An exposure is reported as disputed only if the old function and the agreement really differ there, and an agreement on which they differ is never reported as clean. A dispute goes unlisted only if the rounding of returns is all that's behind it, and the report says that those recur and can go on past the ends of a row. This speaks of the old function as it stands in legacy/margin_call.py.
13. Whenever the old function fails to answer, `probe` exits with 3 and names the agreement.
14. No more of a stock entry or a holding is promised than there is, across the whole book.
15. A delivery's pieces count for at least the call, unless it's reported short with nothing usable left.
16. A return never lowers the value held by more than the call.

## Other rules
**Books and calls**
- Each party's collateral is worked out separately, with its own test of the minimum. So when the exposure changes sides, one party may both return and deliver.
- To the nearest multiple, a half rounds up.
- Each holding's discounted value is rounded down to a cent, before anything is added up or compared with a minimum.
- An asset is eligible only if the giver's list has exactly its name.
- A party has one rating, on the scale of S&P and Fitch.
- All of an agreement's figures are in its one currency, with at most two decimal places, and a discount has at most four. More are refused, and never rounded.
- No figure, nor the total of a party's holdings at market value and what it awaits, may exceed 1,000,000,000,000,000, so that no sum can overflow. An exposure that's over it is refused with its range. A stock's total has no limit.
- A name that has only white space and zero-width characters is blank.
- Every control character in a name is printed as U+FFFD. Two assets may print alike. A stock's names, and the one after `--agreement`, have to match the book's exactly, and not just print the same.
- A book with any mistake is refused whole. That includes an unknown field, a repeated step, and a bad `lot` even for the commands that ignore lots.

**Probing**
- The old function is given the threshold in force and the discounted value held, so a dispute is never about how those figures were worked out.
- The old function's answer has to be a Decimal or an int, in whole cents. Anything else, such as a float or a string, is no answer. `probe` doesn't ask again.
- In a range, "up to" and "from" reach the limit on a figure.

**Settling**
- A lot may be larger than its entry or holding, which then moves whole or not at all.
- An entry that's worth nothing, or has been used up, is still an entry, so its party gets no choices.
- An entry that one agreement skips is still there for the next, whose discount may differ.
- Choices ignore lots, and take nothing from the stock.
- With `--agreement`, the stock's parties are still checked against the whole book. Only that agreement's warnings are printed, and only its shortfall changes the exit code.
