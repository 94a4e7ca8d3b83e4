# Notes

## Rules that must always hold
1. Nobody is asked for a transfer when the unrounded amount is below their minimum, even for a last balance. The unrounded amount is the collateral required, less the value held and the value awaited.
2. Nobody is asked to return more than they hold, which is the discounted value of their eligible holdings and none of what they await. A larger return is cut to that value, even if it then isn't a multiple or is below the minimum.
3. An amount that reaches the minimum is called for, rounded as the agreement declares for that kind of transfer, so far as rule 2 allows. That's so even if rounding takes it below the minimum, but not if it rounds to zero.
4. No delivery is called while the value held and the value awaited together cover the collateral required.
5. An ineligible asset counts for nothing. `call` and `settle` warn once of each ineligible holding that's worth anything, and of no other.
6. Swapping the two parties and their terms reverses each transfer, and leaves its amount alone.
7. The threshold and the independent amount are applied in the order that the agreement declares.
8. An independent amount counts once. With thresholds of zero, in either order, the collateral required for a less that for b is the exposure, plus b's independent amount, less a's.
9. In an accepted book, a downgrade never raises a threshold. Losing a rating isn't a downgrade.
10. Every printed transfer names its agreement, its currency and two different parties. No two agreements' names print alike, and no asset's is blank.
11. The printed working has the agreement's own figures, and doing what its lines say leads to its result.
12. An exposure is reported as disputed only if the old function and the agreement really differ there, and an agreement on which they differ is never reported as clean. A dispute goes unlisted only if the rounding of returns is all that's behind it, and the report says that those recur and can go on past the ends of a row. This speaks of the old function as it stands in legacy/margin_call.py.
13. Whenever the old function fails to answer, `probe` exits with 3 and names the agreement.
14. No more of a stock entry or a holding is promised than there is, across the whole book.
15. A delivery's pieces count for at least the call, unless it's reported short with nothing usable left.
16. A return never lowers the value held by more than the call.

## Other rules
**Books**
- A book's mistakes include an unknown field, a repeated step, and a bad `lot` even for the commands that ignore lots. An option that's given twice is a mistake too, even with the same value.
- All of an agreement's figures are in its one currency, with at most two decimal places, and a discount has at most four. More are refused, and never rounded. A lot is above zero.
- No figure, nor the total of a party's holdings at market value and what it awaits, may exceed 1,000,000,000,000,000, so that no sum can overflow. An exposure that's over it is refused with its range. A stock's total has no limit.
- No name of an agreement, a party, a currency or an asset may be blank, which is to have only white space and zero-width characters.
- Every control character is printed as U+FFFD. Two agreements, or an agreement's two parties, are refused if their names then print alike, but two assets aren't. A stock's names, and the one after `--agreement`, have to match the book's exactly.
- One party may be in many agreements. In each it has one rating, on the scale of S&P and Fitch.
- A schedule that rises is refused whatever today's rating is. Equal thresholds are fine, and `"unlimited"` is larger than any amount.

**Calls**
- Each party's collateral has its own test of the minimum. So when the exposure changes sides, one party may both return and deliver.
- To the nearest multiple, a half rounds up.
- Each holding's discounted value is rounded down to a cent, before anything is added up or compared with a minimum. An asset with a discount of 100% is still eligible.
- What's awaited is zero by default, takes no discount, and takes nothing from the stock.
- A working has a line for the net independent amount or the value awaited only if it isn't zero.
- Warnings come whether or not a transfer is due, in the book's order, with a's holdings before b's.

**Probing**
- The boundaries are the threshold, each minimum, the point of balance, the nearest rounding steps, and the point where the old answer passes the agreement's under the threshold. In a range, "up to" and "from" reach the limit on a figure.
- Today's call is worked both ways if it's disputed, followed by an example of each other fault.
- The old function is given the agreement's own threshold in force and net independent amount. As the value held, it's given the discounted value held plus the value awaited. So a dispute is never about how those were worked out, and if it would return what's only awaited, the cause is "returned more than is held".
- The old function fails to answer if it raises an exception, exits, hangs or can't be loaded, if its process dies during a call, or if it gives anything but a Decimal or an int in whole cents. `probe` doesn't ask again, and the reports that it has printed stay.
- If Python dies during a call, Stet's runtime logs a stack trace ahead of the message. If it dies between two calls, it's started again and the probe carries on.

**Settling**
- A stock's names and figures follow a book's rules, and each of its parties has to be in one of the book's agreements, even with `--agreement`.
- A piece of an entry or a holding is a whole number of lots, or all that's left of it, even if that's less than a lot. Minimums and rounding aren't applied again to pieces.
- From each entry, a delivery takes the smallest piece that covers what's still owed, or else all that's left. The piece counts as a new holding would.
- From each holding, a return takes the largest piece that counts for no more than is still to be returned, and it stops when nothing is. The piece counts for the fall in its holding's discounted value.
- An entry or a holding is skipped if it's ineligible, or if all that's left counts for nothing. A skipped entry is still there for the next agreement, whose discount may differ.
- What one agreement takes is gone for the next, even if it ends short. Nothing that's delivered or returned joins the stock.
- An entry that's worth nothing, or has been used up, is still an entry, so its party gets no choices.
- A choice is the least market value of an asset that covers the whole delivery, unless that's over the limit on a figure. Choices ignore lots, and take nothing from the stock. With no choice, the delivery is short by its whole amount.
- With `--agreement`, only that agreement's warnings are printed, and only its shortfall changes the exit code.
