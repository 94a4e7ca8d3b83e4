# Notes

## Open questions
- Should a party that loses its rating be able to gain a threshold? With a band for D, the base may be anything, as the owner asked. So with `{"base": 5000000, "by_rating": {"D": 0}}`, a defaulter whose rating is withdrawn, or left out of the book, gets 5,000,000. That isn't taken to be a downgrade.
- Does rule 18 have to cover the program's own processes too? Stet's runtime starts Python before the book is read, from a second process of the program's. If Python is killed as it starts, the exit code is 2, and if that second process is killed, it's usually 101. No agreement is named, since the runtime ends the program itself. Only a wrapper around the program could change that.

## Rules that must always hold
1. Nobody is asked for a transfer when the unrounded amount is below their minimum, even for a last balance.
2. Nobody is asked to return more than they hold. What they await isn't held.
3. An ineligible asset counts for nothing.
4. Swapping the two parties and their terms reverses each transfer, and leaves its amount alone.
5. An amount that reaches the minimum is called for, rounded as the agreement declares for that kind of transfer, so far as rule 2 allows.
6. An exposure is reported as disputed only if the old function and the agreement really differ there, and an agreement on which they differ is never reported as clean. A dispute goes unlisted only if the rounding of returns is all that's behind it, and the report says that those recur and can go on past the ends of a row. This speaks of the old function as it stands in legacy/margin_call.py.
7. The printed working has the agreement's own figures, and doing what its lines say leads to its result.
8. The threshold and the independent amount are applied in the order that the agreement declares.
9. `call` and `settle` warn once of each ineligible holding that's worth anything, and of no other.
10. Every printed transfer names its agreement, its currency and two different parties. No two agreements' names print alike, and no asset's is blank.
11. No more of a stock entry or a holding is promised than there is, across the whole book.
12. A delivery's pieces count for at least the call, unless it's reported short with nothing usable left.
13. A return never lowers the value held by more than the call.
14. No delivery is called while the value held and the value awaited together cover the collateral required.
15. A book in which nothing is awaited gets the same output as it did before a party could have `awaiting`, except where a later rule changes it.
16. An independent amount counts once. With thresholds of zero, in either order, the collateral required for a less that for b is the exposure, plus b's independent amount, less a's.
17. In an accepted book, a downgrade never raises a threshold.
18. Whenever the old function fails to answer, `probe` exits with 3 and names the agreement.

## Other rules
- The old function is given the threshold in force and, as the value held, the discounted value held plus the value awaited. So a dispute is never about how those figures were worked out.
- The old function's answer has to be a Decimal or an int, in whole cents. Anything else, such as a float or a string, is no answer. `probe` stops at the first failure, and doesn't ask again.
- Each party's collateral is worked out separately, with its own test of the minimum. So when the exposure changes sides, one party may both return and deliver.
- An amount exactly at the minimum is transferred, even if rounding then takes it below the minimum. An amount that rounds to zero isn't.
- To the nearest multiple, a half rounds up.
- "What is held" is the discounted value of the eligible assets. A return that would come to more is cut to that value, even if it isn't a multiple or is below the minimum, and there's none if nothing is held. What's awaited is called back once it's in `holds`.
- The unrounded amount is the collateral required, less the value held and the value awaited. What's awaited takes no discount, and nothing from the stock.
- Each holding's discounted value is rounded down to a cent, before anything is added up or compared with a minimum.
- An asset is eligible only if the giver's list has exactly its name.
- A party has one rating, on the scale of S&P and Fitch. An unrated party gets the base threshold.
- All of an agreement's figures are in its one currency, with at most two decimal places, and a discount has at most four. More are refused, and never rounded.
- No figure, nor the total of a party's holdings at market value and what it awaits, may exceed 1,000,000,000,000,000, so that no sum can overflow. In a probe, "up to" and "from" reach that limit. An exposure that's over it is refused with its range. A stock's total has no limit.
- A name that has only white space and zero-width characters is blank.
- Two agreements, or an agreement's two parties, have the same name if it's printed the same, and every control character is printed as U+FFFD. Assets aren't compared in that way. A stock's names, and the one after `--agreement`, have to match the book's exactly, and not just print the same.
- A book with any mistake is refused whole. That includes an unknown field and a repeated step.
- A `lot` is a figure like any other, so a bad one in a book is refused even by the commands that ignore it. It may be larger than its entry or holding, which then moves whole or not at all.
- An entry that's worth nothing, or has been used up, is still an entry, so its party gets no choices.
- An entry that one agreement skips is still there for the next, whose discount may differ.
- Choices ignore lots, and take nothing from the stock.
- With `--agreement`, the stock's parties are still checked against the whole book. Only that agreement's warnings are printed, and only its shortfall changes the exit code.
