# Reviews

## 2027-01-09, at 98b17fb
**No bug found.** There are some questions for the owner below.

### What was tried
All of it ran on the built program, against models written for this review.
- `call` and `probe` on 20,000 small agreements, most with something awaited. Each probe's tables were compared with the Python function at every cent from -2.00 to 6.99. No row was false, and no dispute was left out but those that the report says recur.
- `settle` on 1,500 books with stocks, ratings, lots, awaited amounts and figures up to the limit, line for line. `probe` and `explain` ran on a quarter of them, with no failure and no unknown fault.
- The build from before `awaiting`, on 5,000 agreements that await nothing. All four commands gave the same bytes.
- Odd numbers and names, repeated keys, a book cut short or given twice in one file, other encodings, pipes, a link to the program, a full disk and a missing main.foreign.
- 400,000 holdings or assets in one agreement, and 100,000 agreements on a stock of 200,000 entries, each in under a second. Probing 10,000 agreements took 3 seconds.

### For the owner to decide
Each of these was seen, and could hurt a user, but follows the documents or is left open by them. The most costly come first. Unless it says otherwise, Alder is a, Elm is b, both may give cash at no discount, and there's no other step.

1. **Should an independent amount count twice when the threshold is declared first?** Declare thresholds of 0, then an independent amount of 500,000 for Elm alone, with an exposure of -1,000,000. Elm delivers 500,000 to Alder, *and* Alder's delivery to Elm falls to 500,000. So Elm is owed 1,000,000 and has no net collateral. With the two steps swapped, it has 500,000. That's what README.md's table of steps says, and a contract could say it too. But if the amount is meant to count once, Elm is 500,000 short, and `probe` blames the old function for the difference.
2. **Should what's only awaited bring on a return?** With an exposure of 600,000, Alder holds 400,000 and awaits 600,000. It's told to return all 400,000, and has nothing if the delivery then fails. Likewise, if a delivery has been added to `holds` and left in `awaiting`, it's counted twice: with an exposure of 1,000,000, holding 1,000,000 and awaiting 600,000, Alder returns 600,000. The ticket asks for this, but `call` and `settle` give no sign that a return rests on an awaited amount.
3. **Should a return that's been cut still have to meet the minimum?** With no exposure and minimums of 100,000, Alder holds 50 and awaits 600,000. It's told to return 50.00. NOTES.md allows this. Its open question is on the same rule.
4. **Should `--stock` or `--agreement` be refused if it's given twice?** The last one wins, and nothing is said. Elm owes 1,000,000 and has only 5 in elm.json. `settle book.json --stock elm.json --stock alder.json` never reads elm.json, so it offers Elm choices and exits with 0, where one joined file would report a shortfall. Likewise `call --agreement elm --agreement fir` leaves out elm's call.
5. **Should names that look alike bring a warning?** If one agreement has "Elm" and the next has "Elm " with a space, the second isn't held to Elm's stock. It gets choices and exit code 0, though the first took all there was. And one agreement may have "Alder" on both sides if one has a zero-width space, or "Société" if the accents are encoded differently.
6. **Should an entry that's in the stock twice bring a warning?** Two identical entries of 1,000,000 are both promised. That's right for two holdings, and promises one twice if a line was pasted twice.
7. **Should a large lot change the exit code?** A return of 900,000 from one holding of 1,000,000, in a lot of that size, moves nothing and is all `kept back`. A delivery of 1.00 from a lot of 5,000,000 is `over by 4,999,999.00`. Both are printed, and both exit with 0.
8. **Should `settle` look for an order that avoids a shortfall?** Elm has 1,000,000 in cash and then 2,000,000 in gilts, and owes 1,000,000 under each of two agreements. The first takes either asset, and the second only cash. The second ends wholly short, with the gilts unused. README.md warns of this.
9. **Is legacy/margin_call.py the real function?** The history says that it was written from SPEC.md, and the probes are placed for its faults. A scratch copy that dropped every delivery from 5,000,000 to 9,000,000 got "no dispute" and exit code 0, unless today's exposure was in that range. README.md warns of this.
10. **Should lost warnings count as lost output?** With standard error on a full disk, `call` loses its warnings of ineligible holdings and exits with 0.
