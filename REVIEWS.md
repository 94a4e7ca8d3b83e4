# Reviews
The ticket in 8894ad3 dealt with the second review's bug, questions 1, 4 and 11, and the agreements that print alike in 16. The owner wants no change for the other questions.

## 2027-01-09, at 98b17fb
**No bug found.** There are some questions for the owner below.

### What was tried
All of it ran on the built program, against models written for this review.
- `call` and `probe` on 20,000 small agreements, most with something awaited. Each probe's tables were compared with the Python function at every cent from -2.00 to 6.99. No row was false, and no dispute was left out but those that the report says recur.
- `settle` on 1,500 books with stocks, ratings, lots, awaited amounts and figures up to the limit, line for line. `probe` and `explain` ran on a quarter of them, with no failure and no unknown fault.
- The build from before `awaiting`, on 5,000 agreements that await nothing. All four commands gave the same bytes.
- Odd numbers and names, repeated keys, a book cut short or given twice in one file, other encodings, pipes, a link to the program, a full disk and a missing main.foreign.
- 400,000 holdings or assets in one agreement, and 100,000 agreements on a stock of 200,000 entries, each in under a second. Probing 10,000 agreements took 3 seconds.

### For the owner to decide
Each of these was seen, and could hurt a user, but follows the documents or is left open by them. The most costly come first. Unless it says otherwise, Alder is a, Elm is b, both may give cash at no discount, and there's no other step.

1. **Should an independent amount count twice when the threshold is declared first?** Declare thresholds of 0, then an independent amount of 500,000 for Elm alone, with an exposure of -1,000,000. Elm delivers 500,000 to Alder, *and* Alder's delivery to Elm falls to 500,000. So Elm is owed 1,000,000 and has no net collateral. With the two steps swapped, it has 500,000. That's what README.md's table of steps says, and a contract could say it too. But if the amount is meant to count once, Elm is 500,000 short, and `probe` blames the old function for the difference.
2. **Should what's only awaited bring on a return?** With an exposure of 600,000, Alder holds 400,000 and awaits 600,000. It's told to return all 400,000, and has nothing if the delivery then fails. Likewise, if a delivery has been added to `holds` and left in `awaiting`, it's counted twice: with an exposure of 1,000,000, holding 1,000,000 and awaiting 600,000, Alder returns 600,000. The ticket asks for this, but `call` and `settle` give no sign that a return rests on an awaited amount.
3. **Should a return that's been cut still have to meet the minimum?** With no exposure and minimums of 100,000, Alder holds 50 and awaits 600,000. It's told to return 50.00. NOTES.md allows this. Its open question is on the same rule.
4. **Should `--stock` or `--agreement` be refused if it's given twice?** The last one wins, and nothing is said. Elm owes 1,000,000 and has only 5 in elm.json. `settle book.json --stock elm.json --stock alder.json` never reads elm.json, so it offers Elm choices and exits with 0, where one joined file would report a shortfall. Likewise `call --agreement elm --agreement fir` leaves out elm's call.
5. **Should names that look alike bring a warning?** If one agreement has "Elm" and the next has "Elm " with a space, the second isn't held to Elm's stock. It gets choices and exit code 0, though the first took all there was. And one agreement may have "Alder" on both sides if one has a zero-width space, or "Société" if the accents are encoded differently.
6. **Should an entry that's in the stock twice bring a warning?** Two identical entries of 1,000,000 are both promised. That's right for two holdings, and promises one twice if a line was pasted twice.
7. **Should a large lot change the exit code?** A return of 900,000 from one holding of 1,000,000, in a lot of that size, moves nothing and is all `kept back`. A delivery of 1.00 from a lot of 5,000,000 is `over by 4,999,999.00`. Both are printed, and both exit with 0.
8. **Should `settle` look for an order that avoids a shortfall?** Elm has 1,000,000 in cash and then 2,000,000 in gilts, and owes 1,000,000 under each of two agreements. The first takes either asset, and the second only cash. The second ends wholly short, with the gilts unused. README.md warns of this.
9. **Is legacy/margin_call.py the real function?** The history says that it was written from SPEC.md, and the probes are placed for its faults. A scratch copy that dropped every delivery from 5,000,000 to 9,000,000 got "no dispute" and exit code 0, unless today's exposure was in that range. README.md warns of this.
10. **Should lost warnings count as lost output?** With standard error on a full disk, `call` loses its warnings of ineligible holdings and exits with 0.

## 2027-01-09, second review, at bb4c6bc
**One small bug, in how `probe` fails. No wrong amount was found.**

### Bug: `probe` panics if Python dies during a call
- **Input.** Repeat the agreements of examples/book.json under new names until there are 30,000, which take about 12 seconds to probe. Run `tmp/main probe` on that book. After a second or two, `kill -9` its Python process (its grandchild), as the system might when memory is short.
- **The right answer.** Exit code 3, since README.md says "3 if Python failed". That's what happens, with a message that names the agreement, when Python hangs or raises an ordinary exception.
- **What it did.** In 6 runs of 20 it exited with 101, which README.md doesn't list, and printed a stack trace after `stopped: Panic at std/foreign.stet:193 "A call of foreign code failed. See the host's error for the reason."` The report stopped short, and no message named the agreement. The other 14 runs carried on, and exited with 1.
- **To see it every time,** put `raise SystemExit(1)` or `return None` at the top of `margin_call` in a scratch copy. `probe examples/book.json` then exits with 101.

It fails loudly, and calls no agreement clean by mistake. The harm is to a script that looks for exit code 3.

### What was tried
All of it ran on the built program, and was chosen to differ from the first review.
- `probe` on 18,000 agreements with figures from thousands to trillions, rating bands and awaited amounts. A new model checked each table's heading, ranges and amounts around every exposure where either answer can change, 21 million in all. No row was false, and no dispute was left out but those that the report says recur.
- 51 ways of writing a number, in each of ten fields and in `--exposure`. Each field of a book dropped, mistyped, repeated, or repeated with an escape in its name. None was misread.
- Python killed or stopped, signals, 16 probes at once, a book replaced during a run, closed streams and a slow non-blocking pipe. Also an empty or misleading environment, stray Python files in the working folder, an incomplete main.foreign, and rebuilding after a change to the old function.
- JSON nested a million deep, 20 million digits in a figure, 10,000 different discounts on one stock, and 300,000 holdings probed at every rating. Each took under 2 seconds.

### For the owner to decide
Each of these was seen, and follows the documents or is left open by them. The first review's setting and numbering go on here. Its question 9 was answered by the ticket in 170444d: legacy/margin_call.py is the old function.

11. **Should a threshold that rises as the rating falls be refused?** "5,000,000, falling to zero at BB+" is easily written as `{"base": 5000000, "by_rating": {"BB+": 0}}`, which means the reverse. Owing 1,000,000, Elm then delivers it all if it's rated AAA, and nothing if it's rated D or unrated. There's no warning.
12. **Should one party have the same rating throughout a book?** Elm is BB in one agreement and still A in the next, and both have a threshold of 5,000,000 from A- up. It owes 1,000,000 under each. The second says "no transfer", with no warning, so a downgrade that's entered in just one place loses a call.
13. **Should a giver that's missing from a given stock be short?** With a stock of `[]`, Elm's delivery of 1,000,000 gets choices and exit code 0, just as without `--stock`. README.md says so. But a party that has run out, or an export that came out empty, then shows no shortfall.
14. **Should a stock entry that no agreement accepts bring a warning?** Elm's stock has 5,000,000 of "Cash" and then gilts, and it may give either "cash" or gilts. `settle` sends gilts, and says nothing. The same slip in `holds` brings a warning.
15. **Should returns that round up bring a warning?** Round both ways up to 10,000, with an exposure of 1,001. Holding nothing, Alder is delivered 10,000. Holding that, it returns all 10,000. So it would be unsecured every other day.
16. **Should more invisible names count as blank?** A party whose whole name is a soft hyphen, U+2061 or U+3164 is accepted, and the call seems to name no payer. Two agreements whose names differ only in a control character are accepted too, and print alike.
17. **Should a pause end a probe?** Suspending the program and its Python for 33 seconds ended two runs of three, with exit code 3 and "the old function didn't answer in time".
