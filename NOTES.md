# Notes

## Open questions about the spec
None.

## Rules that must always hold
1. Without batches, no other way of choosing my posts can expect more successes than the advice.
2. The advice never expects fewer successes than taking turns, or than sticking with one style.
3. Styles with the same record and belief get exactly the same values.
4. The advice depends only on the results, beliefs, slots and batch sizes that I entered.
5. The chances of being best are exact, and add up to exactly 1.
6. Rounding never picks the next post, and never shows a doubt as a certainty.
7. A style's belief is its own record plus its own starting belief, and every figure is printed beside
   the name of the style that it's about.
8. Input that isn't refused gets an answer, given the time.
9. No other way of filling my batches, using only the results of earlier batches, expects more successes
   than the advice, and a real plan of that kind reaches the figure shown.
10. In batches, the advice never expects less than taking turns or sticking with one style, and never
    more than it does without batches.
11. In batches, styles with the same record and belief still get exactly the same values, and swapping
    their shares of a split never changes its value.
12. The summary's pick and gain are those of the full report for the same input.
13. Each whole percent in a summary is less than one point away from that style's exact chance, and the
    total is 100 or 99.
14. In a summary, a style never has a higher percent than one whose exact chance is as high or higher.

## Other rules
- Thirty limits the slots that remain. Earlier results don't count against it.
- A starting belief is a whole number of imagined successes and of imagined failures, each from 1 up.
- Taking turns goes in the order that the styles were entered, starting with the first, so the order can
  change the gain when the slots don't divide evenly.
- Without batches, the style that was entered first runs next in an exact tie, and the others are named.
- `--batch` takes whole numbers from 1 to 30, written in digits alone and joined by commas. Anything
  else is refused, even in a size that wouldn't be used, and so is a second `--batch`.
- The sizes cut the slots into batches in order. The last size repeats, the final batch shrinks to fit,
  and spare sizes are unused.
- Splits rank by exact value. In a tie, more posts for the first style entered rank higher, then more
  for the second. The top five are listed, and every split that ties with the top one is counted.
- In batches, a style's "Expected if next" is the value of the best split that gives it a post.
- With `--batch 1`, the pick and every figure are the same as without `--batch`, and the cost is 0.
- With `--slots 0` there's no advice, and the chances of being best are still printed. A valid `--batch`
  then changes nothing.
- Numbers are shown to four places and chances to two, with a half rounded up. A value that would
  round to nothing or to a certainty is shown as `<0.0001`, `<0.01%` or `>99.99%`. For expected
  successes, a certainty is a success in every slot, so just under 30 in 30 slots is `>29.9999`.
- `--summary` prints just the report's first line, the chances as whole percents and, if slots remain,
  the gain. `--brief` makes no difference to it.
- A summary cuts each chance down to a whole percent. The points that are missing from 100 go, one each,
  to the styles that lost the most, and between equal losses to the one entered first.
- Styles with exactly equal chances get a point together or not at all. Two of them take two missing
  points, and leave a single one to the third style. It's left out, and the total is 99, if the third is
  tied with them too, lost nothing, or would rise above them though it's less likely.
- A whole percent of 0 is written `<1%`, and one of 100 is written `>99%`.
- Names that differ only in case, or in spaces at their ends, are the same name. A name needs a
  character that can be seen by itself, and can't have control characters. Names that only look alike
  are different names.
- A refused name's message says whether it's the first, second or third `--style`. If nothing in the name
  can be seen, it says that it's blank. Otherwise it gives the first character that isn't allowed, as in
  `U+200E`, or the byte if that isn't UTF-8. Such a name in a fourth `--style` is refused as one too many.
- A `--style` or `--belief` with too few words or too many, or with a count that isn't a whole number, is
  refused with its own name, `NAME SUCCESSES FAILURES` and a reminder about quotes. That includes a
  negative count, and `--style=NAME`. The first such slip is reported ahead of any other mistake.
- A repeated style or belief is refused, and so is a belief for a style that wasn't entered.
- A count is a whole number up to 4,294,967,295, which is far more than could be worked out in time.
  Above 30,000 posts in all, real and imagined, a warning on standard error says that it may be slow,
  and the whole answer follows.
- It exits with 2 for a wrong command line, and with 1 if the report couldn't be written, or 101 if
  `--help` couldn't. If the reader of a pipe has gone, it ends quietly with 141.
