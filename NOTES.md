# Notes

## Open questions about the spec
None.

## Rules that must always hold
1. No other way of choosing my posts can expect more successes than the advice, and a real plan reaches
   the figure shown. In batches, a plan may use only the results of earlier batches.
2. The advice never expects fewer successes than taking turns, or than sticking with one style. In
   batches, it never expects more than it does without them.
3. Styles with the same record and belief get exactly the same values, and swapping their shares of a
   split never changes its value.
4. The advice depends only on the results, beliefs, slots and batch sizes that I entered.
5. The chances of being best are exact, and add up to exactly 1.
6. Rounding never picks the next post, and never shows a doubt as a certainty.
7. A style's belief is its own record plus its own starting belief, and every figure is printed beside
   the name of the style that it's about.
8. Input that isn't refused gets an answer, given the time and the memory.
9. The summary's pick and gain are those of the full report for the same input.
10. Each whole percent in a summary is less than one point away from that style's exact chance, and the
    total is 100 or 99. A style never has a higher percent than one whose exact chance is as high or higher.

## Other rules
- A count, real or imagined, is a whole number up to 4,294,967,295. Earlier results don't count against
  the thirty slots.
- The sizes of `--batch` are written in digits alone. A wrong size is refused even if it wouldn't be
  used, and so is a second `--batch`.
- With `--slots 0`, the report has the chances of being best and no advice, with or without a valid `--batch`.
- Numbers are shown to four places and chances to two. A value that would round to nothing or to a
  certainty is shown as `<0.0001`, `<0.01%` or `>99.99%`. For expected successes, a certainty is a success
  in every slot, so just under 30 in 30 slots is `>29.9999`.
- Names that differ only in case, or in spaces at their ends, are the same name. A name needs a
  character that can be seen by itself, and can't have control characters.
- A refused name's message says whether it's the first, second or third `--style`. If nothing in the name
  can be seen, it says that it's blank. Otherwise it gives the first character that isn't allowed, as in
  `U+200E`, or the byte if that isn't UTF-8. Such a name in a fourth `--style` is refused as one too many.
- A `--style` or `--belief` with too few words or too many, or with a count that isn't a whole number, is
  refused with its own name, `NAME SUCCESSES FAILURES` and a reminder about quotes. That includes a
  negative count, and `--style=NAME`. The first such slip is reported ahead of any other mistake.
- It exits with 2 for a wrong command line, and with 1 if the report couldn't be written, or 101 if
  `--help` couldn't. If the reader of a pipe has gone, it ends quietly with 141.
