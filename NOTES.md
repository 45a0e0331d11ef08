# Notes

## Open questions about the spec
- **Is thirty a limit, or only the story?** It's taken as the limit on the slots that remain. Earlier
  results don't count against it, since they may come from before this run.
- **What is a starting belief?** It's taken as a number of imagined successes and failures, each a
  whole number from 1 up (a Beta prior). The default is one of each, which makes every success rate
  equally likely. Halves aren't accepted, since the chance of being best wouldn't then be a fraction.
- **Who goes first when taking turns?** The styles go in the order that they were entered, starting
  with the first. So if the slots don't divide evenly, that order can change the gain.
- **What should happen when records are too long for exact chances?** It warns and carries on, and
  prints nothing until it's done, though the advice alone would take about a second. Two styles with a
  million posts each take more than three minutes, and the time grows with the square of the records.
  It could instead refuse above a limit that the owner picks, or give the advice without the chances.
- **Should names that only look alike be the same name?** They're taken as different, so `photo` with a
  pasted zero-width space is a second style, whose row looks like the first's. Ignoring invisible
  characters would refuse that, but would also take the flags of England and Scotland as one name.

## Rules that must always hold
1. No other way of choosing my posts can expect more successes than the advice.
2. The advice never expects fewer successes than taking turns, or than sticking with one style.
3. Styles with the same record and belief get exactly the same values.
4. The advice depends only on the results, beliefs and slots that I entered.
5. The chances of being best are exact, and add up to exactly 1.
6. Rounding never picks the next post, and never shows a doubt as a certainty.
7. A style's belief is its own record plus its own starting belief, and every figure is printed beside
   the name of the style that it's about.
8. Input that isn't refused gets an answer, given the time.

## Other rules
- In an exact tie, the style that was entered first runs next, and the others are named.
- With `--slots 0` there's no advice, and the chances of being best are still printed.
- Numbers are shown to four places and chances to two, with a half rounded up. A value that would
  round to nothing or to a certainty is shown as `<0.0001`, `<0.01%` or `>99.99%`. For expected
  successes, a certainty is a success in every slot, so just under 30 in 30 slots is `>29.9999`.
- Names that differ only in case, or in spaces at their ends, are the same name. A name needs a
  character that can be seen by itself, and can't have control characters.
- A repeated style or belief is refused, and so is a belief for a style that wasn't entered.
- A count is a whole number up to 4,294,967,295, which is far more than could be worked out in time.
  Above 30,000 posts in all, real and imagined, a warning on standard error says that it may be slow.
- It exits with 2 for a wrong command line, and with 1 if the report couldn't be written, or 101 if
  `--help` couldn't. If the reader of a pipe has gone, it ends quietly with 141.
