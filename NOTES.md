# Notes

## Open questions about the spec
- **Is thirty a limit, or only the story?** It's taken as the limit on the slots that remain. Earlier
  results don't count against it, since they may come from before this run.
- **What is a starting belief?** It's taken as a number of imagined successes and failures, each a
  whole number from 1 up (a Beta prior). The default is one of each, which makes every success rate
  equally likely. Halves aren't accepted, since the chance of being best wouldn't then be a fraction.
- **Who goes first when taking turns?** The styles go in the order that they were entered, starting
  with the first. So if the slots don't divide evenly, that order can change the gain.

## Rules that must always hold
1. No other way of choosing my posts can expect more successes than the advice.
2. The advice never expects fewer successes than taking turns, or than sticking with one style.
3. Styles with the same record and belief get exactly the same values.
4. The advice depends only on the results, beliefs and slots that I entered.
5. The chances of being best are exact, and add up to exactly 1.
6. Rounding never picks the next post, and never shows a doubt as a certainty.
