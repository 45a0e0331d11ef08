# Which Post Runs Next

You have up to thirty posts left, and two or three rival styles. `nextpost` works backward over every
possible tally of results, and says which style to run next so as to expect the most successes. It
also prints the exact chance that each style is really best, and the gain over taking turns. If you
schedule several posts at once, it says how to split each batch among the styles.

## Running it
Build it with `stet release -o out/nextpost`. Give the slots that remain, and each style's name,
successes and failures so far. A success is a post that met its goal. A name with spaces needs quotes, as in
`--style "short video" 3 1`.

    $ out/nextpost --slots 30 --style photo 3 1 --style video 1 2 --style poll 0 0
    Run next: poll

    Style  Successes  Failures  Belief  Chance best  Expected if next
    photo          3         1     1:1       58.73%           21.2257
    video          1         2     1:1       10.48%           20.9359
    poll           0         0     1:1       30.79%           21.2299

    Expected successes in 30 slots
      following the advice  21.2299
      taking turns          15.6667
      sticking with photo   20.0000
      sticking with video   12.0000
      sticking with poll    15.0000
    Gain over taking turns   5.5633

    Exact values
      chance that photo is best: 37/63
      chance that video is best: 11/105
      chance that poll is best: 97/315
      expected successes: 12128710663739084716019/571302017384511853440
      gain over taking turns: 3178312391381732345459/571302017384511853440

Photos are likeliest to be best, but with thirty slots to go it pays to try a poll first. "Expected
if next" is the successes to expect in all the remaining slots, if that style runs next and you
follow the advice from then on. After each post, run it again with the new result and one slot fewer.
It saves nothing.

Taking turns starts with the first style entered, so the order can change the gain when the slots don't
divide evenly among the styles. `--slots 4 --style photo 8 2 --style video 2 8 --style poll 2 8` gives a
gain of 1.0000, and 1.5000 with photo last. To get the same gain as a colleague, use the same order.

Each style starts from the belief that every success rate is equally likely. To say more, give a
`--belief` as imagined successes and failures, at least 1 of each. Here polls are thought to succeed
about 2 times in 10, and the advice changes to photo. `--brief` leaves out the fractions, which get
long as the records grow.

    $ out/nextpost --slots 30 --style photo 3 1 --style video 1 2 --style poll 0 0 --belief poll 2 8 --brief

The numbers assume that each style has its own unchanging success rate, and that you know a post's
result before you choose the next one. If you don't, use `--batch`.

Three styles and thirty slots take about a second and 100 MB. Very long records make the exact chances
slow: three styles take 3 seconds with 10,000 earlier posts each, and about a minute with 40,000 each.

## Planning a batch at a time
If you schedule a week of posts at once, and see no results until it's over, give the batches' sizes
with `--batch`: whole numbers from 1 to 30, joined by commas with no spaces. They cut the slots into
batches in order. The last size repeats, the final batch shrinks to fit, and spare sizes are unused.

    $ out/nextpost --slots 15 --batch 3,5 --style photo 3 2 --style video 1 1 --style poll 0 0 --brief
    Run next: 2 x photo, 1 x poll
    Batches: 3, 5, 5, 2

    Style  Successes  Failures  Belief  Chance best  Expected if next
    photo          3         2     1:1       38.10%            9.4096
    video          1         1     1:1       27.38%            9.3875
    poll           0         0     1:1       34.52%            9.4096

    Best splits of the next batch
      2 x photo, 1 x poll             9.4096
      1 x photo, 2 x poll             9.3877
      1 x photo, 1 x video, 1 x poll  9.3875
      1 x video, 2 x poll             9.3792
      2 x video, 1 x poll             9.3599

    Expected successes in 15 slots
      following the advice  9.4096
      taking turns          7.8571
      sticking with photo   8.5714
      sticking with video   7.5000
      sticking with poll    7.5000
    Gain over taking turns  1.5525
    Cost of batching        0.3111

A *split* says how many of a batch's posts each style gets, and their order makes no difference. Its
value is the successes to expect in all the remaining slots, if it runs next and every later batch is
split as well as possible. In an exact tie, more posts for the first style rank higher, and then more for
the second. "Expected if next" is now the value of the best split that gives the style at least one post.
"Cost of batching" is how many more successes you could expect if you saw each result before the next post.

**After a week,** run it again. Add the week's results to each style's record, take its posts off
`--slots`, and give the sizes of the batches that are left. Keep any `--belief` as it was. If one of the
two photos above succeeded, and so did the poll, that's:

    $ out/nextpost --slots 12 --batch 5 --style photo 4 3 --style video 1 1 --style poll 1 0

Three styles with short records and thirty slots take 2 to 6 seconds and about 300 MB, depending on the
sizes. With 10,000 earlier posts each, they take about 10 seconds and 500 MB.

## A summary to paste into a message
`--summary` prints three lines in place of the report, with no columns to fall apart.

    $ out/nextpost --slots 10 --style photo 3 1 --style video 1 1 --style poll 0 1 --summary
    Run next: photo
    Chance best: photo 64%, video 26%, poll 10%
    Gain over taking turns: 1.5887

The first line and the gain are the report's own, with any tie, and with the split if there's a `--batch`.
With `--slots 0`, the first line says that no slots remain, and there's no gain. `--brief` makes no difference.

The chances are whole percents, and each is less than one point from the exact chance. Each is cut down
to a whole percent, and the points missing from 100 go, one each, to the styles that lost the most.
Between equal losses, the style entered first gets the point. There are two exceptions:
- **No style is shown above one that's as likely or likelier.** Styles with exactly equal chances,
  whatever their records, get a point together or not at all. Two of them take two missing points, and
  leave a single one to the third style. That point is left out, and the total is 99, if the third style
  is tied with them too, lost nothing, or would rise above a likelier one. So three untried styles get
  33% each, and so do chances of 33.46%, 33.46% and 33.09%. The full report shows which really leads.
- **A doubt never looks certain.** A 0 is written `<1%`, and a 100 is written `>99%`.

## What's proved and what's tested
These are proved, for every input that the program accepts. *Identical* styles have the same record and
the same starting belief.
- **What you entered.** Each style is judged by its own record plus its own starting belief, which is 1:1
  unless you give one. Styles are refused only if there aren't two or three, a name is unprintable or
  repeated, or a belief is repeated, has a zero or names no style. Those are always refused. When a name is
  refused as unprintable, the style that's picked out is the first with such a name.
- **The advice without batches.** Following it expects exactly the successes that are reported. No other
  way of choosing posts expects more, however it reacts to results. An exact tie goes to the style that
  was entered first, and the others in it are named.
- **The advice in batches.** The slots are cut into batches as described above. Every split of the next
  batch is ranked once, in the order described, and a plan that keeps to the batches can reach each
  split's value. No plan that uses only the results of earlier batches expects more than the top split.
  Each style's value is that of the best split that gives it a post.
- **The cost of batching** is exactly what the advice expects without batches, minus what it expects
  with them, and is never negative. With `--batch 1`, each style has the same value as without it.
- **The comparison.** With or without batches, the advice never expects fewer successes than taking
  turns or sticking with one style. Those figures are exact too, and lie between 0 and the number of
  slots. The gain is exactly the advice's figure minus that of taking turns.
- **The chances of being best** add up to exactly 1, and each is exactly what a standard counting rule
  gives. That the rule gives the true chance is only tested, as explained below.
- **Identical styles** get equal expected successes and equal chances of being best. Swapping their
  shares of a split never changes its value.
- **Rounding** in the report is to the nearest, with a half going up, but never down to nothing or up to a
  certainty. The next post or split is chosen before anything is rounded.
- **The report** has advice whenever slots remain, and each row has its own style's name and figures. In
  batches, it names the top split, counts its exact ties, and lists the top five beside their own values.
- **The summary** has the report's first line and gain, and names each style beside its own percent,
  which is never written `0%` or `100%`.
- **The summary's percents** are each less than one point from the exact chance, and no style's is higher
  than that of a style whose exact chance is as high or higher. They add up to 100 if any percents that
  keep those two rules do, and otherwise to 99. Identical styles get the same percent. If no two chances
  are equal, the total is 100, and the missing points go to the styles that lost the most by being cut
  down, or between equal losses to the one entered first.
- **There's always an answer.** Given enough memory, stack and time, the program finishes working out
  the report or summary. Only the check below could crash it.

The compiler also checks that the advice reads no clock, file or random number.

One thing is checked each time an exact fraction is printed, and not proved: that putting it in lowest
terms leaves its value unchanged. If it didn't, the program would stop without printing a report.

The proofs stop at these, which are only tested:
- That the counting rule gives the chance of being best. It pictures each belief as a row of random draws,
  one of which is the style's success rate. Of all the orders that the draws could fall in, it takes the
  share in which that style's rate is highest. The chances are compared with direct integration for up to
  several hundred posts of each style.
- Turning the command line into names, numbers and batch sizes, which names count as the same or as
  unprintable and why, finding the first slip in a `--style` or `--belief`, the wording of refusals, and the
  warning about long records. Every character that Unicode counts as a space or as invisible is tried as a
  name.
- Putting a fraction in lowest terms, writing an exact or a rounded value as digits, the tables' headings
  and layout, the line that lists the batches, and the line that says no slots remain. Whole reports are
  checked word for word, for two and three styles, with each of the three winning, with a tie and in batches.
- That the order of the styles doesn't change the gain when the slots divide evenly.
- That `--batch 1` picks the same style as no `--batch` does, and costs nothing.
- That a summary with equal chances still gives the points to those that lost the most, unless that would
  part the equal ones or reverse an order.
- The full size: test/run.sh runs thirty slots, and records of up to 20,000 posts. It gives thirty slots
  in batches 20 seconds.

src/plan.stet has the backward pass, src/batch_plan.stet the one for batches, src/chance.stet the chances
and src/percents.stet their whole percents. The claims are at the top of their functions, and
`stet prove --list-claims` lists them.
src/expectation.stet and src/batch_expectation.stet define what they mean by expected successes, and
src/orders.stet by the chance of being best.
