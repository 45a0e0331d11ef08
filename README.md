# Which Post Runs Next

`nextpost` is a command for a social media team that has up to thirty posts left, and two or three
rival styles to spend them on. You enter each style's results so far, and it says which style to run
next so as to expect the most successes. It finds that by working backward over every possible tally of
results. It also prints the exact chance that each style is really best, and the gain over taking turns.

## Running it
Build it with `stet release -o out/nextpost`. Then give it the slots that remain, and each style's name,
successes and failures so far. A success is a post that met its goal. A name with spaces needs quotes,
as in `--style "short video" 3 1`.

    $ out/nextpost --slots 30 --style photo 3 1 --style video 1 2 --style poll 0 0
    Run next: poll

    Style  Successes  Failures  Belief  Chance best  Expected if next
    photo          3         1     1:1       58.73%           21.2257
    video          1         2     1:1       10.48%           20.9359
    poll           0         0     1:1       30.79%           21.2299

    Expected successes in 30 slots
      following the advice  21.2299
      taking turns          15.6667
      sticking with photo   20.0000
      sticking with video   12.0000
      sticking with poll    15.0000
    Gain over taking turns   5.5633

    Exact values
      chance that photo is best: 37/63
      chance that video is best: 11/105
      chance that poll is best: 97/315
      expected successes: 12128710663739084716019/571302017384511853440
      gain over taking turns: 3178312391381732345459/571302017384511853440

Photos are likeliest to be best, but with thirty slots to go it pays to try a poll first. "Expected
if next" is the successes to expect in all the remaining slots, if that style runs next and you
follow the advice from then on. In an exact tie, the style that was entered first runs next, and the
others are named. The program saves nothing, so after each post, run it again with the new result and one
slot fewer.

Taking turns starts with the first style entered, so the order can change the gain when the slots don't
divide evenly among the styles. `--slots 4 --style photo 8 2 --style video 2 8 --style poll 2 8` gives a
gain of 1.0000, and 1.5000 with photo last. To get the same gain as a colleague, use the same order.

Each style starts from the belief that every success rate is equally likely. To say more, give a
`--belief` as imagined successes and failures, at least 1 of each. Here polls are thought to succeed
about 2 times in 10, and the advice changes to photo. `--brief` leaves out the fractions, which get
long as the records grow.

    $ out/nextpost --slots 30 --style photo 3 1 --style video 1 2 --style poll 0 0 --belief poll 2 8 --brief

The numbers assume that each style has its own unchanging success rate, and that you know a post's
result before you choose the next one. If you don't, use `--batch`.

## Planning a batch at a time
If you schedule a week of posts at once, and see no results until it's over, give the batches' sizes
with `--batch`: whole numbers from 1 to 30, joined by commas with no spaces. They cut the slots into
batches in order. The last size repeats, the final batch shrinks to fit, and spare sizes are unused.

    $ out/nextpost --slots 15 --batch 3,5 --style photo 3 2 --style video 1 1 --style poll 0 0 --brief
    Run next: 2 x photo, 1 x poll
    Batches: 3, 5, 5, 2

    Style  Successes  Failures  Belief  Chance best  Expected if next
    photo          3         2     1:1       38.10%            9.4096
    video          1         1     1:1       27.38%            9.3875
    poll           0         0     1:1       34.52%            9.4096

    Best splits of the next batch
      2 x photo, 1 x poll             9.4096
      1 x photo, 2 x poll             9.3877
      1 x photo, 1 x video, 1 x poll  9.3875
      1 x video, 2 x poll             9.3792
      2 x video, 1 x poll             9.3599

    Expected successes in 15 slots
      following the advice  9.4096
      taking turns          7.8571
      sticking with photo   8.5714
      sticking with video   7.5000
      sticking with poll    7.5000
    Gain over taking turns  1.5525
    Cost of batching        0.3111

A *split* says how many of a batch's posts each style gets, and their order makes no difference. Its
value is the successes to expect in all the remaining slots, if it runs next and every later batch is
split as well as possible. In an exact tie, more posts for the first style rank higher, and then more for
the second. The top five splits are listed, and the first line counts any that tie with the top one.
"Expected if next" is now the value of the best split that gives the style at least one post.
"Cost of batching" is how many more successes you could expect if you saw each result before the next post.

**After a week,** run it again. Add the week's results to each style's record, take its posts off
`--slots`, and give the sizes of the batches that are left. Keep any `--belief` as it was. If one of the
two photos above succeeded, and so did the poll, that's:

    $ out/nextpost --slots 12 --batch 5 --style photo 4 3 --style video 1 1 --style poll 1 0

## A summary to paste into a message
`--summary` prints three lines in place of the report, with no columns to fall apart.

    $ out/nextpost --slots 10 --style photo 3 1 --style video 1 1 --style poll 0 1 --summary
    Run next: photo
    Chance best: photo 64%, video 26%, poll 10%
    Gain over taking turns: 1.5887

The first line and the gain are the report's own, with any tie, and with the split if there's a `--batch`.
With `--slots 0`, the first line says that no slots remain, and there's no gain. `--brief` makes no difference.

The chances are whole percents, and each is less than one point from the exact chance. Each is cut down
to a whole percent, and the points missing from 100 go, one each, to the styles that lost the most.
Between equal losses, the style entered first gets the point. There are two exceptions:
- **No style is shown above one that's as likely or likelier.** Styles with exactly equal chances,
  whatever their records, get a point together or not at all. Two of them take two missing points, and
  leave a single one to the third style. That point is left out, and the total is 99, if the third style
  is tied with them too, lost nothing, or would rise above a likelier one. So three untried styles get
  33% each, and so do chances of 33.46%, 33.46% and 33.09%. The full report shows which really leads.
- **A doubt never looks certain.** A 0 is written `<1%`, and a 100 is written `>99%`.

## Limits
- **Very long records can take minutes or more,** and so can equally strong beliefs. Entering views in
  place of posts would do that. Above 30,000 posts in all, real and imagined, a warning on standard error
  says that it may be slow, and the whole answer follows when it's ready.
- **Names that only look alike are different names.** A doubled space or a zero-width space makes another
  name, and the Turkish `İ` doesn't match `i`.
- **With too little memory,** it prints a message and no report, and exits with 102.

Three styles and thirty slots take about this long:

| Earlier posts of each style | A post at a time | In batches |
|-|-|-|
| A few | 1 second and 100 MB | 2 to 6 seconds and 300 MB |
| 10,000 | 3 seconds | 10 seconds and 500 MB |
| 40,000 | a minute | not measured |

## What's proved
The compiler proves everything in this section, for every input that the program accepts. It holds with
and without batches, unless it names one of them.

**Your entries are used as you gave them.** Each style is judged by its own record plus its own starting
belief, which is 1:1 unless you give one. Once the command line has been read, the styles are refused
exactly when there aren't two or three, a name is unprintable or repeated, or a belief is repeated, has a
zero or names no style. A refusal of an unprintable name picks out the first such name.

**No plan beats the advice.** Following the advice expects exactly the successes that are reported. No
other way of choosing posts expects more, however it reacts to the results that it's allowed to see. In
batches, those are the results of earlier batches. Exact ties are settled as described above.

**The comparison is exact.** The advice never expects fewer successes than taking turns or sticking with
one style. All these figures are exact, and lie between 0 and the number of slots. The gain is the advice's
figure minus that of taking turns.

**Batches work as described above.** That covers how the slots are cut, each style's value, and the
ranking, which has every split of the next batch once. A real plan reaches each split's value. The cost of
batching is exact, and is never negative. With `--batch 1`, each style has the same value as without it.

**The chances of being best add up to exactly 1,** and each is exactly what a standard counting rule gives.

**Identical styles are treated alike.** Styles with the same record and starting belief get equal expected
successes, equal chances of being best and equal percents. Swapping their shares of a split never changes
its value.

**The report shows the right figures.** It has advice whenever slots remain, and each row has its own
style's name and figures. It names the advised style and those that tie with it. In batches, it names the
top split, counts its ties, and lists the top five beside their own values. Figures are rounded only after
the choice is made. They go to the nearest, with a half going up, but never down to nothing or up to a
certainty.

**The summary agrees with the report.** It has the report's first line and gain, and names each style beside
its own percent, which is never written `0%` or `100%`. Each percent is less than one point from the exact
chance, and no style is shown above one that's as likely or likelier. The total is 100 if those two rules
allow it, and otherwise 99. If no two chances are equal, the total is 100, and the missing points go to the
styles that lost the most, as described above.

**There's always an answer,** given enough memory, stack and time, and it depends on no clock, file or random
number. Only one thing could crash the program, and it's checked on every call and not proved: putting a
printed fraction in lowest terms has to leave its value unchanged. If it didn't, the program would stop
without printing a report.

## What's only tested
- **That the counting rule gives the true chance of being best** is tested against direct integration, for
  up to several hundred posts of each style. The rule pictures each belief as a row of random draws, one of
  which is the style's success rate. Of all the orders that the draws could fall in, it takes the share in
  which that style's rate is highest.
- **Reading the command line** is only tested. That covers turning its words into names, numbers and batch
  sizes, which names count as the same or as unprintable and why, which refusal wins, how it's worded, and
  the warning about long records. Every character that Unicode counts as a space or as invisible is tried
  as a name.
- **Writing out the answer** is tested by checking whole reports word for word. That covers lowest terms,
  the digits of exact and rounded values, the tables' headings and layout, the line that lists the batches,
  and the line that says no slots remain.
- **Three smaller rules** are tested on many inputs. The order of the styles doesn't change the gain when
  the slots divide evenly. `--batch 1` picks the same style as no `--batch` does, and costs nothing. A summary
  with equal chances still gives the points to those that lost the most, unless that would part the equal
  ones or reverse an order.
- **The full size** is tested by test/run.sh, which runs thirty slots, and records of up to 20,000 posts. It
  allows 20 seconds for thirty slots in batches.

## Finding your way in the code
Start at src/main.stet, which reads the command line and prints the answer. These files are in src/ too:

| To see | Read |
|-|-|
| how the styles are checked, and refusals explained | styles.stet and refusals.stet |
| the choice among no slots, single posts and batches | outlook.stet |
| the advice, and the backward pass behind it | advice.stet and plan.stet |
| the same in batches | batch_advice.stet and batch_plan.stet |
| the chances of being best, and their whole percents | chance.stet and percents.stet |
| how the answer is worded | report.stet and summary.stet |
| what the claims mean by expected successes | expectation.stet and batch_expectation.stet |
| what they mean by the chance of being best | orders.stet |

The claims are at the top of their functions, and `stet prove --list-claims` lists them. To check a change,
run `stet prove --thorough` and then `stet test --thorough --scripts`.
