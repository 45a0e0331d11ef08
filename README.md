# Which Post Runs Next

You have up to thirty posts left, and two or three rival styles. `nextpost` works backward over every
possible tally of results, and says which style to run next so as to expect the most successes. It
also prints the exact chance that each style is really best, and the gain over taking turns.

## Running it
Build it with `stet release -o out/nextpost`. Give the slots that remain, and each style's name,
successes and failures so far. A success is a post that met its goal.

    $ out/nextpost --slots 30 --style photo 3 1 --style video 1 2 --style poll 0 0
    Run next: poll

    Style  Successes  Failures  Belief  Chance best  Expected if next
    photo          3         1     1:1       58.73%           21.2257
    video          1         2     1:1       10.48%           20.9359
    poll           0         0     1:1       30.79%           21.2299

    Expected successes in 30 slots
      following the advice  21.2299
      taking turns          15.6667
      sticking with photo   20.0000
      sticking with video   12.0000
      sticking with poll    15.0000
    Gain over taking turns   5.5633

    Exact values
      chance that photo is best: 37/63
      chance that video is best: 11/105
      chance that poll is best: 97/315
      expected successes: 12128710663739084716019/571302017384511853440
      gain over taking turns: 3178312391381732345459/571302017384511853440

Photos are likeliest to be best, but with thirty slots to go it pays to try a poll first. "Expected
if next" is the successes to expect in all the remaining slots, if that style runs next and you
follow the advice from then on. After each post, run it again with the new result and one slot fewer.
It saves nothing.

Each style starts from the belief that every success rate is equally likely. To say more, give a
`--belief` as imagined successes and failures, at least 1 of each. Here polls are thought to succeed
about 2 times in 10, and the advice changes to photo. `--brief` leaves out the fractions, which get
long as the records grow.

    $ out/nextpost --slots 30 --style photo 3 1 --style video 1 2 --style poll 0 0 --belief poll 2 8 --brief

The numbers assume that each style has its own unchanging success rate, and that you know a post's
result before you choose the next one.

Three styles and thirty slots take about a second and 100 MB. Very long records make the exact chances
slow: three styles take 3 seconds with 10,000 earlier posts each, and about a minute with 40,000 each.

## What's proved and what's tested
These are proved, for every input that the program accepts:
- **What you entered.** A style's belief is its own record plus the starting belief that names it, or
  1:1 if none does. Styles are refused just when there aren't two or three, a name is unprintable or
  repeated, or a belief is repeated, has a zero or names no style.
- **The advice.** The next post starts a plan that expects just the successes that are reported, and no
  other way of choosing posts expects more, however it reacts to results. An exact tie goes to the style
  that was entered first, and the others in it are named.
- **The comparison.** The expected successes are never below those of taking turns or of sticking with
  one style. All of those are valued correctly, from 0 up to the number of slots, and the gain is
  exactly the advice's value minus that of taking turns.
- **The chances of being best.** A belief can be pictured as a row of random draws, one of which is the
  style's rate. Each chance is exactly the share of the orders of all the draws in which that style's
  rate is highest, and the chances add up to exactly 1.
- **Identical styles** get equal expected successes and equal chances of being best.
- **Rounding** is to the nearest, with a half going up, but never down to nothing or up to a certainty.
  The next post is chosen before anything is rounded.
- **The report.** Each row is given its own style's name and figures, there's advice whenever slots
  remain, and that report is what's printed. Laying the rows out as a table is only tested.
- **There's always an answer.** Given enough memory, stack and time, working out the report ends, and
  the program doesn't crash, apart from the one check below. The backward pass misses no tally.

The compiler also checks that the advice reads no clock, file or random number.

One thing is checked on every run, and not proved: the common factor that puts a fraction in lowest
terms really divides it. That factor comes from a library function whose result is only tested.

The proofs stop at these, which are only tested:
- That the share of orders is the chance that a rate is highest. That's a standard result, and the
  chances are compared with direct integration for up to several hundred posts of each style.
- Turning the command line into names and numbers, which names count as the same or as unprintable,
  the wording of refusals, and the warning about long records. Every character that Unicode counts as
  a space or as invisible is tried as a name.
- Putting a fraction in lowest terms, writing an exact or a rounded value as digits, the tables' headings
  and layout, and the line that says no slots remain. Whole reports are pinned for two and three styles,
  with each of the three winning and with a tie.
- The full size: test/run.sh runs thirty slots, and records of up to 20,000 posts.

src/plan.stet has the backward pass and src/chance.stet has the chances. The claims are at the top of
their functions, and `stet prove --list-claims` lists them. src/expectation.stet defines what they mean
by expected successes, and src/orders.stet by the chance of being best.
