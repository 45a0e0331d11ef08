# Which Post Runs Next

You have up to thirty posts left, and two or three rival styles. `nextpost` works backward over every
possible tally of results, and says which style to run next so as to expect the most successes. It
also prints the exact chance that each style is really best, and the gain over taking turns.

## Running it
Build it with `stet release -o out/nextpost`. Give the slots that remain, and each style's name,
successes and failures so far. A success is a post that met its goal.

    $ out/nextpost --slots 30 --style photo 3 1 --style video 1 2 --style poll 0 0
    Run next: poll

    Style  Successes  Failures  Belief  Chance best  Expected if next
    photo          3         1     1:1       58.73%           21.2257
    video          1         2     1:1       10.48%           20.9359
    poll           0         0     1:1       30.79%           21.2299

    Expected successes in 30 slots
      following the advice  21.2299
      taking turns          15.6667
      sticking with photo   20.0000
      sticking with video   12.0000
      sticking with poll    15.0000
    Gain over taking turns   5.5633

    Exact values
      chance that photo is best: 37/63
      chance that video is best: 11/105
      chance that poll is best: 97/315
      expected successes: 12128710663739084716019/571302017384511853440
      gain over taking turns: 3178312391381732345459/571302017384511853440

Photos are likeliest to be best, but with thirty slots to go it pays to try a poll first. "Expected
if next" is the successes to expect in all the remaining slots, if that style runs next and you
follow the advice from then on. After each post, run it again with the new result and one slot fewer.
It saves nothing.

Each style starts from the belief that every success rate is equally likely. To say more, give a
`--belief` as imagined successes and failures, at least 1 of each. Here polls are thought to succeed
about 2 times in 10, and the advice changes to photo. `--brief` leaves out the fractions, which get
long as the records grow.

    $ out/nextpost --slots 30 --style photo 3 1 --style video 1 2 --style poll 0 0 --belief poll 2 8 --brief

The numbers assume that each style has its own unchanging success rate, and that you know a post's
result before you choose the next one.

Three styles and thirty slots take about a second and 100 MB. Very long records make the exact chances
slow: three styles take 3 seconds with 10,000 earlier posts each, and over a minute with 40,000 each.

## What's proved and what's tested
These are proved of the exact values, whenever the program gives an answer:
- The next post starts a plan that expects the most successes, and no other way of choosing posts
  expects more, however it reacts to results.
- The expected successes are never below those of taking turns or of sticking with one style, and
  those two are valued correctly.
- Styles with the same record and belief get equal expected successes and equal chances of being best.

The compiler also checks that the advice reads no clock, file or random number.

These are only tested:
- The chances of being best. They're compared with direct integration, and have to add up to 1.
- Reading the command line, and adding each belief to its record.
- Subtracting to get the gain, breaking and naming ties, rounding, and wording the report.
- That it always gives an answer. That the backward pass has missed no tally is checked on every run.

src/plan.stet has the backward pass and src/chance.stet has the chances. The claims are in
src/advice.stet, and src/expectation.stet defines what they mean.
