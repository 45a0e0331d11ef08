# Reviews

## 2027-01-09, at 620d743
**No bug found.**

### What I tried
- 2,000 random inputs of up to 9 slots, with beliefs, ties and batches, against a separate model in
  Python's fractions. Every line of every report matched. The summaries followed the ticket's method,
  except in 172 cases where it would have parted identical styles.
- 60 reports with records of up to about 6,000 posts. The fractions were in lowest terms, the chances
  added up to 1, and those for two styles matched a closed formula.
- Odd names (emoji, other scripts, invisible characters, bad UTF-8, names like `--help`), odd numbers
  and batch sizes, missing and repeated options, a full disk, and a closed or full standard error.
- Thirty slots with eleven choices of batches, each under 2 seconds and 300 MB. The slowest input that I
  tried below the warning's 30,000 posts took 4.4 seconds and 462 MB.

### For the owner to decide
These all follow the rules in NOTES.md, but could hurt a user.
1. **A summary can show the least likely style as the likeliest.**
   `--slots 10 --style photo 0 0 --style video 0 0 --style poll 8 6 --summary` prints
   `photo 33%, video 33%, poll 34%`, but the report's chances are 33.46%, 33.46% and 33.09%. Whoever gets
   the message would think that poll leads. It happens when two identical styles each have between a third
   and 33.5%, since the one missing point then goes to the third style. The ticket's method never reverses
   an order, and gives 34/33/33 here. Should it be 33/33/33, which keeps both the order and identical
   styles equal, but adds up to 99? This bears on the first open question in NOTES.md.
2. **The commonest first summary adds up to 99.** Three untried styles get 33% each, though the ticket was
   written to stop missing points. Yet styles with exactly equal chances can be parted:
   `--slots 10 --style a 1 1 --style b 0 0 --style c 1 1 --belief b 2 2 --summary` says that all three
   are exactly tied, and then gives `a 33%, b 34%, c 33%`.
3. **Huge records are accepted, but take minutes or more, even for whole percents.**
   `--slots 5 --summary --style a 30000 970000 --style b 31000 969000` printed its warning, and had no
   answer when I stopped it after 150 seconds. A team could get there by entering views in place of posts.
4. **One style can be entered twice under names that look alike.** `"short video"` and `"short  video"`,
   with two spaces, are taken as rivals. So are `b`, and `b` followed by a zero-width space, which print
   alike, so that `Run next: b` doesn't say which is meant.

## 2027-01-09, second review, at a9e3ea3
**No bug found.** I looked where the review above didn't, with the program that `stet release` builds.

### What I tried
- 300 random inputs of 10 to 30 slots, about half of them 30, with records of up to 1,200 posts, beliefs, batches
  and shuffled options, against a separate floating-point model. The picks, top splits and rounded expected
  successes matched, and so did their exact fractions, to 11 places. Each summary had its report's pick
  and gain. On 60 of them, `stet build` gave the same bytes.
- The chances of three styles with long records, which README.md says are tested only up to several hundred
  posts. In 200 mostly close races of up to 12,600 posts each, and two of 40,000 each, every fraction was in
  lowest terms and equal to the integral, worked out separately modulo a large prime.
- README.md's "After a week", followed through every result of the first batch, for 60 plans. The second
  week's reports always averaged out to exactly what the first had promised.
- One huge record or belief beside short ones. A million posts took at most 5 seconds. README.md's times
  for three styles without batches held.
- A 46 KB report into a stalled pipe, blocking or not, with a stop and a resume: it arrived whole. A file
  that fills up partway gives a message and exit code 1. Too little memory gives a message, no report and
  exit code 102, which NOTES.md doesn't list. A small stack, one core and Ctrl-C were fine.
- Case and accents in several languages, 100 KB names, 60,000 batch sizes, `1,000`, and a forgotten name.

### For the owner to decide
The four points above are still open. These are new.
1. **The gain depends on the order in which styles are typed, and the summary doesn't say so.**
   `--slots 4 --summary --style photo 8 2 --style video 2 8 --style poll 2 8` gives a gain of 1.0000, and
   1.5000 with photo typed last. Taking turns starts with the first style, as NOTES.md says, so it matters
   whenever the slots don't divide evenly. Two people with the same results can pass on different gains,
   and neither README.md nor the help warns of it.
2. **A belief that means "I know this rate" takes minutes.**
   `--slots 10 --style a 0 0 --style b 0 0 --belief a 999999999 999999999` warned, and took 86 seconds to
   find chances of 1/2. With `--belief a 1 4294967295`, I stopped it after 200 seconds. This is another way
   into point 3 above, with no earlier posts at all. So are rare successes:
   `--slots 10 --style a 3 1000000 --style b 5 1000000 --style c 4 1000000` had no answer after 200 seconds.
3. **Turkish capitals make another name.** NOTES.md says that names that differ only in case are the same.
   But `--slots 5 --style ilan 3 1 --style İlan 1 2` takes them as rivals, and a `--belief İlan` is refused
   for a `--style ilan`. So it is with `ışık` and `IŞIK`. I don't count it as a bug, since the program follows
   Unicode's default pairs of letters, which is a fair choice when the language isn't known.
4. **A pasted name can be refused for something that can't be seen.** `video` followed by a left-to-right
   mark (U+200E), or a Hebrew name with a right-to-left mark (U+200F), gets "a style's name can't be blank or
   have control characters". The name looks fine, and the message doesn't say which style is meant.
