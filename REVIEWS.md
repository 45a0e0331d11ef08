# Reviews

## 2027-01-09, at 620d743
**No bug found.**

### What I tried
- 2,000 random inputs of up to 9 slots, with beliefs, ties and batches, against a separate model in
  Python's fractions. Every line of every report matched. The summaries followed the ticket's method,
  except in 172 cases where it would have parted identical styles.
- 60 reports with records of up to about 6,000 posts. The fractions were in lowest terms, the chances
  added up to 1, and those for two styles matched a closed formula.
- Odd names (emoji, other scripts, invisible characters, bad UTF-8, names like `--help`), odd numbers
  and batch sizes, missing and repeated options, a full disk, and a closed or full standard error.
- Thirty slots with eleven choices of batches, each under 2 seconds and 300 MB. The slowest input that I
  tried below the warning's 30,000 posts took 4.4 seconds and 462 MB.

### For the owner to decide
These all follow the rules in NOTES.md, but could hurt a user.
1. **A summary can show the least likely style as the likeliest.**
   `--slots 10 --style photo 0 0 --style video 0 0 --style poll 8 6 --summary` prints
   `photo 33%, video 33%, poll 34%`, but the report's chances are 33.46%, 33.46% and 33.09%. Whoever gets
   the message would think that poll leads. It happens when two identical styles each have between a third
   and 33.5%, since the one missing point then goes to the third style. The ticket's method never reverses
   an order, and gives 34/33/33 here. Should it be 33/33/33, which keeps both the order and identical
   styles equal, but adds up to 99? This bears on the first open question in NOTES.md.
2. **The commonest first summary adds up to 99.** Three untried styles get 33% each, though the ticket was
   written to stop missing points. Yet styles with exactly equal chances can be parted:
   `--slots 10 --style a 1 1 --style b 0 0 --style c 1 1 --belief b 2 2 --summary` says that all three
   are exactly tied, and then gives `a 33%, b 34%, c 33%`.
3. **Huge records are accepted, but take minutes or more, even for whole percents.**
   `--slots 5 --summary --style a 30000 970000 --style b 31000 969000` printed its warning, and had no
   answer when I stopped it after 150 seconds. A team could get there by entering views in place of posts.
4. **One style can be entered twice under names that look alike.** `"short video"` and `"short  video"`,
   with two spaces, are taken as rivals. So are `b`, and `b` followed by a zero-width space, which print
   alike, so that `Run next: b` doesn't say which is meant.
