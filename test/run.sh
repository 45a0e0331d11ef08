#!/bin/sh
# Runs the built program, $PROGRAM, at its full size. The expected successes here were worked out
# separately, by the textbook recursion on Python's fractions.
set -eu

expect_line() {
  grep -qxF -- "$1" out || { echo "expected the line '$1', but got: $(cat out)"; exit 1; }
}

# With thirty slots, an untried style beats the one that's likeliest to be best.
"$PROGRAM" --slots 30 --style photo 3 1 --style video 1 2 --style poll 0 0 > out
expect_line 'Run next: poll'
expect_line '  chance that photo is best: 37/63'
expect_line '  expected successes: 12128710663739084716019/571302017384511853440'

"$PROGRAM" --slots 30 --style a 0 0 --style b 0 0 > out
expect_line 'Run next: a (exactly tied with b)'
expect_line '  expected successes: 14040360672696643/742096122768000'

# Batches have to answer within 20 seconds, whatever their sizes, and long ones are the slowest.
# These values were worked out separately, by summing over each batch's results in Python's fractions.
in_batches() {
  timeout 20 "$PROGRAM" --slots 30 --batch "$@" --style photo 3 1 --style video 1 2 --style poll 0 0 > out
}

in_batches 15
expect_line 'Run next: 14 x photo, 1 x poll'
expect_line '  expected successes: 9265/456'

in_batches 30
expect_line 'Run next: 30 x photo'
expect_line '  expected successes: 20'

in_batches 1,28,1
expect_line 'Run next: 1 x photo'
expect_line '  expected successes: 81907/4092'

in_batches 1
expect_line 'Run next: 1 x poll'
expect_line '  expected successes: 12128710663739084716019/571302017384511853440'
expect_line '  cost of batching: 0'

# A summary has the same pick and gain as the report, with or without batches.
"$PROGRAM" --slots 30 --summary --style photo 3 1 --style video 1 2 --style poll 0 0 > out
expect_line 'Run next: poll'
expect_line 'Chance best: photo 59%, video 10%, poll 31%'
expect_line 'Gain over taking turns: 5.5633'

in_batches 15 --summary
expect_line 'Run next: 14 x photo, 1 x poll'
expect_line 'Gain over taking turns: 4.6513'

# Long records: thirty more posts can't close this gap, so the best plan is to stick with b.
"$PROGRAM" --slots 30 --style a 99 899 --style b 499 499 --style c 299 699 > out
expect_line 'Run next: b'
expect_line '  expected successes: 15'
expect_line '  gain over taking turns: 6'
expect_line 'b            499       499     1:1      >99.99%           15.0000'

# A close race between long records. These chances were integrated separately, in Python's fractions.
"$PROGRAM" --slots 0 --style a 300 700 --style b 320 680 --style c 155 345 > out
expect_line 'a            300       700     1:1        9.82%'
expect_line 'b            320       680     1:1       58.15%'
expect_line 'c            155       345     1:1       32.03%'
"$PROGRAM" --slots 0 --summary --style a 300 700 --style b 320 680 --style c 155 345 > out
expect_line 'Chance best: a 10%, b 58%, c 32%'

# Very long records bring a warning, and still an answer.
"$PROGRAM" --slots 30 --style a 2000 18000 --style b 2000 18000 > out 2> err
expect_line '  chance that a is best: 1/2'
grep -qF 'may take a long time' err

# Output that can't be written is an error. Here standard output is closed.
status=0
"$PROGRAM" --slots 1 --style a 0 0 --style b 0 0 >&- 2> err || status=$?
[ "$status" -eq 1 ] || { echo "expected exit code 1, but got $status"; exit 1; }
grep -qF 'output was lost' err

# If the reader of a pipe has gone, it ends quietly, as other commands do.
mkfifo pipe
exec 3<> pipe 4> pipe 3<&-
status=0
"$PROGRAM" --slots 1 --style a 0 0 --style b 0 0 >&4 2> err || status=$?
[ "$status" -eq 141 ] || { echo "expected exit code 141, but got $status"; exit 1; }
[ ! -s err ] || { echo "expected no message, but got: $(cat err)"; exit 1; }
