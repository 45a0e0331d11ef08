// The full report, as the command prints it.
import server/scenarios
import ./main { expect_output, first_line, rivals }

with scenarios

// A post at a time

test "the whole report" {
  expected = """
    Run next: photo

    Style  Successes  Failures  Belief  Chance best  Expected if next
    photo          3         1     1:1       83.33%           13.4128
    video          1         2     1:1       16.67%           13.1692

    Expected successes in 20 slots
      following the advice  13.4128
      taking turns          10.6667
      sticking with photo   13.3333
      sticking with video    8.0000
    Gain over taking turns   2.7461

    Exact values
      chance that photo is best: 5/6
      chance that video is best: 1/6
      expected successes: 26046045965/1941877938
      gain over taking turns: 1777560431/647292646

    """
  expect_output("--slots 20 {rivals}", expected)
  expect_output("--slots 20 {rivals} --brief", expected.cut_text("\nExact values").0)
}

// The next three reports were worked out separately, in Python's fractions.
test "the whole report, when the third style wins" {
  arguments = "--slots 8 --belief poll 2 3 --style photo 2 3 --style video 1 4 --style poll 1 0"
    + " --belief video 3 2"
  expect_output(arguments, """
    Run next: poll

    Style  Successes  Failures  Belief  Chance best  Expected if next
    photo          2         3     1:1       29.61%            4.0847
    video          1         4     3:2       21.43%            4.0291
    poll           1         0     2:3       48.95%            4.1537

    Expected successes in 8 slots
      following the advice  4.1537
      taking turns          3.4857
      sticking with photo   3.4286
      sticking with video   3.2000
      sticking with poll    4.0000
    Gain over taking turns  0.6680

    Exact values
      chance that photo is best: 1148981/3879876
      chance that video is best: 1523/7106
      chance that poll is best: 172667/352716
      expected successes: 698527/168168
      gain over taking turns: 561707/840840

    """)
}

test "the whole report, when the second style wins and isn't the likeliest to be best" {
  arguments = "--slots 7 --style photo 11 8 --style video 0 0 --style poll 2 6"
  expect_output(arguments, """
    Run next: video

    Style  Successes  Failures  Belief  Chance best  Expected if next
    photo         11         8     1:1       54.04%            4.2233
    video          0         0     1:1       42.29%            4.2872
    poll           2         6     1:1        3.68%            3.9489

    Expected successes in 7 slots
      following the advice  4.2872
      taking turns          3.3143
      sticking with photo   4.0000
      sticking with video   3.5000
      sticking with poll    2.1000
    Gain over taking turns  0.9730

    Exact values
      chance that photo is best: 37846/70035
      chance that video is best: 148072/350175
      chance that poll is best: 613/16675
      expected successes: 8403/1960
      gain over taking turns: 1907/1960

    """)
}

test "the whole report, when different records add up to the same belief" {
  arguments = "--slots 5 --style photo 0 2 --style video 3 1 --style poll 0 0 --belief poll 4 2"
  expect_output(arguments, """
    Run next: video (exactly tied with poll)

    Style  Successes  Failures  Belief  Chance best  Expected if next
    photo          0         2     1:1        2.56%            3.0346
    video          3         1     1:1       48.72%            3.5026
    poll           0         0     4:2       48.72%            3.5026

    Expected successes in 5 slots
      following the advice  3.5026
      taking turns          2.5000
      sticking with photo   1.2500
      sticking with video   3.3333
      sticking with poll    3.3333
    Gain over taking turns  1.0026

    Exact values
      chance that photo is best: 1/39
      chance that video is best: 19/39
      chance that poll is best: 19/39
      expected successes: 662/189
      gain over taking turns: 379/378

    """)
}

test "the whole report, when a name has a space and its belief is in capitals" {
  arguments = "--slots 8 --belief 'SHORT VIDEO' 3 2 --style photo 4 3 --style 'short video' 1 1"
    + " --style poll 0 0"
  expect_output(arguments, """
    Run next: poll

    Style        Successes  Failures  Belief  Chance best  Expected if next
    photo                4         3     1:1       30.30%            4.9584
    short video          1         1     3:2       35.56%            4.9877
    poll                 0         0     1:1       34.13%            5.0497

    Expected successes in 8 slots
      following the advice       5.0497
      taking turns               4.3810
      sticking with photo        4.4444
      sticking with short video  4.5714
      sticking with poll         4.0000
    Gain over taking turns       0.6687

    Exact values
      chance that photo is best: 10/33
      chance that short video is best: 356/1001
      chance that poll is best: 1025/3003
      expected successes: 2084375/412776
      gain over taking turns: 276023/412776

    """)
}

test "the whole report, when all three styles tie for the last slot" {
  arguments = "--slots 1 --style photo 2 2 --style video 0 0 --style poll 5 5 --brief"
  expect_output(arguments, """
    Run next: photo (exactly tied with video and poll)

    Style  Successes  Failures  Belief  Chance best  Expected if next
    photo          2         2     1:1       31.33%            0.5000
    video          0         0     1:1       40.50%            0.5000
    poll           5         5     1:1       28.17%            0.5000

    Expected successes in 1 slot
      following the advice  0.5000
      taking turns          0.5000
      sticking with photo   0.5000
      sticking with video   0.5000
      sticking with poll    0.5000
    Gain over taking turns  0.0000

    """)
}

test "a post that's nearly sure to succeed doesn't look certain" {
  expect_output(
    "--slots 1 --style a 0 1 --style b 0 0 --belief b 20000 1 --brief",
    """
      Run next: b

      Style  Successes  Failures   Belief  Chance best  Expected if next
      a              0         1      1:1       <0.01%            0.3333
      b              0         0  20000:1      >99.99%           >0.9999

      Expected successes in 1 slot
        following the advice  >0.9999
        taking turns           0.3333
        sticking with a        0.3333
        sticking with b       >0.9999
      Gain over taking turns   0.6666

      """,
  )
}

test "ties are named" {
  expect first_line("--slots 5 --style a 0 0 --style b 0 0 --style c 0 0")
    == "Run next: a (exactly tied with b and c)"
  expect first_line("--slots 5 --style a 2 1 --style b 0 4 --style c 2 1")
    == "Run next: a (exactly tied with c)"
  expect first_line("--slots 1 --style a 0 1 --style b 9 9 --style c 0 0")
    == "Run next: b (exactly tied with c)"
  expect first_line("--slots 5 --style a 0 4 --style b 2 1 --style c 2 1")
    == "Run next: b (exactly tied with c)"
}

// In batches

test "the whole report in batches, when every split ties" {
  arguments = "--slots 4 --batch 2 --style photo 0 0 --style video 0 0"
  expect_output(arguments, """
    Run next: 2 x photo (exactly tied with 2 other splits)
    Batches: 2, 2

    Style  Successes  Failures  Belief  Chance best  Expected if next
    photo          0         0     1:1       50.00%            2.1667
    video          0         0     1:1       50.00%            2.1667

    Best splits of the next batch
      2 x photo             2.1667
      1 x photo, 1 x video  2.1667
      2 x video             2.1667

    Expected successes in 4 slots
      following the advice  2.1667
      taking turns          2.0000
      sticking with photo   2.0000
      sticking with video   2.0000
    Gain over taking turns  0.1667
    Cost of batching        0.1111

    Exact values
      chance that photo is best: 1/2
      chance that video is best: 1/2
      expected successes: 13/6
      gain over taking turns: 1/6
      cost of batching: 1/9

    """)
}

test "the whole report in batches, for thirty slots in fives" {
  arguments = "--slots 30 --batch 5 --style photo 0 0 --style video 0 0 --brief"
  expect_output(arguments, """
    Run next: 3 x photo, 2 x video (exactly tied with 1 other split)
    Batches: 5, 5, 5, 5, 5, 5

    Style  Successes  Failures  Belief  Chance best  Expected if next
    photo          0         0     1:1       50.00%           18.5189
    video          0         0     1:1       50.00%           18.5189

    Best splits of the next batch
      3 x photo, 2 x video  18.5189
      2 x photo, 3 x video  18.5189
      4 x photo, 1 x video  18.4768
      1 x photo, 4 x video  18.4768
      5 x photo             18.3691

    Expected successes in 30 slots
      following the advice  18.5189
      taking turns          15.0000
      sticking with photo   15.0000
      sticking with video   15.0000
    Gain over taking turns   3.5189
    Cost of batching         0.4009

    """)
}

test "the whole report in batches of different sizes" {
  arguments = "--slots 15 --batch 3,5 --style photo 3 2 --style video 1 1 --style poll 0 0"
  expect_output(arguments, """
    Run next: 2 x photo, 1 x poll
    Batches: 3, 5, 5, 2

    Style  Successes  Failures  Belief  Chance best  Expected if next
    photo          3         2     1:1       38.10%            9.4096
    video          1         1     1:1       27.38%            9.3875
    poll           0         0     1:1       34.52%            9.4096

    Best splits of the next batch
      2 x photo, 1 x poll             9.4096
      1 x photo, 2 x poll             9.3877
      1 x photo, 1 x video, 1 x poll  9.3875
      1 x video, 2 x poll             9.3792
      2 x video, 1 x poll             9.3599

    Expected successes in 15 slots
      following the advice  9.4096
      taking turns          7.8571
      sticking with photo   8.5714
      sticking with video   7.5000
      sticking with poll    7.5000
    Gain over taking turns  1.5525
    Cost of batching        0.3111

    Exact values
      chance that photo is best: 8/21
      chance that video is best: 23/84
      chance that poll is best: 29/84
      expected successes: 1771015523603/188212784760
      gain over taking turns: 292200786203/188212784760
      cost of batching: 36600887584/117632990475

    """)
}

test "the whole report in batches, when a style's best split is the fifth" {
  arguments = "--slots 15 --batch 5 --style photo 3 1 --style video 1 2 --style poll 0 0 --brief"
  expect_output(arguments, """
    Run next: 5 x photo
    Batches: 5, 5, 5

    Style  Successes  Failures  Belief  Chance best  Expected if next
    photo          3         1     1:1       58.73%           10.1528
    video          1         2     1:1       10.48%            9.8828
    poll           0         0     1:1       30.79%           10.1500

    Best splits of the next batch
      5 x photo             10.1528
      4 x photo, 1 x poll   10.1500
      3 x photo, 2 x poll   10.0441
      2 x photo, 3 x poll    9.9166
      4 x photo, 1 x video   9.8828

    Expected successes in 15 slots
      following the advice  10.1528
      taking turns           7.8333
      sticking with photo   10.0000
      sticking with video    6.0000
      sticking with poll     7.5000
    Gain over taking turns   2.3195
    Cost of batching         0.2526

    """)
}

test "the whole report in one batch that shrinks to fit" {
  arguments = "--slots 4 --batch 7,2 --style photo 1 2 --style video 2 1 --style poll 2 1"
  expect_output(arguments, """
    Run next: 4 x video (exactly tied with 4 other splits)
    Batches: 4

    Style  Successes  Failures  Belief  Chance best  Expected if next
    photo          1         2     1:1       11.52%            2.2000
    video          2         1     1:1       44.24%            2.4000
    poll           2         1     1:1       44.24%            2.4000

    Best splits of the next batch
      4 x video            2.4000
      3 x video, 1 x poll  2.4000
      2 x video, 2 x poll  2.4000
      1 x video, 3 x poll  2.4000
      4 x poll             2.4000

    Expected successes in 4 slots
      following the advice  2.4000
      taking turns          2.0000
      sticking with photo   1.6000
      sticking with video   2.4000
      sticking with poll    2.4000
    Gain over taking turns  0.4000
    Cost of batching        0.1429

    Exact values
      chance that photo is best: 19/165
      chance that video is best: 73/165
      chance that poll is best: 73/165
      expected successes: 12/5
      gain over taking turns: 2/5
      cost of batching: 1/7

    """)
}

test "the whole report in batches of one" {
  arguments = "--slots 6 --batch 1 --style photo 5 4 --style video 0 0 --belief video 2 2"
  expect_output(arguments, """
    Run next: 1 x video
    Batches: 1, 1, 1, 1, 1, 1

    Style  Successes  Failures  Belief  Chance best  Expected if next
    photo          5         4     1:1       56.29%            3.3859
    video          0         0     2:2       43.71%            3.4104

    Best splits of the next batch
      1 x video  3.4104
      1 x photo  3.3859

    Expected successes in 6 slots
      following the advice  3.4104
      taking turns          3.1364
      sticking with photo   3.2727
      sticking with video   3.0000
    Gain over taking turns  0.2740
    Cost of batching        0.0000

    Exact values
      chance that photo is best: 161/286
      chance that video is best: 125/286
      expected successes: 1313/385
      gain over taking turns: 211/770
      cost of batching: 0

    """)
}

test "ties between splits are counted, even beyond the five that are listed" {
  expect first_line("--slots 6 --batch 6 --style a 0 0 --style b 0 0 --style c 0 0")
    == "Run next: 6 x a (exactly tied with 27 other splits)"
}

// With no slots left

test "with no slots left, it reports just the chances" {
  expect_output(
    "--slots 0 {rivals}",
    """
      No slots remain, so there's no next post.

      Style  Successes  Failures  Belief  Chance best
      photo          3         1     1:1       83.33%
      video          1         2     1:1       16.67%

      Exact values
        chance that photo is best: 5/6
        chance that video is best: 1/6

      """,
  )
}

test "with no slots left, --brief leaves just the table" {
  expect_output(
    "--slots 0 {rivals} --brief",
    """
      No slots remain, so there's no next post.

      Style  Successes  Failures  Belief  Chance best
      photo          3         1     1:1       83.33%
      video          1         2     1:1       16.67%

      """,
  )
}

test "with no slots left, a valid --batch changes nothing" {
  expect_output(
    "--slots 0 --batch 5 --style photo 1 2 --style video 0 0",
    """
      No slots remain, so there's no next post.

      Style  Successes  Failures  Belief  Chance best
      photo          1         2     1:1       40.00%
      video          0         0     1:1       60.00%

      Exact values
        chance that photo is best: 2/5
        chance that video is best: 3/5

      """,
  )
}
