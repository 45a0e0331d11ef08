// These tests run the real main on a simulated machine.
import server/scenarios { CommandResult, run_command }
import ./examples { SmallBeliefs, SmallCount }

const rivals = "--style photo 3 1 --style video 1 2"

with scenarios

fn run(arguments: Str) -> CommandResult {
  var ran = CommandResult {}
  scenarios.run(main, autostart: false, () => { ran = run_command(arguments) })
  ran
}

// It has to print just this, with no message, and exit with 0.
fn expect_output(arguments: Str, expected: Str) {
  expect run(arguments) == CommandResult { stdout: expected }
}

fn refusal(message: Str) -> CommandResult {
  CommandResult { exit_code: 2, stderr: "nextpost: {message} (see --help)\n" }
}

test "the whole report" {
  expected = """
    Run next: photo

    Style  Successes  Failures  Belief  Chance best  Expected if next
    photo          3         1     1:1       83.33%           13.4128
    video          1         2     1:1       16.67%           13.1692

    Expected successes in 20 slots
      following the advice  13.4128
      taking turns          10.6667
      sticking with photo   13.3333
      sticking with video    8.0000
    Gain over taking turns   2.7461

    Exact values
      chance that photo is best: 5/6
      chance that video is best: 1/6
      expected successes: 26046045965/1941877938
      gain over taking turns: 1777560431/647292646

    """
  expect_output("--slots 20 {rivals}", expected)
  expect_output("--slots 20 {rivals} --brief", expected.cut_text("\nExact values").0)
}

// The next three reports were worked out separately, in Python's fractions.
test "the whole report, when the third style wins" {
  arguments = "--slots 8 --belief poll 2 3 --style photo 2 3 --style video 1 4 --style poll 1 0"
    + " --belief video 3 2"
  expect_output(arguments, """
    Run next: poll

    Style  Successes  Failures  Belief  Chance best  Expected if next
    photo          2         3     1:1       29.61%            4.0847
    video          1         4     3:2       21.43%            4.0291
    poll           1         0     2:3       48.95%            4.1537

    Expected successes in 8 slots
      following the advice  4.1537
      taking turns          3.4857
      sticking with photo   3.4286
      sticking with video   3.2000
      sticking with poll    4.0000
    Gain over taking turns  0.6680

    Exact values
      chance that photo is best: 1148981/3879876
      chance that video is best: 1523/7106
      chance that poll is best: 172667/352716
      expected successes: 698527/168168
      gain over taking turns: 561707/840840

    """)
}

test "the whole report, when the second style wins and isn't the likeliest to be best" {
  arguments = "--slots 7 --style photo 11 8 --style video 0 0 --style poll 2 6"
  expect_output(arguments, """
    Run next: video

    Style  Successes  Failures  Belief  Chance best  Expected if next
    photo         11         8     1:1       54.04%            4.2233
    video          0         0     1:1       42.29%            4.2872
    poll           2         6     1:1        3.68%            3.9489

    Expected successes in 7 slots
      following the advice  4.2872
      taking turns          3.3143
      sticking with photo   4.0000
      sticking with video   3.5000
      sticking with poll    2.1000
    Gain over taking turns  0.9730

    Exact values
      chance that photo is best: 37846/70035
      chance that video is best: 148072/350175
      chance that poll is best: 613/16675
      expected successes: 8403/1960
      gain over taking turns: 1907/1960

    """)
}

test "the whole report, when different records add up to the same belief" {
  arguments = "--slots 5 --style photo 0 2 --style video 3 1 --style poll 0 0 --belief poll 4 2"
  expect_output(arguments, """
    Run next: video (exactly tied with poll)

    Style  Successes  Failures  Belief  Chance best  Expected if next
    photo          0         2     1:1        2.56%            3.0346
    video          3         1     1:1       48.72%            3.5026
    poll           0         0     4:2       48.72%            3.5026

    Expected successes in 5 slots
      following the advice  3.5026
      taking turns          2.5000
      sticking with photo   1.2500
      sticking with video   3.3333
      sticking with poll    3.3333
    Gain over taking turns  1.0026

    Exact values
      chance that photo is best: 1/39
      chance that video is best: 19/39
      chance that poll is best: 19/39
      expected successes: 662/189
      gain over taking turns: 379/378

    """)
}

test "with no slots left, it reports just the chances" {
  expect_output(
    "--slots 0 {rivals}",
    """
      No slots remain, so there's no next post.

      Style  Successes  Failures  Belief  Chance best
      photo          3         1     1:1       83.33%
      video          1         2     1:1       16.67%

      Exact values
        chance that photo is best: 5/6
        chance that video is best: 1/6

      """,
  )
}

test "a post that's nearly sure to succeed doesn't look certain" {
  expect_output(
    "--slots 1 --style a 0 1 --style b 0 0 --belief b 20000 1 --brief",
    """
      Run next: b

      Style  Successes  Failures   Belief  Chance best  Expected if next
      a              0         1      1:1       <0.01%            0.3333
      b              0         0  20000:1      >99.99%           >0.9999

      Expected successes in 1 slot
        following the advice  >0.9999
        taking turns           0.3333
        sticking with a        0.3333
        sticking with b       >0.9999
      Gain over taking turns   0.6666

      """,
  )
}

fn first_line(arguments: Str) -> Text { run(arguments).stdout.cut('\n').0 }

test "ties are named" {
  expect first_line("--slots 5 --style a 0 0 --style b 0 0 --style c 0 0")
    == "Run next: a (exactly tied with b and c)"
  expect first_line("--slots 5 --style a 2 1 --style b 0 4 --style c 2 1")
    == "Run next: a (exactly tied with c)"
  expect first_line("--slots 1 --style a 0 1 --style b 9 9 --style c 0 0")
    == "Run next: b (exactly tied with c)"
  expect first_line("--slots 5 --style a 0 4 --style b 2 1 --style c 2 1")
    == "Run next: b (exactly tied with c)"
}

test "a starting belief counts as that many results" {
  believed = run("--slots 5 {rivals} --belief video 9 1").stdout
  seen = run("--slots 5 --style photo 3 1 --style video 9 2").stdout
  expect believed.starts_with("Run next: video\n")
  expect believed.contains("video          1         2     9:1 ")
  expect believed.cut_text("Expected successes").1 == seen.cut_text("Expected successes").1
}

test "renaming the styles or reordering the beliefs changes no number" {
  original = run("--slots 9 {rivals} --belief photo 1 4 --belief video 2 1").stdout
  renamed = run(
    "--belief album 2 1 --belief words 1 4 --slots 9 --style words 3 1 --style album 1 2"
  ).stdout
  expect renamed.replace("words", "photo").replace("album", "video") == original
}

type FewSlots = Int where 0 <= it <= 5

// A style as it's typed: its successes and failures, and perhaps the imagined ones of a --belief.
data TypedStyle { name: Text, record: (u8, u8), belief: (SmallCount, SmallCount)? = none }

fn typed_styles(small: SmallBeliefs) -> List<TypedStyle> {
  List.filled_by(small.drawn.size, at => {
    (successes, failures) = small.drawn[at]
    TypedStyle { name: "s{at}", record: (u8(successes), u8(failures)) }
  })
}

fn command_line(slots: Int, styles: [TypedStyle], batch: SmallCount? = none) -> Text {
  var line = "--slots {slots}"
  if batch is some(size) { line.add(" --batch {size}") }
  for style in styles {
    line.add(" --style {style.name} {style.record.0} {style.record.1}")
    if style.belief is some(belief) { line.add(" --belief {style.name} {belief.0} {belief.1}") }
  }

  line
}

data Drawn { record: (u8, u8), belief: (SmallCount, SmallCount) }

fn Drawn.named(self, name: Str) -> TypedStyle {
  TypedStyle { name, record: @record, belief: @belief }
}

// Leaves out the lines that may depend on the order of entry, and sorts the rest.
fn lines_in_any_order(slots: Int, styles: [TypedStyle]) -> List<Text> {
  ran = run(command_line(slots, styles))
  expect ran.exit_code == 0 and ran.stderr == ""
  ran.stdout.lines()
    .filter(line => not line.contains("taking turns") and not line.contains("exactly tied"))
    .map(line => line.words().list().join(" "))
    .sorted()
}

test "each figure follows its name when the styles are reordered" (
  first: Drawn,
  second: Drawn,
  third: Drawn,
  slots: FewSlots,
) {
  (a, b, c) = (first.named("a"), second.named("b"), third.named("c"))
  original = lines_in_any_order(slots, [a, b, c])
  expect lines_in_any_order(slots, [b, a, c]) == original
  expect lines_in_any_order(slots, [c, a, b]) == original
}

fn gain_of(arguments: Str) -> Text {
  run("{arguments} --summary").stdout.lines()[2].trim_prefix("Gain over taking turns: ")
}

test "the help warns that the order of the styles can change the gain" {
  expect gain_of("--slots 4 --style photo 8 2 --style video 2 8 --style poll 2 8") == "1.0000"
  expect gain_of("--slots 4 --style video 2 8 --style poll 2 8 --style photo 8 2") == "1.5000"

  help = run("--help").stdout.replace("\n", " ")
  expect help.contains("Taking turns starts with the first style entered")
  expect help.contains("the order can change the gain when the slots don't divide evenly")
}

test "the order doesn't change the gain when the slots divide evenly" (
  small: SmallBeliefs,
  has_two_rounds: Bool,
  batch: SmallCount?,
) {
  styles = typed_styles(small)
  slots = styles.size * if has_two_rounds { 2 } else { 1 }
  gain = gain_of(command_line(slots, styles, batch))
  expect gain_of(command_line(slots, styles.reversed(), batch)) == gain
  expect gain_of(command_line(slots, styles[1..] + styles[..1], batch)) == gain
}

test "it warns only above 30,000 posts, real and imagined" {
  set_time_limit(120s)
  arguments = "--slots 0 --brief --style a 0 0 --style b 0 20000 --belief b 1"
  expect run("{arguments} 9997").stderr == ""
  warned = run("{arguments} 9998")
  expect warned.stderr == "nextpost: exact chances for so many posts may take a long time\n"
  expect warned.exit_code == 0 and warned.stdout.contains(">99.99%")
  expect run("{arguments} 9998 --summary").stderr == warned.stderr
}

test "a wrong command line exits with 2" {
  expect run(rivals) == refusal("--slots is needed")
  expect run("--slots 31 {rivals}") == refusal("--slots: has to be from 0 to 30")
  expect run("--slots -1 {rivals}") == refusal("--slots: has to be from 0 to 30")
  expect run("--slots 1 --slots 2 {rivals}") == refusal("--slots was given twice")
  expect run("--slots 5 --style a 0 0") == refusal("give --style two or three times")
  expect run("--slots 5 {rivals} --style poll -1 0") == slip_in("--style")
  expect run("--slots 5 {rivals} --style poll 4294967296 0")
    == refusal("--style must be from 0 to 4294967295")
  expect run("--slots 5 {rivals} --belief photo 0.5 0.5") == slip_in("--belief")
  expect run("--slots 5 {rivals} --belief poll 1 1")
    == refusal("\"poll\" has a --belief but no --style")
  expect run("--slots 5 {rivals} --style PHOTO 1 1")
    == refusal("\"PHOTO\" has more than one --style")
  expect run("--slots 5 {rivals} --belief photo 1 1 --belief photo 1 1")
    == refusal("\"photo\" has more than one --belief")
  expect run("--slots 5 {rivals} --belief photo 0 1")
    == refusal("the --belief for \"photo\" needs at least 1 success and 1 failure")
  expect run("--slots 5 {rivals} --style ' ' 0 0")
    == refusal("the name of the third --style is blank")
}

fn slip_in(option: Str) -> CommandResult {
  refusal(
    "{option} has to be followed by NAME SUCCESSES FAILURES. Counts are whole numbers that aren't"
      + " negative, and a name with spaces needs quotes"
  )
}

test "a slip in a style or a belief is refused with what to type" {
  expect run("--slots 5 --style photo 3 --style video 0 0") == slip_in("--style")
  expect run("--slots 5 --style short video 3 1 --style photo 0 0") == slip_in("--style")
  expect run("--slots 5 {rivals} --belief video 2 --summary") == slip_in("--belief")
  expect run("--slots 5 --belief video 2 --style photo 3 1 --style video 0 0")
    == slip_in("--belief")
}

table Name | words: Str    | is_one_word: Bool = true {
  plain    | "poll"
  quoted   | "'short video'"
  number   | "10"
  option   | "--belief"
  dashes   | "--"
  missing  | ""            | false
  unquoted | "short video" | false
  numbered | "top 10"      | false
}

table Counts | words: Str               | are_two_whole: Bool = false {
  plain      | "3 1"                    | true
  signed     | "+3 -0"                  | true
  too_large  | "1 99999999999999999999" | true
  missing    | ""
  one        | "3"
  three      | "3 1 2"
  negative   | "3 -1"
  very_low   | "-99999999999999999999 1"
  fraction   | "0.5 1"
  word       | "3 many"
  empty      | "'' 1"
  stray_word | "3 1 brief"
}

table Other | words: Str {
  nothing   | ""
  slots     | "--slots 2"
  bad_slots | "--slots 31"
  no_value  | "--batch"
  cut_sizes | "--batch 3, 5"
  flag      | "--summary"
  unknown   | "-x"
  stray     | "--brief 5"
}

// A --style or --belief as someone might type it, and the option that they type next.
data Typed { is_belief: Bool, name: Name, counts: Counts, next: Other }
type FewTyped = List<Typed> where it.size <= 4

fn Typed.option(self) -> Str {
  if @is_belief { "--belief" } else { "--style" }
}

fn Typed.is_slip(self) -> Bool {
  // Here two slips cancel out, and leave a name and two counts.
  if (@name, @counts) is (:missing, :three) | (:numbered, :one) { return false }
  not (@name.is_one_word and @counts.are_two_whole)
}

// An option with nothing after it takes the next option as its name, if that has just two counts.
fn make_one_entry(first: Typed, second: Typed) -> Bool {
  has_two_counts = (second.name == :missing and second.counts.are_two_whole)
    or (second.name, second.counts) is (:number, :one)
  (first.name, first.counts, first.next) is (:missing, :missing, :nothing) and has_two_counts
}

fn option_with_slip(line: [Typed]) -> Text? {
  if line is [first, second, ..] and make_one_entry(first, second) {
    return option_with_slip(line[2..])
  }

  typed = try line.first()
  if typed.is_slip() { Text(typed.option()) } else { option_with_slip(line[1..]) }
}

fn expect_first_slip(line: [Typed]) {
  parts = line.map(it => "{it.option()} {it.name.words} {it.counts.words} {it.next.words}")
  ran = run(parts.join(" "))
  if option_with_slip(line) is some(option) {
    expect ran == slip_in(option)
  } else {
    expect not ran.stderr.contains("NAME SUCCESSES FAILURES")
  }
}

test "every kind of slip is explained, and nothing else is called one" {
  for name in Name.all {
    for counts in Counts.all {
      for next in Other.all {
        expect_first_slip([Typed { is_belief: false, name, counts, next }])
      }
    }
  }
}

test "a word that starts with a dash is one too many unless it looks like an option" {
  for word in ["-", "-5", "-.5", "'- a'"] {
    expect run("--slots 5 {word} {rivals}") == refusal("it doesn't take any operands")
    expect run("--slots 5 {rivals} {word}") == slip_in("--style")
  }

  expect run("--slots 5 {rivals} -.x") == refusal("unknown option -.")
  expect run("--slots 5 {rivals} -- --style") == refusal("it doesn't take any operands")
  expect run("--slots 5 {rivals} --belief=photo 2 2") == slip_in("--belief")
}

test "a style's name can still look like an option" {
  for name in ["--style", "--belief", "--help", "--", "-5"] {
    expect first_line("--slots 1 --style {name} +9 -0 {rivals}") == "Run next: {name}"
  }

  expect run("--style --style 10 3 --batch") == refusal("--batch needs a value after it: SIZES")
}

test "the refusal is about the first slip, whatever else is wrong" (line: FewTyped) {
  expect_first_slip(line)
}

test "a style that's named with a zero-width space is refused as blank" {
  expect run("--slots 5 {rivals} --style \u{200b} 9 0")
    == refusal("the name of the third --style is blank")
}

test "a pasted name is refused with its place and the character that can't be seen" {
  expect run("--slots 5 --style photo 3 1 --style video\u{200e} 1 2")
    == refusal("the name of the second --style has the character U+200E, which isn't allowed")
}

test "the whole report in batches, when every split ties" {
  arguments = "--slots 4 --batch 2 --style photo 0 0 --style video 0 0"
  expect_output(arguments, """
    Run next: 2 x photo (exactly tied with 2 other splits)
    Batches: 2, 2

    Style  Successes  Failures  Belief  Chance best  Expected if next
    photo          0         0     1:1       50.00%            2.1667
    video          0         0     1:1       50.00%            2.1667

    Best splits of the next batch
      2 x photo             2.1667
      1 x photo, 1 x video  2.1667
      2 x video             2.1667

    Expected successes in 4 slots
      following the advice  2.1667
      taking turns          2.0000
      sticking with photo   2.0000
      sticking with video   2.0000
    Gain over taking turns  0.1667
    Cost of batching        0.1111

    Exact values
      chance that photo is best: 1/2
      chance that video is best: 1/2
      expected successes: 13/6
      gain over taking turns: 1/6
      cost of batching: 1/9

    """)
}

test "the whole report in batches, for thirty slots in fives" {
  arguments = "--slots 30 --batch 5 --style photo 0 0 --style video 0 0 --brief"
  expect_output(arguments, """
    Run next: 3 x photo, 2 x video (exactly tied with 1 other split)
    Batches: 5, 5, 5, 5, 5, 5

    Style  Successes  Failures  Belief  Chance best  Expected if next
    photo          0         0     1:1       50.00%           18.5189
    video          0         0     1:1       50.00%           18.5189

    Best splits of the next batch
      3 x photo, 2 x video  18.5189
      2 x photo, 3 x video  18.5189
      4 x photo, 1 x video  18.4768
      1 x photo, 4 x video  18.4768
      5 x photo             18.3691

    Expected successes in 30 slots
      following the advice  18.5189
      taking turns          15.0000
      sticking with photo   15.0000
      sticking with video   15.0000
    Gain over taking turns   3.5189
    Cost of batching         0.4009

    """)
}

test "the whole report in batches of different sizes" {
  arguments = "--slots 15 --batch 3,5 --style photo 3 2 --style video 1 1 --style poll 0 0"
  expect_output(arguments, """
    Run next: 2 x photo, 1 x poll
    Batches: 3, 5, 5, 2

    Style  Successes  Failures  Belief  Chance best  Expected if next
    photo          3         2     1:1       38.10%            9.4096
    video          1         1     1:1       27.38%            9.3875
    poll           0         0     1:1       34.52%            9.4096

    Best splits of the next batch
      2 x photo, 1 x poll             9.4096
      1 x photo, 2 x poll             9.3877
      1 x photo, 1 x video, 1 x poll  9.3875
      1 x video, 2 x poll             9.3792
      2 x video, 1 x poll             9.3599

    Expected successes in 15 slots
      following the advice  9.4096
      taking turns          7.8571
      sticking with photo   8.5714
      sticking with video   7.5000
      sticking with poll    7.5000
    Gain over taking turns  1.5525
    Cost of batching        0.3111

    Exact values
      chance that photo is best: 8/21
      chance that video is best: 23/84
      chance that poll is best: 29/84
      expected successes: 1771015523603/188212784760
      gain over taking turns: 292200786203/188212784760
      cost of batching: 36600887584/117632990475

    """)
}

test "the whole report in batches, when a style's best split is the fifth" {
  arguments = "--slots 15 --batch 5 --style photo 3 1 --style video 1 2 --style poll 0 0 --brief"
  expect_output(arguments, """
    Run next: 5 x photo
    Batches: 5, 5, 5

    Style  Successes  Failures  Belief  Chance best  Expected if next
    photo          3         1     1:1       58.73%           10.1528
    video          1         2     1:1       10.48%            9.8828
    poll           0         0     1:1       30.79%           10.1500

    Best splits of the next batch
      5 x photo             10.1528
      4 x photo, 1 x poll   10.1500
      3 x photo, 2 x poll   10.0441
      2 x photo, 3 x poll    9.9166
      4 x photo, 1 x video   9.8828

    Expected successes in 15 slots
      following the advice  10.1528
      taking turns           7.8333
      sticking with photo   10.0000
      sticking with video    6.0000
      sticking with poll     7.5000
    Gain over taking turns   2.3195
    Cost of batching         0.2526

    """)
}

test "the whole report in one batch that shrinks to fit" {
  arguments = "--slots 4 --batch 7,2 --style photo 1 2 --style video 2 1 --style poll 2 1"
  expect_output(arguments, """
    Run next: 4 x video (exactly tied with 4 other splits)
    Batches: 4

    Style  Successes  Failures  Belief  Chance best  Expected if next
    photo          1         2     1:1       11.52%            2.2000
    video          2         1     1:1       44.24%            2.4000
    poll           2         1     1:1       44.24%            2.4000

    Best splits of the next batch
      4 x video            2.4000
      3 x video, 1 x poll  2.4000
      2 x video, 2 x poll  2.4000
      1 x video, 3 x poll  2.4000
      4 x poll             2.4000

    Expected successes in 4 slots
      following the advice  2.4000
      taking turns          2.0000
      sticking with photo   1.6000
      sticking with video   2.4000
      sticking with poll    2.4000
    Gain over taking turns  0.4000
    Cost of batching        0.1429

    Exact values
      chance that photo is best: 19/165
      chance that video is best: 73/165
      chance that poll is best: 73/165
      expected successes: 12/5
      gain over taking turns: 2/5
      cost of batching: 1/7

    """)
}

test "the whole report in batches of one" {
  arguments = "--slots 6 --batch 1 --style photo 5 4 --style video 0 0 --belief video 2 2"
  expect_output(arguments, """
    Run next: 1 x video
    Batches: 1, 1, 1, 1, 1, 1

    Style  Successes  Failures  Belief  Chance best  Expected if next
    photo          5         4     1:1       56.29%            3.3859
    video          0         0     2:2       43.71%            3.4104

    Best splits of the next batch
      1 x video  3.4104
      1 x photo  3.3859

    Expected successes in 6 slots
      following the advice  3.4104
      taking turns          3.1364
      sticking with photo   3.2727
      sticking with video   3.0000
    Gain over taking turns  0.2740
    Cost of batching        0.0000

    Exact values
      chance that photo is best: 161/286
      chance that video is best: 125/286
      expected successes: 1313/385
      gain over taking turns: 211/770
      cost of batching: 0

    """)
}

test "with no slots left, a valid --batch changes nothing" {
  expect_output(
    "--slots 0 --batch 5 --style photo 1 2 --style video 0 0",
    """
      No slots remain, so there's no next post.

      Style  Successes  Failures  Belief  Chance best
      photo          1         2     1:1       40.00%
      video          0         0     1:1       60.00%

      Exact values
        chance that photo is best: 2/5
        chance that video is best: 3/5

      """,
  )
}

test "ties between splits are counted, even beyond the five that are listed" {
  expect first_line("--slots 6 --batch 6 --style a 0 0 --style b 0 0 --style c 0 0")
    == "Run next: 6 x a (exactly tied with 27 other splits)"
}

test "a wrong --batch exits with 2, and is named" {
  wrong = refusal("--batch: has to be whole numbers from 1 to 30, joined by commas with no spaces")
  for sizes in ["5,0", "5,31", "0", "31", "-1", "2.5", "five", "5,", ",5", "3,,5", "'3, 5'", "''"] {
    expect run("--slots 5 --batch {sizes} --style photo 1 2 --style video 0 0") == wrong
    expect run("--slots 0 --batch {sizes} {rivals}") == wrong
  }

  expect run("--slots 5 --batch 2 --batch 2 {rivals}") == refusal("--batch was given twice")
}

test "sizes that a shell cut in two are refused, and --batch is named" {
  wrong = refusal("--batch: join the sizes by commas with no spaces")
  for batch in ["--batch 3, 5", "--batch 3 5", "--batch 3 ,5", "--batch=3, 5"] {
    expect run("--slots 9 {batch} {rivals}") == wrong
    expect run("--slots 9 {rivals} {batch}") == wrong
  }

  expect run("--batch 3 --slots 9 5 {rivals}") == refusal("it doesn't take any operands")
}

fn expect_summary(arguments: Str, lines: [Str]) {
  expect_output("{arguments} --summary", lines.join("\n") + "\n")
}

test "a summary has the pick, the chances as whole percents and the gain" {
  expect_summary("--slots 10 --style photo 3 1 --style video 1 1 --style poll 0 1", [
    "Run next: photo",
    "Chance best: photo 64%, video 26%, poll 10%",
    "Gain over taking turns: 1.5887",
  ])
  expect_summary(
    "--slots 8 --style photo 2 1 --style video 3 2 --style poll 0 0 --belief poll 3 1",
    [
      "Run next: poll",
      "Chance best: photo 22%, video 16%, poll 62%",
      "Gain over taking turns: 1.1050",
    ],
  )
}

test "--brief makes no difference to a summary" {
  expect_summary("--slots 20 --style photo 3 1 --style video 1 2 --style poll 0 0 --brief", [
    "Run next: photo",
    "Chance best: photo 59%, video 10%, poll 31%",
    "Gain over taking turns: 3.5245",
  ])
}

test "a summary names the split, or a tie" {
  expect_summary("--slots 15 --batch 3,5 --style photo 4 1 --style video 4 0 --style poll 1 1", [
    "Run next: 3 x video",
    "Chance best: photo 25%, video 69%, poll 6%",
    "Gain over taking turns: 2.3959",
  ])
  expect_summary("--slots 6 --batch 2 --style photo 0 0 --style video 6 0", [
    "Run next: 2 x video",
    "Chance best: photo 13%, video 87%",
    "Gain over taking turns: 1.1250",
  ])
  expect_summary("--slots 1 --style photo 1 1 --style video 0 0", [
    "Run next: photo (exactly tied with video)",
    "Chance best: photo 50%, video 50%",
    "Gain over taking turns: 0.0000",
  ])
}

test "with no slots left, a summary has no gain" {
  expect_summary("--slots 0 --style video 6 0 --style photo 0 0", [
    "No slots remain, so there's no next post.",
    "Chance best: video 88%, photo 12%",
  ])
}

test "a summary is refused as the report is" {
  arguments = "--summary --slots 5 --style photo 1 2 --style video 0 0 --belief poll 2 8"
  expect run(arguments) == refusal("\"poll\" has a --belief but no --style")
}

fn chances_in_summary(styles: Str) -> Text {
  run("--slots 0 --summary {styles}").stdout.lines()[1].trim_prefix("Chance best: ")
}

test "a summary never shows a doubt as a certainty" {
  expect chances_in_summary("--style a 9 0 --style b 0 9") == "a >99%, b <1%"
  expect chances_in_summary("--style a 0 20 --style b 5 5 --style c 5 5") == "a <1%, b 50%, c 50%"
  expect chances_in_summary("--style a 98 0 --style b 0 0") == "a 99%, b 1%"
}

test "a summary keeps styles equal if they have equal chances" {
  untried = "--style a 0 0 --style b 0 0"
  expect chances_in_summary("{untried} --style c 0 0") == "a 33%, b 33%, c 33%"
  expect chances_in_summary("{untried} --style c 1 1") == "a 35%, b 35%, c 30%"
  expect chances_in_summary("--style c 3 0 {untried}") == "c 66%, a 17%, b 17%"

  // These have equal chances from different records.
  expect chances_in_summary("--style a 1 1 --style b 0 0 --style c 1 1 --belief b 2 2")
    == "a 33%, b 33%, c 33%"
  expect chances_in_summary(
    "--style a 2 2 --style b 1 1 --style c 0 0 --belief b 2 2 --belief c 3 3"
  ) == "a 33%, b 33%, c 33%"
}

test "a summary doesn't show the least likely style as the likeliest" {
  // The chances are 33.46%, 33.46% and 33.09%.
  expect_summary("--slots 10 --style photo 0 0 --style video 0 0 --style poll 8 6", [
    "Run next: photo (exactly tied with video)",
    "Chance best: photo 33%, video 33%, poll 33%",
    "Gain over taking turns: 1.2636",
  ])

  // Here poll really leads, so it keeps its point.
  expect_summary("--slots 6 --batch 3 --style poll 11 8 --style photo 0 0 --style video 0 0", [
    "Run next: 2 x poll, 1 x photo (exactly tied with 2 other splits)",
    "Chance best: poll 34%, photo 33%, video 33%",
    "Gain over taking turns: 0.3571",
  ])
}

test "a summary shows no leader in an exact tie, whatever the records" {
  expect_summary("--slots 10 --style photo 0 0 --style video 0 0 --style poll 4 3", [
    "Run next: photo (exactly tied with video)",
    "Chance best: photo 33%, video 33%, poll 33%",
    "Gain over taking turns: 1.2686",
  ])
  expect_summary(
    "--slots 10 --style photo 0 0 --style video 1 1 --style poll 0 0 --belief poll 2 2",
    [
      "Run next: photo",
      "Chance best: photo 38%, video 31%, poll 31%",
      "Gain over taking turns: 1.1675",
    ],
  )
}

test "a summary has the report's own pick and gain" (
  small: SmallBeliefs,
  slots: FewSlots,
  batch: SmallCount?,
) {
  arguments = command_line(slots, typed_styles(small), batch)
  full = run(arguments).stdout.lines().map(line => Text(line))
  short = run("{arguments} --summary").stdout.lines().map(line => Text(line))
  gains = full.filter_map(line => line.strip_prefix("Gain over taking turns"))
  expect short[0] == full[0]
  expect short[2..] == gains.map(gain => "Gain over taking turns: {gain.trim()}")
}
