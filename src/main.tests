// These tests run the real main on a simulated machine. So do those in report.tests, summary.tests
// and refusals.tests, which use the helpers here.
import server/scenarios { CommandResult, run_command }
import ./examples { SmallBeliefs, SmallCount }

with scenarios

pub const rivals = "--style photo 3 1 --style video 1 2"

pub fn run(arguments: Str) -> CommandResult {
  var ran = CommandResult {}
  scenarios.run(main, autostart: false, () => { ran = run_command(arguments) })
  ran
}

// It has to print just this, with no message, and exit with 0.
pub fn expect_output(arguments: Str, expected: Str) {
  expect run(arguments) == CommandResult { stdout: expected }
}

pub fn first_line(arguments: Str) -> Text { run(arguments).stdout.cut('\n').0 }

pub type FewSlots = Int where 0 <= it <= 5

// A style as it's typed: its successes and failures, and perhaps the imagined ones of a --belief.
pub data TypedStyle { name: Text, record: (u8, u8), belief: (SmallCount, SmallCount)? = none }

pub fn typed_styles(small: SmallBeliefs) -> List<TypedStyle> {
  List.filled_by(small.drawn.size, at => {
    (successes, failures) = small.drawn[at]
    TypedStyle { name: "s{at}", record: (u8(successes), u8(failures)) }
  })
}

pub fn command_line(slots: Int, styles: [TypedStyle], batch: SmallCount? = none) -> Text {
  var line = "--slots {slots}"
  if batch is some(size) { line.add(" --batch {size}") }
  for style in styles {
    line.add(" --style {style.name} {style.record.0} {style.record.1}")
    if style.belief is some(belief) { line.add(" --belief {style.name} {belief.0} {belief.1}") }
  }

  line
}

// Starting beliefs, names and the order of entry

test "a starting belief counts as that many results" {
  believed = run("--slots 5 {rivals} --belief video 9 1").stdout
  seen = run("--slots 5 --style photo 3 1 --style video 9 2").stdout
  expect believed.starts_with("Run next: video\n")
  expect believed.contains("video          1         2     9:1 ")
  expect believed.cut_text("Expected successes").1 == seen.cut_text("Expected successes").1
}

test "renaming the styles or reordering the beliefs changes no number" {
  original = run("--slots 9 {rivals} --belief photo 1 4 --belief video 2 1").stdout
  renamed = run(
    "--belief album 2 1 --belief words 1 4 --slots 9 --style words 3 1 --style album 1 2"
  ).stdout
  expect renamed.replace("words", "photo").replace("album", "video") == original
}

data Drawn { record: (u8, u8), belief: (SmallCount, SmallCount) }

fn Drawn.named(self, name: Str) -> TypedStyle {
  TypedStyle { name, record: @record, belief: @belief }
}

// Leaves out the lines that may depend on the order of entry, and sorts the rest.
fn lines_in_any_order(slots: Int, styles: [TypedStyle]) -> List<Text> {
  ran = run(command_line(slots, styles))
  expect ran.exit_code == 0 and ran.stderr == ""
  ran.stdout.lines()
    .filter(line => not line.contains("taking turns") and not line.contains("exactly tied"))
    .map(line => line.words().list().join(" "))
    .sorted()
}

test "each figure follows its name when the styles are reordered" (
  first: Drawn,
  second: Drawn,
  third: Drawn,
  slots: FewSlots,
) {
  (a, b, c) = (first.named("a"), second.named("b"), third.named("c"))
  original = lines_in_any_order(slots, [a, b, c])
  expect lines_in_any_order(slots, [b, a, c]) == original
  expect lines_in_any_order(slots, [c, a, b]) == original
}

fn gain_of(arguments: Str) -> Text {
  run("{arguments} --summary").stdout.lines()[2].trim_prefix("Gain over taking turns: ")
}

test "the help warns that the order of the styles can change the gain" {
  expect gain_of("--slots 4 --style photo 8 2 --style video 2 8 --style poll 2 8") == "1.0000"
  expect gain_of("--slots 4 --style video 2 8 --style poll 2 8 --style photo 8 2") == "1.5000"

  help = run("--help").stdout.replace("\n", " ")
  expect help.contains("Taking turns starts with the first style entered")
  expect help.contains("the order can change the gain when the slots don't divide evenly")
}

test "the order doesn't change the gain when the slots divide evenly" (
  small: SmallBeliefs,
  has_two_rounds: Bool,
  batch: SmallCount?,
) {
  styles = typed_styles(small)
  slots = styles.size * if has_two_rounds { 2 } else { 1 }
  gain = gain_of(command_line(slots, styles, batch))
  expect gain_of(command_line(slots, styles.reversed(), batch)) == gain
  expect gain_of(command_line(slots, styles[1..] + styles[..1], batch)) == gain
}

// The warning about long records

const warning = "nextpost: exact chances for so many posts may take a long time\n"

test "it warns only above 30,000 posts, real and imagined" {
  set_time_limit(120s)
  arguments = "--slots 0 --brief --style a 0 0 --style b 0 20000 --belief b 1"
  expect run("{arguments} 9997").stderr == ""
  warned = run("{arguments} 9998")
  expect warned.stderr == warning
  expect warned.exit_code == 0 and warned.stdout.contains(">99.99%")
  expect run("{arguments} 9998 --summary").stderr == warned.stderr
}

test "the whole report follows the warning" {
  set_time_limit(120s)
  stdout = """
    Run next: video

    Style  Successes  Failures   Belief  Chance best  Expected if next
    photo          0         1      1:1       <0.01%            1.3333
    video          0         0  50000:1      >99.99%           >1.9999

    Expected successes in 2 slots
      following the advice  >1.9999
      taking turns           1.3333
      sticking with photo    0.6667
      sticking with video   >1.9999
    Gain over taking turns   0.6666

    """
  expect run("--slots 2 --style photo 0 1 --style video 0 0 --belief video 50000 1 --brief")
    == CommandResult { stdout, stderr: warning }
}
