// What the command says when it refuses a command line.
import server/scenarios { CommandResult }
import ./main { first_line, rivals, run }

with scenarios

fn refusal(message: Str) -> CommandResult {
  CommandResult { exit_code: 2, stderr: "nextpost: {message} (see --help)\n" }
}

fn slip_in(option: Str) -> CommandResult {
  refusal(
    "{option} has to be followed by NAME SUCCESSES FAILURES. Counts are whole numbers that aren't"
      + " negative, and a name with spaces needs quotes"
  )
}

test "a wrong command line exits with 2" {
  expect run(rivals) == refusal("--slots is needed")
  expect run("--slots 31 {rivals}") == refusal("--slots: has to be from 0 to 30")
  expect run("--slots -1 {rivals}") == refusal("--slots: has to be from 0 to 30")
  expect run("--slots 1 --slots 2 {rivals}") == refusal("--slots was given twice")
  expect run("--slots 5 --style a 0 0") == refusal("give --style two or three times")
  expect run("--slots 5 {rivals} --style poll -1 0") == slip_in("--style")
  expect run("--slots 5 {rivals} --style poll 4294967296 0")
    == refusal("--style must be from 0 to 4294967295")
  expect run("--slots 5 {rivals} --belief photo 0.5 0.5") == slip_in("--belief")
  expect run("--slots 5 {rivals} --belief poll 1 1")
    == refusal("\"poll\" has a --belief but no --style")
  expect run("--slots 5 {rivals} --style PHOTO 1 1")
    == refusal("\"PHOTO\" has more than one --style")
  expect run("--slots 5 {rivals} --belief photo 1 1 --belief photo 1 1")
    == refusal("\"photo\" has more than one --belief")
  expect run("--slots 5 {rivals} --belief photo 0 1")
    == refusal("the --belief for \"photo\" needs at least 1 success and 1 failure")
  expect run("--slots 5 {rivals} --style ' ' 0 0")
    == refusal("the name of the third --style is blank")
}

test "a summary is refused as the report is" {
  arguments = "--summary --slots 5 --style photo 1 2 --style video 0 0 --belief poll 2 8"
  expect run(arguments) == refusal("\"poll\" has a --belief but no --style")
}

// Which refusal wins

test "a slip in a style is refused ahead of sizes that were cut in two" {
  expect run("--slots 9 --batch 3, 5 --style photo 3 --style video 1 2") == slip_in("--style")
}

test "a fourth style with a blank name is one too many, ahead of any mistake after it" {
  arguments = "--slots 5 {rivals} --style poll 0 0 --style ' ' 0 0"
  later = each("", "--style photo 0 0", "--belief quote 1 1")
  expect run("{arguments} {later}") == refusal("give --style two or three times")
}

test "names are checked in the order entered, then beliefs, and then the count of styles" {
  expect run("--slots 5 --style a 0 0 --style A 0 0 --style ' ' 0 0")
    == refusal("\"A\" has more than one --style")
  expect run("--slots 5 --belief poll 1 1 {rivals} --style ' ' 0 0")
    == refusal("the name of the third --style is blank")
  expect run("--slots 5 {rivals} --style poll 0 0 --style Poll 0 0")
    == refusal("\"Poll\" has more than one --style")
  expect run("--slots 5 --style photo 3 1 --belief poll 0 1")
    == refusal("\"poll\" has a --belief but no --style")
  expect run("--slots 5 {rivals} --belief photo 1 1 --belief photo 0 1")
    == refusal("\"photo\" has more than one --belief")
}

// Batch sizes

test "a wrong --batch exits with 2, and is named" {
  wrong = refusal("--batch: has to be whole numbers from 1 to 30, joined by commas with no spaces")
  for sizes in ["5,0", "5,31", "0", "31", "-1", "2.5", "five", "5,", ",5", "3,,5", "'3, 5'", "''"] {
    expect run("--slots 5 --batch {sizes} --style photo 1 2 --style video 0 0") == wrong
    expect run("--slots 0 --batch {sizes} {rivals}") == wrong
  }

  expect run("--slots 5 --batch 2 --batch 2 {rivals}") == refusal("--batch was given twice")
}

test "sizes that a shell cut in two are refused, and --batch is named" {
  wrong = refusal("--batch: join the sizes by commas with no spaces")
  for batch in ["--batch 3, 5", "--batch 3 5", "--batch 3 ,5", "--batch=3, 5"] {
    expect run("--slots 9 {batch} {rivals}") == wrong
    expect run("--slots 9 {rivals} {batch}") == wrong
  }

  expect run("--batch 3 --slots 9 5 {rivals}") == refusal("it doesn't take any operands")
}

// Names

test "a style that's named with a zero-width space is refused as blank" {
  expect run("--slots 5 {rivals} --style \u{200b} 9 0")
    == refusal("the name of the third --style is blank")
}

test "a pasted name is refused with its place and the character that can't be seen" {
  expect run("--slots 5 --style photo 3 1 --style video\u{200e} 1 2")
    == refusal("the name of the second --style has the character U+200E, which isn't allowed")
}

test "a style's name can still look like an option" {
  for name in ["--style", "--belief", "--help", "--", "-5"] {
    expect first_line("--slots 1 --style {name} +9 -0 {rivals}") == "Run next: {name}"
  }

  expect run("--style --style 10 3 --batch") == refusal("--batch needs a value after it: SIZES")
}

// Slips in a --style or a --belief

test "a slip in a style or a belief is refused with what to type" {
  expect run("--slots 5 --style photo 3 --style video 0 0") == slip_in("--style")
  expect run("--slots 5 --style short video 3 1 --style photo 0 0") == slip_in("--style")
  expect run("--slots 5 {rivals} --belief video 2 --summary") == slip_in("--belief")
  expect run("--slots 5 --belief video 2 --style photo 3 1 --style video 0 0")
    == slip_in("--belief")
}

test "a word that starts with a dash is one too many unless it looks like an option" {
  for word in ["-", "-5", "-.5", "'- a'"] {
    expect run("--slots 5 {word} {rivals}") == refusal("it doesn't take any operands")
    expect run("--slots 5 {rivals} {word}") == slip_in("--style")
  }

  expect run("--slots 5 {rivals} -.x") == refusal("unknown option -.")
  expect run("--slots 5 {rivals} -- --style") == refusal("it doesn't take any operands")
  expect run("--slots 5 {rivals} --belief=photo 2 2") == slip_in("--belief")
}

table Name | words: Str    | is_one_word: Bool = true {
  plain    | "poll"
  quoted   | "'short video'"
  number   | "10"
  option   | "--belief"
  dashes   | "--"
  missing  | ""            | false
  unquoted | "short video" | false
  numbered | "top 10"      | false
}

table Counts | words: Str               | are_two_whole: Bool = false {
  plain      | "3 1"                    | true
  signed     | "+3 -0"                  | true
  too_large  | "1 99999999999999999999" | true
  missing    | ""
  one        | "3"
  three      | "3 1 2"
  negative   | "3 -1"
  very_low   | "-99999999999999999999 1"
  fraction   | "0.5 1"
  word       | "3 many"
  empty      | "'' 1"
  stray_word | "3 1 brief"
}

table Other | words: Str {
  nothing   | ""
  slots     | "--slots 2"
  bad_slots | "--slots 31"
  no_value  | "--batch"
  cut_sizes | "--batch 3, 5"
  flag      | "--summary"
  unknown   | "-x"
  stray     | "--brief 5"
}

// A --style or --belief as someone might type it, and the option that they type next.
data Typed { is_belief: Bool, name: Name, counts: Counts, next: Other }
type FewTyped = List<Typed> where it.size <= 4

fn Typed.option(self) -> Str {
  if @is_belief { "--belief" } else { "--style" }
}

fn Typed.is_slip(self) -> Bool {
  // Here two slips cancel out, and leave a name and two counts.
  if (@name, @counts) is (:missing, :three) | (:numbered, :one) { return false }
  not (@name.is_one_word and @counts.are_two_whole)
}

// An option with nothing after it takes the next option as its name, if that has just two counts.
fn make_one_entry(first: Typed, second: Typed) -> Bool {
  has_two_counts = (second.name == :missing and second.counts.are_two_whole)
    or (second.name, second.counts) is (:number, :one)
  (first.name, first.counts, first.next) is (:missing, :missing, :nothing) and has_two_counts
}

fn option_with_slip(line: [Typed]) -> Text? {
  if line is [first, second, ..] and make_one_entry(first, second) {
    return option_with_slip(line[2..])
  }

  typed = try line.first()
  if typed.is_slip() { Text(typed.option()) } else { option_with_slip(line[1..]) }
}

fn expect_first_slip(line: [Typed]) {
  parts = line.map(it => "{it.option()} {it.name.words} {it.counts.words} {it.next.words}")
  ran = run(parts.join(" "))
  if option_with_slip(line) is some(option) {
    expect ran == slip_in(option)
  } else {
    expect not ran.stderr.contains("NAME SUCCESSES FAILURES")
  }
}

test "every kind of slip is explained, and nothing else is called one" {
  for name in Name.all {
    for counts in Counts.all {
      for next in Other.all {
        expect_first_slip([Typed { is_belief: false, name, counts, next }])
      }
    }
  }
}

test "the refusal is about the first slip, whatever else is wrong" (line: FewTyped) {
  expect_first_slip(line)
}
