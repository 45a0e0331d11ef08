// Explains why a command line is refused.
import cli
import system
import ./styles { Flaw, Problem }

// For a command line that cli couldn't read. Its own refusal is often about some word after the
// real mistake, so a slip in a --style or --belief comes first, and then one in the sizes.
pub fn refuse_arguments(error: cli.Error, arguments: [system.Setting]) -> u8 {
  slip = slip_in_entry(arguments) else slip_in_sizes(error, arguments)
  if slip is some(message) { refuse(message) } else { cli.report(error) }
}

// For a command line that was read, but whose styles are unclear.
pub fn refuse_styles(problem: Problem) -> u8 { refuse(explanation(problem)) }

// Prints the message as cli prints its own, and returns the exit code.
fn refuse(message: Str) -> u8 {
  cli.report(cli.invalid("nextpost", system.unquoted_line(message)))
}

// Explains the first mistyped --style or --belief. cli takes the next three words whatever they
// are.
fn slip_in_entry(arguments: [system.Setting]) -> Text? {
  var at = 0
  while at < arguments.size and arguments[at] != "--" {
    (option, joined) = arguments[at].cut('=')
    at += 1
    if option != "--style" and option != "--belief" { continue }
    if joined is not none or not starts_with_entry(arguments[at..]) {
      return "{option} has to be followed by NAME SUCCESSES FAILURES."
        + " Counts are whole numbers that aren't negative, and a name with spaces needs quotes"
    }

    at += 3  // A name may look like an option.
  }

  none
}

// Whether there's a name and two counts, and then another option or nothing.
fn starts_with_entry(words: [system.Setting]) -> Bool {
  words.size >= 3
    and is_whole_number(words[1])
    and is_whole_number(words[2])
    and (words.size == 3 or looks_like_option(words[3]))
}

// One that's too large is still a whole number, and cli's refusal says what's wrong with it.
fn is_whole_number(word: Str) -> Bool {
  if word.to_int() is some(number) { return number >= 0 }
  word.bytes.parse_size_clamped() is not none
}

// To cli, a lone dash, a dash and a space, and the start of a negative number are plain words.
fn looks_like_option(word: Str) -> Bool {
  match word.bytes {
    ['-'] | ['-', ' ' | '0'..='9', ..] | ['-', '.', '0'..='9', ..] => false
    else => word.starts_with("-")
  }
}

// Explains a mistyped --batch, if that's what stopped cli.
fn slip_in_sizes(error: cli.Error, arguments: [system.Setting]) -> Text? {
  if error.reason is :invalid and "{error.name}" == "--batch" {
    return "--batch: has to be whole numbers from 1 to 30, joined by commas with no spaces"
  }

  // A shell cuts `--batch 3, 5` in two, and cli's refusal of the stray 5 wouldn't name the option.
  if error.reason is not :no_operands { return none }
  for at, word in arguments {
    if not word.starts_with("-") and ends_with_sizes(arguments[..at]) {
      return "--batch: join the sizes by commas with no spaces"
    }
  }

  none
}

fn ends_with_sizes(words: [system.Setting]) -> Bool {
  (words.size >= 1 and words[words.size - 1].starts_with("--batch="))
    or (words.size >= 2 and words[words.size - 2] == "--batch")
}

const ordinals = ["first", "second", "third"]

pub fn explanation(problem: Problem) -> Text {
  match problem {
    :unprintable_name(at, flaw) if at < ordinals.size =>
      "the name of the {ordinals[at]} --style {flaw_text(flaw)}"
    // A fourth style has to go whatever it's called, so mending its name would be no help.
    :unprintable_name(_, _) | :wrong_style_count => "give --style two or three times"
    :repeated_style(name) => "\"{name}\" has more than one --style"
    :repeated_belief(name) => "\"{name}\" has more than one --belief"
    :unknown_style(name) => "\"{name}\" has a --belief but no --style"
    :empty_belief(name) => "the --belief for \"{name}\" needs at least 1 success and 1 failure"
  }
}

fn flaw_text(flaw: Flaw) -> Text {
  :wrong_char(c) = flaw else return "is blank"

  // A byte that isn't UTF-8 arrives as a stand-in character, whose code the user never typed.
  if system.raw_name_bytes("{c}") is [byte] and byte >= 0x80 {
    "has the byte 0x{byte.hex(2).upper_ascii()}, which isn't UTF-8"
  } else {
    "has the character U+{Int(c).hex(4).upper_ascii()}, which isn't allowed"
  }
}
