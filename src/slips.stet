// Finds a mistyped --style or --belief in a command line that cli has refused. cli takes the next
// three words whatever they are, so its own refusal is often about some later word.
import system

pub data Slip { option: Text }

pub fn Slip.message(self) -> Text {
  "{@option} has to be followed by NAME SUCCESSES FAILURES."
    + " Counts are whole numbers that aren't negative, and a name with spaces needs quotes"
}

pub fn first_slip(arguments: [system.Setting]) -> Slip? {
  var at = 0
  while at < arguments.size and arguments[at] != "--" {
    (option, joined) = arguments[at].cut('=')
    at += 1
    if option != "--style" and option != "--belief" { continue }
    if joined is not none or not starts_with_entry(arguments[at..]) { return Slip { option } }
    at += 3  // A name may look like an option.
  }

  none
}

// Whether there's a name and two counts, and then another option or nothing.
fn starts_with_entry(words: [system.Setting]) -> Bool {
  words.size >= 3
    and is_whole_number(words[1])
    and is_whole_number(words[2])
    and (words.size == 3 or looks_like_option(words[3]))
}

// One that's too large is still a whole number, and cli's refusal says what's wrong with it.
fn is_whole_number(word: Str) -> Bool {
  if word.to_int() is some(number) { return number >= 0 }
  word.bytes.parse_size_clamped() is not none
}

// To cli, a lone dash, a dash and a space, and the start of a negative number are plain words.
fn looks_like_option(word: Str) -> Bool {
  match word.bytes {
    ['-'] | ['-', ' ' | '0'..='9', ..] | ['-', '.', '0'..='9', ..] => false
    else => word.starts_with("-")
  }
}
