// The styles as the user enters them: a name, a record and perhaps a starting belief.
import unicode
import ./belief { Belief }

// A name, then successes, then failures.
pub type Entry = (Text, u32, u32)

pub data Style { name: Text, successes: u32, failures: u32, start: Belief }

pub type Styles = List<Style> where 2 <= it.size <= 3

pub type Problem =
  | wrong_style_count
  | unprintable_name
  | repeated_style(Text)
  | repeated_belief(Text)
  | unknown_style(Text)
  | empty_belief(Text)

pub fn Problem.message(self) -> Text {
  match self {
    :wrong_style_count => "give --style two or three times"
    :unprintable_name => "a style's name can't be blank or have control characters"
    :repeated_style(name) => "\"{name}\" has more than one --style"
    :repeated_belief(name) => "\"{name}\" has more than one --belief"
    :unknown_style(name) => "\"{name}\" has a --belief but no --style"
    :empty_belief(name) => "the --belief for \"{name}\" needs at least 1 success and 1 failure"
  }
}

// Every success rate is equally likely.
const open_mind = Belief { successes: 1, failures: 1 }

// Matches each starting belief to its record by name, or fails with a Problem.
pub fn combine(records: [Entry], beliefs: [Entry]) -> Styles uses nothing {
  var styles = Map<Text, Style>()
  for (name, successes, failures) in records {
    if unicode.trim(name).is_empty() or name.chars.any(c => c.is_unsafe_to_print()) {
      fail Problem.unprintable_name
    }

    key = unicode.name_key(name)
    if styles.has(key) { fail Problem.repeated_style(name) }
    styles[key] = Style { name, successes, failures, start: open_mind }
  }

  var stated = Set<Text>()
  for (name, successes, failures) in beliefs {
    key = unicode.name_key(name)
    edit style = styles.get(key) else fail Problem.unknown_style(name)
    if not stated.add(key) { fail Problem.repeated_belief(name) }
    if successes == 0 or failures == 0 { fail Problem.empty_belief(name) }
    style.start = Belief { successes, failures }
  }

  Styles.of(styles.values()) else fail Problem.wrong_style_count
}

// The starting belief, updated by the record.
pub fn Style.belief(self) -> Belief {
  Belief { successes: @start.successes + @successes, failures: @start.failures + @failures }
}
