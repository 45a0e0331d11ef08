// The styles as the user enters them: a name, a record and perhaps a starting belief.
import unicode
import ./belief { Belief, Beliefs }

// A name, then successes, then failures.
pub type Entry = (Text, u32, u32)

pub data Style { name: Text, successes: u32, failures: u32, start: Belief }
  where start.successes <= u32.max_value() and start.failures <= u32.max_value()

pub type Styles = List<Style> where 2 <= it.size <= 3

pub type Flaw = blank | wrong_char(Char)

pub type Problem =
  | wrong_style_count
  | unprintable_name(Size, Flaw)  // the position of the style, from 0
  | repeated_style(Text)
  | repeated_belief(Text)
  | unknown_style(Text)
  | empty_belief(Text)

// Every success rate is equally likely.
const open_mind = Belief { successes: 1, failures: 1 }

// Matches each starting belief to its record by name, or fails with a Problem.
pub fn combine(records: [Entry], beliefs: [Entry]) -> Styles uses nothing {
  // Each style keeps its own name and record, in the order that they were entered.
  claim if succeeds {
    result.size == records.size
      and every at, style in result { (style.name, style.successes, style.failures) == records[at] }
  }

  // It starts from the belief that names it, or else from one success and one failure.
  claim if succeeds {
    every style in result { starts_as_stated(style, beliefs) }
  }

  // Input is refused just when it's unclear.
  claim succeeds
    == (2 <= records.size <= 3
      and has_distinct_names(records)
      and has_distinct_names(beliefs)
      and (every record in records { is_printable(record.0) })
      and every belief in beliefs { is_usable(belief, records) })

  // A name that's refused is the first with a flaw, and the refusal has its place and its own flaw.
  claim if fails Problem.unprintable_name(at, flaw) { is_first_flaw(at, flaw, records) }

  names = check_names(records)
  starts = starting_beliefs(beliefs, names)
  if not (2 <= records.size <= 3) { fail Problem.wrong_style_count }

  keys = names.keys()
  List.filled_by(records.size, at => {
    (name, successes, failures) = records[at]
    Style { name, successes, failures, start: starts.get(keys[at]) else open_mind }
  })
}

// Refuses the first name that's unprintable or repeated. Otherwise it returns their keys, in order.
fn check_names(records: [Entry]) -> Set<Text> {
  claim succeeds
    == (has_distinct_names(records) and every record in records { is_printable(record.0) })
  claim if succeeds { are_keys_of(result, records) }
  claim if fails Problem.unprintable_name(at, flaw) { is_first_flaw(at, flaw, records) }

  var names = Set<Text>()
  for at, (name, _, _) in records {
    invariant are_keys_of(names, records[..at]) and has_distinct_names(records[..at])
    invariant every record in records[..at] { is_printable(record.0) }

    if flaw_in(name) is some(flaw) { fail Problem.unprintable_name(at, flaw) }
    if not names.add(unicode.name_key(name)) { fail Problem.repeated_style(name) }
  }

  names
}

// Refuses the first belief that names no style, is repeated or has a zero. Otherwise it returns
// each one under its name's key.
fn starting_beliefs(beliefs: [Entry], names: Set<Text>) -> Map<Text, Belief> {
  claim succeeds == are_clear(beliefs, names)
  claim if succeeds { holds_beliefs(result, beliefs) }

  var starts = Map<Text, Belief>()
  for at, (name, successes, failures) in beliefs {
    invariant are_clear(beliefs[..at], names) and holds_beliefs(starts, beliefs[..at])

    key = unicode.name_key(name)
    if not names.has(key) { fail Problem.unknown_style(name) }
    if starts.has(key) { fail Problem.repeated_belief(name) }
    if successes == 0 or failures == 0 { fail Problem.empty_belief(name) }
    starts[key] = Belief { successes, failures }
  }

  starts
}

fn flaw_in(name: Str) -> Flaw? {
  if not name.chars.any(c => is_visible(c)) { return :blank }
  :wrong_char(try name.chars.first_where(c => c.is_unsafe_to_print()))
}

// Unicode counts this as a symbol, but it has no dots.
const blank_braille: Char = '\u{2800}'

fn is_visible(c: Char) -> Bool {
  unicode.char_width(c) > 0
    and not c.is_space()
    and not unicode.is_default_ignorable(c)
    and c != blank_braille
}

spec fn is_printable(name: Str) -> Bool { flaw_in(name) is none }

spec fn is_same_name(a: Str, b: Str) -> Bool { unicode.name_key(a) == unicode.name_key(b) }

spec fn starts_as_stated(style: Style, beliefs: [Entry]) -> Bool {
  if any belief in beliefs { is_same_name(belief.0, style.name) } {
    every belief in beliefs {
      if is_same_name(belief.0, style.name) {
        style.start.successes == belief.1 and style.start.failures == belief.2
      }
    }
  } else {
    style.start.successes == 1 and style.start.failures == 1
  }
}

spec fn is_usable(belief: Entry, records: [Entry]) -> Bool {
  belief.1 >= 1 and belief.2 >= 1 and any record in records { is_same_name(belief.0, record.0) }
}

spec fn is_first_flaw(at: Size, flaw: Flaw, records: [Entry]) -> Bool {
  at < records.size
    and flaw_in(records[at].0) == flaw
    and every record in records[..at] { is_printable(record.0) }
}

spec fn are_keys_of(names: Set<Text>, records: [Entry]) -> Bool {
  names.size == records.size
    and every at, record in records { names.keys()[at] == unicode.name_key(record.0) }
}

spec fn are_clear(beliefs: [Entry], names: Set<Text>) -> Bool {
  has_distinct_names(beliefs) and every belief in beliefs {
    belief.1 >= 1 and belief.2 >= 1 and names.has(unicode.name_key(belief.0))
  }
}

spec fn holds_beliefs(starts: Map<Text, Belief>, beliefs: [Entry]) -> Bool {
  (every key, _ in starts {
    any belief in beliefs { unicode.name_key(belief.0) == key }
  })
    and every belief in beliefs {
      starts.get(unicode.name_key(belief.0)) is some(start)
        and start.successes == belief.1
        and start.failures == belief.2
    }
}

spec fn has_distinct_names(entries: [Entry]) -> Bool {
  every later, entry in entries {
    every earlier in 0..later { not is_same_name(entries[earlier].0, entry.0) }
  }
}

// The starting belief, updated by the record.
pub fn Style.belief(self) -> Belief {
  claim result.successes == @successes + @start.successes
  claim result.failures == @failures + @start.failures
  claim never panics

  Belief { successes: @start.successes + @successes, failures: @start.failures + @failures }
}

pub fn beliefs_of(styles: Styles) -> Beliefs {
  claim result.size == styles.size and every at, style in styles { result[at] == style.belief() }

  styles.map(style => style.belief())
}
