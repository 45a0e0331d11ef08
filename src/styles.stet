// The styles as the user enters them: a name, a record and perhaps a starting belief.
import system
import unicode
import ./belief { Belief, Beliefs }

// A name, then successes, then failures.
pub type Entry = (Text, u32, u32)

pub data Style { name: Text, successes: u32, failures: u32, start: Belief }
  where start.successes <= u32.max_value() and start.failures <= u32.max_value()

pub type Styles = List<Style> where 2 <= it.size <= 3

pub type Place = first | second | third
pub type Flaw = blank | wrong_char(Char)

pub type Problem =
  | wrong_style_count
  | unprintable_name(Place, Flaw)
  | repeated_style(Text)
  | repeated_belief(Text)
  | unknown_style(Text)
  | empty_belief(Text)

// Every success rate is equally likely.
const open_mind = Belief { successes: 1, failures: 1 }

// Matches each starting belief to its record by name, or fails with a Problem.
pub fn combine(records: [Entry], beliefs: [Entry]) -> Styles uses nothing {
  // Each style keeps its own name and record, in the order that they were entered.
  claim if succeeds {
    result.size == records.size
      and every at, style in result { (style.name, style.successes, style.failures) == records[at] }
  }

  // It starts from the belief that names it, or else from one success and one failure.
  claim if succeeds {
    every style in result { starts_as_stated(style, beliefs) }
  }

  // Input is refused just when it's unclear.
  claim succeeds
    == (2 <= records.size <= 3
      and has_distinct_names(records)
      and has_distinct_names(beliefs)
      and (every record in records { is_printable(record.0) })
      and every belief in beliefs { is_usable(belief, records) })

  // A name that's refused is the first with a flaw, and the refusal has its place and its own flaw.
  claim if fails Problem.unprintable_name(place, flaw) {
    Int(place) < records.size
      and flaw_in(records[Int(place)].0) == flaw
      and every record in records[..Int(place)] { is_printable(record.0) }
  }

  var styles = Map<Text, Style>()
  for done, (name, successes, failures) in records {
    invariant holds_records(styles, records[..done]) and has_distinct_names(records[..done])
    invariant every _, style in styles { style.start == open_mind and is_printable(style.name) }

    if flaw_in(name) is some(flaw) {
      place = Place.all.get(done) else fail Problem.wrong_style_count
      fail Problem.unprintable_name(place, flaw)
    }

    key = unicode.name_key(name)
    if styles.has(key) { fail Problem.repeated_style(name) }
    styles[key] = Style { name, successes, failures, start: open_mind }
  }

  var stated = Set<Text>()
  for done, (name, successes, failures) in beliefs {
    invariant holds_records(styles, records) and has_distinct_names(beliefs[..done])
    invariant every _, style in styles { starts_as_stated(style, beliefs[..done]) }
    invariant every belief in beliefs[..done] {
      stated.has(unicode.name_key(belief.0)) and is_usable(belief, records)
    }

    invariant every key in stated {
      any belief in beliefs[..done] { unicode.name_key(belief.0) == key }
    }

    key = unicode.name_key(name)
    edit style = styles.get(key) else fail Problem.unknown_style(name)
    if not stated.add(key) { fail Problem.repeated_belief(name) }
    if successes == 0 or failures == 0 { fail Problem.empty_belief(name) }
    style.start = Belief { successes, failures }
  }

  Styles.of(styles.values()) else fail Problem.wrong_style_count
}

fn flaw_in(name: Str) -> Flaw? {
  if not name.chars.any(c => is_visible(c)) { return :blank }
  :wrong_char(try name.chars.first_where(c => c.is_unsafe_to_print()))
}

// Unicode counts this as a symbol, but it has no dots.
const blank_braille: Char = '\u{2800}'

fn is_visible(c: Char) -> Bool {
  unicode.char_width(c) > 0
    and not c.is_space()
    and not unicode.is_default_ignorable(c)
    and c != blank_braille
}

spec fn is_printable(name: Str) -> Bool { flaw_in(name) is none }

spec fn is_same_name(a: Str, b: Str) -> Bool { unicode.name_key(a) == unicode.name_key(b) }

spec fn starts_as_stated(style: Style, beliefs: [Entry]) -> Bool {
  if any belief in beliefs { is_same_name(belief.0, style.name) } {
    every belief in beliefs {
      if is_same_name(belief.0, style.name) {
        style.start.successes == belief.1 and style.start.failures == belief.2
      }
    }
  } else {
    style.start.successes == 1 and style.start.failures == 1
  }
}

spec fn is_usable(belief: Entry, records: [Entry]) -> Bool {
  belief.1 >= 1 and belief.2 >= 1 and any record in records { is_same_name(belief.0, record.0) }
}

spec fn holds_records(styles: Map<Text, Style>, records: [Entry]) -> Bool {
  styles.size == records.size and every at, entry in styles.entry_list() {
    entry.key == unicode.name_key(records[at].0)
      and (entry.value.name, entry.value.successes, entry.value.failures) == records[at]
  }
}

spec fn has_distinct_names(entries: [Entry]) -> Bool {
  every later, entry in entries {
    every earlier in 0..later { not is_same_name(entries[earlier].0, entry.0) }
  }
}

// The starting belief, updated by the record.
pub fn Style.belief(self) -> Belief {
  claim result.successes == @successes + @start.successes
  claim result.failures == @failures + @start.failures
  claim never panics

  Belief { successes: @start.successes + @successes, failures: @start.failures + @failures }
}

pub fn beliefs_of(styles: Styles) -> Beliefs {
  claim result.size == styles.size and every at, style in styles { result[at] == style.belief() }

  styles.map(style => style.belief())
}
