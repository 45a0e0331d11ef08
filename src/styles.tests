import system
import ./refusals { explanation }

const two: List<Entry> = [("photo", 3, 1), ("Video", 0, 2)]

test "a belief is added to the record of the style that it names" {
  styles = combine(two, [("video", 2, 8)])
  expect styles.map(style => style.name) == ["photo", "Video"]
  expect styles[0].belief() == Belief { successes: 4, failures: 2 }
  expect styles[1].belief() == Belief { successes: 2, failures: 10 }
}

test "case, and spaces at the ends, don't make another name" {
  name = each("VIDEO", " video", "Video ", "video\u{a0}")
  expect combine(two, [(name, 2, 8)]).map(style => style.start.failures) == [1, 8]
  expect combine(two + [(name, 0, 0)], []) fails :repeated_style(_)
  expect combine(two, [("video", 1, 1), (name, 2, 8)]) fails :repeated_belief(_)
}

test "the largest counts fit in a belief" {
  most = u32.max_value()
  styles = combine([("a", most, most), ("b", 0, 0)], [("a", most, most)])
  expect styles[0].belief().posts() == 4 * Int(most)
}

test "there are two or three styles" {
  expect combine([], []) fails :wrong_style_count
  expect combine(two[..1], []) fails :wrong_style_count
  expect combine(two + [("poll", 0, 0)], []).size == 3
  expect combine(two + [("poll", 0, 0), ("quote", 0, 0)], []) fails :wrong_style_count
}

test "names can be told apart in the report" {
  expect combine(two + [("Photo", 0, 0)], []) fails :repeated_style("Photo")
  expect combine(two + [(each("", " ", "a\nb", "\u{1b}[2J"), 0, 0)], []) fails :unprintable_name(
    2,
    _,
  )
}

fn chars_with(properties: [Str]) -> List<Char> {
  var chars = List<Char>()
  for property in properties {
    ranges = unicode.property_ranges(property) else panic("Unicode has this property")
    for range in ranges.chunks(2) {
      for code in range[0]..=range[1] { chars.push(Char.of(u32(code)) else panic("it's a Char")) }
    }
  }

  chars
}

// These show nothing, or only change a letter beside them. The last is braille with no dots.
fn blank_chars() -> List<Char> {
  chars_with(["White_Space", "Default_Ignorable_Code_Point", "Format", "Nonspacing_Mark"])
    + ['\u{2800}']
}

fn is_accepted(name: Str) -> Bool {
  _ = combine([("other", 0, 0), (name, 0, 0)], []) catch :unprintable_name(_, _) { return false }
  true
}

test "a name is refused if nothing in it can be seen" {
  for blank in blank_chars() {
    names = ["{blank}", " {blank} ", "{blank} \u{200b}"]
    expect names.filter(name => is_accepted(name)) == []
  }
}

test "a name in any script is accepted, even with invisible parts" {
  blanks = Set.of(blank_chars())
  for c in chars_with(["Letter", "Number", "Punctuation", "Symbol"]) {
    if unicode.char_width(c) > 0 and not blanks.has(c) { expect is_accepted("{c}") }
  }

  // Joined emoji and Persian words need invisible characters.
  for blank in blanks {
    expect is_accepted("{blank}a{blank}") == not blank.is_unsafe_to_print()
  }
}

// The refusal when this name is entered at that place, and every later name is wrong too.
fn refusal_of(name: Str, place: Size) -> Text {
  var records = (two + [("poll", 0, 0)]).first_items(place) + [(Text(name), 0, 0)]
  while records.size < 3 { records.push(("later\n", 0, 0)) }
  _ = combine(records, []) catch problem { return explanation(problem) }
  "accepted"
}

test "a refused name is pointed out, with its first wrong character or as blank" {
  (place, ordinal) = each((0, "first"), (1, "second"), (2, "third"))
  start = "the name of the {ordinal} --style"
  for blank in blank_chars() { expect refusal_of(" {blank}", place) == "{start} is blank" }

  for c in chars_with(["Control", "Bidi_Control", "Line_Separator", "Paragraph_Separator"]) {
    code = Int(c).to_radix(16, 4).upper_ascii()
    for name in ["{c}é", "é{c}", "a\u{200d}{c}b\u{202e}\t"] {
      expect refusal_of(name, place) == "{start} has the character U+{code}, which isn't allowed"
    }
  }
}

test "a byte that isn't UTF-8 is pointed out as that byte" {
  expect refusal_of(system.decode_file_name(['c', 'a', 'f', 0xe9]), 0)
    == "the name of the first --style has the byte 0xE9, which isn't UTF-8"
}

test "a fourth style is one too many, whatever its name" {
  expect refusal_of(each("", "a\n"), 3) == "give --style two or three times"
}

test "no belief is dropped or adjusted in silence" {
  expect combine(two, [("vidoe", 1, 1)]) fails :unknown_style("vidoe")
  expect combine(two, [("photo", 1, 1), ("photo", 2, 2)]) fails :repeated_belief("photo")
  expect combine(two, [("photo", 0, 1)]) fails :empty_belief("photo")
  expect combine(two, [("photo", 1, 0)]) fails :empty_belief("photo")
}
