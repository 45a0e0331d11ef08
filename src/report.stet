// Words the answer. Nothing is rounded before it gets here.
import unicode
import ./advice { Advice, advise }
import ./batch_advice { BatchAdvice, advise_in_batches }
import ./batches { Sizes }
import ./chance { chances_of_being_best }
import ./fraction { Fraction, divide_exactly }
import ./percents { whole_percents }
import ./split { Split }
import ./styles { Styles, beliefs_of }
import ./tally { Slots }

const listed_splits = 5

// With no slots left there's nothing to advise, but there are still the chances to report.
// It uses no ports, so no clock, file or random number can sway the advice.
pub fn report(styles: Styles, slots: Slots?, sizes: Sizes?, is_brief: Bool) -> Text uses nothing {
  // Every section is given these styles' own chances and advice.
  spec own_chances = chances_of_being_best(beliefs_of(styles))
  claim if slots is some(count) and sizes is some(given) {
    own_advice = advise_in_batches(beliefs_of(styles), count, given)
    result == batch_report(styles, own_chances, own_advice, count, is_brief)
  } else if slots is some(count) {
    own_advice = advise(beliefs_of(styles), count)
    result
      == headline(styles, own_advice)
        + "\n"
        + aligned(style_rows(styles, own_chances, own_advice, count))
        + "\n"
        + comparison_title(count)
        + aligned(comparison_rows(styles, own_advice, count))
        + if is_brief { "" } else { "\n" + exact_values(styles, own_chances, own_advice) }
  } else {
    result
      == headline(styles, none)
        + "\n"
        + aligned(style_rows(styles, own_chances, none, none))
        + if is_brief { "" } else { "\n" + exact_values(styles, own_chances, none) }
  }

  // There's always a report, given enough memory, stack and time. The library's gcd isn't proved,
  // so `divide_exactly` checks that it divides each fraction that's put in lowest terms.
  claim never panics except ["deep recursion", divide_exactly]
  claim terminates

  beliefs = beliefs_of(styles)
  chances = chances_of_being_best(beliefs)
  if slots is some(count) and sizes is some(given) {
    return batch_report(styles, chances, advise_in_batches(beliefs, count, given), count, is_brief)
  }

  advice = slots.map(count => advise(beliefs, count))

  var text = headline(styles, advice) + "\n" + aligned(style_rows(styles, chances, advice, slots))
  if advice is some(given) and slots is some(count) {
    text.add("\n" + comparison_title(count) + aligned(comparison_rows(styles, given, count)))
  }

  if not is_brief { text.add("\n" + exact_values(styles, chances, advice)) }
  text
}

// The report's pick, chances and gain, in lines that can be pasted into a message.
pub fn summary(styles: Styles, slots: Slots?, sizes: Sizes?) -> Text uses nothing {
  // It has the report's own headline and gain, around these styles' own chances.
  spec own_percents = whole_percents(chances_of_being_best(beliefs_of(styles)))
  spec own_line = chance_line(styles, own_percents)
  claim if slots is some(count) and sizes is some(given) {
    own_advice = advise_in_batches(beliefs_of(styles), count, given)
    gain = batch_comparison_rows(styles, own_advice, count)[styles.size + 2]
    result == batch_headline(styles, own_advice) + own_line + "{gain[0]}: {gain[1]}\n"
  } else if slots is some(count) {
    own_advice = advise(beliefs_of(styles), count)
    gain = comparison_rows(styles, own_advice, count)[styles.size + 2]
    result == headline(styles, own_advice) + own_line + "{gain[0]}: {gain[1]}\n"
  } else {
    result == headline(styles, none) + own_line
  }

  // Styles with the same record and starting belief get the same percent.
  claim every a, style in styles {
    every b, other in styles {
      if style.belief() == other.belief() { own_percents[a] == own_percents[b] }
    }
  }

  // There's always a summary, given enough memory, stack and time.
  claim never panics except ["deep recursion"]
  claim terminates

  beliefs = beliefs_of(styles)
  chances = chance_line(styles, whole_percents(chances_of_being_best(beliefs)))
  count = slots else return headline(styles, none) + chances
  if sizes is some(given) {
    advice = advise_in_batches(beliefs, count, given)
    batch_headline(styles, advice) + chances + gain_line(advice.by_style, count)
  } else {
    advice = advise(beliefs, count)
    headline(styles, advice) + chances + gain_line(advice, count)
  }
}

fn chance_line(styles: Styles, percents: [Int]) -> Text {
  require percents.size == styles.size

  // Each style is named beside its own percent, in the order entered.
  claim result
    == "Chance best: {styles[0].name} {percent_text(percents[0])}"
      + ", {styles[1].name} {percent_text(percents[1])}"
      + (if styles.size == 3 { ", {styles[2].name} {percent_text(percents[2])}" } else { "" })
      + "\n"

  var text = "Chance best: "
  for at, style in styles {
    if at > 0 { text.add(", ") }
    text.add("{style.name} {percent_text(percents[at])}")
  }

  text + "\n"
}

// No style is ever sure to be best, or sure not to be, and rounding mustn't make it look so.
fn percent_text(percent: Int) -> Text {
  claim if 0 < percent < 100 { result == "{percent}%" }
  claim if percent == 0 { result == "<1%" }
  claim if percent == 100 { result == ">99%" }
  claim result != "0%" and result != "100%"

  match percent {
    0 => "<1%"
    100 => ">99%"
    else => "{percent}%"
  }
}

fn gain_line(advice: Advice, slots: Slots) -> Text {
  proved require advice.values_if_next[advice.next].is_at_least(advice.taking_turns)

  "Gain over taking turns: {advice.gain_over_taking_turns().decimal(slots)}\n"
}

fn headline(styles: Styles, advice: Advice?) -> Text {
  // It names the advised style, and then any others that are exactly as good.
  claim if advice is some(given) {
    tied = tied_names(styles, given)
    result
      == "Run next: {styles[given.next].name}" + match tied {
        [] => "\n"
        [one] => " (exactly tied with {one})\n"
        else => " (exactly tied with {tied[0]} and {tied[1]})\n"
      }
  }

  given = advice else return "No slots remain, so there's no next post.\n"
  tied = tied_names(styles, given)
  tie = if tied.is_empty() { "" } else { " (exactly tied with {tied.join(" and ")})" }
  "Run next: {styles[given.next].name}{tie}\n"
}

fn tied_names(styles: Styles, advice: Advice) -> List<Text> {
  require advice.values_if_next.size == styles.size
  claim result.size <= 2
  claim result
    == range_list(0, styles.size)
      .filter(
        at => at != advice.next
          and advice.values_if_next[at].is_equal_to(advice.values_if_next[advice.next])
      )
      .map(at => styles[at].name)

  var tied = List<Text>()
  for at, style in styles {
    if at != advice.next and advice.is_best(at) { tied.push(style.name) }
  }

  tied
}

fn style_rows(
  styles: Styles,
  chances: [Fraction],
  advice: Advice?,
  slots: Slots?,
) -> List<List<Text>> {
  proved require chances.size == styles.size and every chance in chances { chance.is_within(1) }
  proved require if advice is some(given) and slots is some(count) {
    can_show(given, styles, count)
  }

  // Below the header, each style has one row, with its own name and its own figures.
  claim result.size == styles.size + 1
  claim every at, style in styles {
    row = result[at + 1]
    row[..5] == [
      style.name,
      "{style.successes}",
      "{style.failures}",
      "{style.start.successes}:{style.start.failures}",
      chances[at].percent(),
    ]
      and if advice is some(given) and slots is some(count) {
        row[5..] == [given.values_if_next[at].decimal(count)]
      } else {
        row.size == 5
      }
  }

  var header: List<Text> = ["Style", "Successes", "Failures", "Belief", "Chance best"]
  if advice is not none { header.push("Expected if next") }

  var rows: List<List<Text>> = [header]
  for at, style in styles {
    var row: List<Text> = [
      style.name,
      "{style.successes}",
      "{style.failures}",
      "{style.start.successes}:{style.start.failures}",
      chances[at].percent(),
    ]
    if advice is some(given) and slots is some(count) {
      row.push(given.values_if_next[at].decimal(count))
    }

    rows.push(row)
  }

  rows
}

spec fn can_show(advice: Advice, styles: Styles, slots: Slots) -> Bool {
  advice.values_if_next.size == styles.size
    and (every value in advice.values_if_next { value.is_within(slots) })
    and (every value in advice.sticking { value.is_within(slots) })
    and advice.taking_turns.is_within(slots)
    and advice.values_if_next[advice.next].is_at_least(advice.taking_turns)
}

fn comparison_title(slots: Slots) -> Text {
  "Expected successes in {slots.with_noun("slot", "slots")}\n"
}

fn comparison_rows(styles: Styles, advice: Advice, slots: Slots) -> List<List<Text>> {
  proved require can_show(advice, styles, slots)

  // Each way of filling the slots has one row, with its own value.
  claim result.size == styles.size + 3
  claim result[0] == ["  following the advice", advice.values_if_next[advice.next].decimal(slots)]
  claim result[1] == ["  taking turns", advice.taking_turns.decimal(slots)]
  claim every at, style in styles {
    result[at + 2] == ["  sticking with {style.name}", advice.sticking[at].decimal(slots)]
  }

  claim result[styles.size + 2]
    == ["Gain over taking turns", advice.gain_over_taking_turns().decimal(slots)]

  var rows: List<List<Text>> = [
    ["  following the advice", advice.expected().decimal(slots)],
    ["  taking turns", advice.taking_turns.decimal(slots)],
  ]
  for at, style in styles {
    rows.push(["  sticking with {style.name}", advice.sticking[at].decimal(slots)])
  }

  rows.push(["Gain over taking turns", advice.gain_over_taking_turns().decimal(slots)])
  rows
}

fn exact_values(styles: Styles, chances: [Fraction], advice: Advice?) -> Text {
  // Each style has one line, with its own name and its own chance.
  claim result
    == "Exact values\n"
      + "  chance that {styles[0].name} is best: {chances[0].exact()}\n"
      + "  chance that {styles[1].name} is best: {chances[1].exact()}\n"
      + (if styles.size == 3 {
        "  chance that {styles[2].name} is best: {chances[2].exact()}\n"
      } else {
        ""
      })
      + if advice is some(given) {
        "  expected successes: {given.values_if_next[given.next].exact()}\n"
          + "  gain over taking turns: {given.gain_over_taking_turns().exact()}\n"
      } else {
        ""
      }

  var text = "Exact values\n"
  for at, style in styles {
    text.add("  chance that {style.name} is best: {chances[at].exact()}\n")
  }

  if advice is some(given) {
    text.add("  expected successes: {given.expected().exact()}\n")
    text.add("  gain over taking turns: {given.gain_over_taking_turns().exact()}\n")
  }

  text
}

fn batch_report(
  styles: Styles,
  chances: [Fraction],
  advice: BatchAdvice,
  slots: Slots,
  is_brief: Bool,
) -> Text {
  proved require chances.size == styles.size and every chance in chances { chance.is_within(1) }
  proved require can_show_batches(advice, styles, slots)

  // Every section is given these styles' own chances and advice.
  claim result
    == batch_headline(styles, advice)
      + batch_list(advice.batches)
      + "\n"
      + aligned(style_rows(styles, chances, advice.by_style, slots))
      + "\nBest splits of the next batch\n"
      + aligned(split_rows(styles, advice, slots))
      + "\n"
      + comparison_title(slots)
      + aligned(batch_comparison_rows(styles, advice, slots))
      + if is_brief {
        ""
      } else {
        "\n"
          + exact_values(styles, chances, advice.by_style)
          + "  cost of batching: {advice.cost.exact()}\n"
      }

  var text = batch_headline(styles, advice) + batch_list(advice.batches)
  text.add("\n" + aligned(style_rows(styles, chances, advice.by_style, slots)))
  text.add("\nBest splits of the next batch\n" + aligned(split_rows(styles, advice, slots)))
  text.add("\n" + comparison_title(slots) + aligned(batch_comparison_rows(styles, advice, slots)))
  if not is_brief {
    text.add("\n" + exact_values(styles, chances, advice.by_style))
    text.add("  cost of batching: {advice.cost.exact()}\n")
  }

  text
}

spec fn can_show_batches(advice: BatchAdvice, styles: Styles, slots: Slots) -> Bool {
  can_show(advice.by_style, styles, slots)
    and (every each in advice.ranking { each.value.is_within(slots) })
    and advice.cost.numerator.value() >= 0
}

fn batch_headline(styles: Styles, advice: BatchAdvice) -> Text {
  // It gives the top split, and counts any others that are exactly as good.
  claim result
    == "Run next: {shares(styles, advice.ranking[0].split)}"
      + if advice.ties() == 0 {
        "\n"
      } else {
        " (exactly tied with {advice.ties().with_noun("other split", "other splits")})\n"
      }

  others = advice.ties().with_noun("other split", "other splits")
  tie = if advice.ties() == 0 { "" } else { " (exactly tied with {others})" }
  "Run next: {shares(styles, advice.ranking[0].split)}{tie}\n"
}

fn batch_list(batches: [Slots]) -> Text {
  sizes = batches.map(size => "{size}")
  "Batches: {sizes.join(", ")}\n"
}

fn batch_comparison_rows(styles: Styles, advice: BatchAdvice, slots: Slots) -> List<List<Text>> {
  proved require can_show_batches(advice, styles, slots)
  claim result.size == styles.size + 4
  claim result[..styles.size + 3] == comparison_rows(styles, advice.by_style, slots)
  claim result[styles.size + 3] == ["Cost of batching", advice.cost.decimal(slots)]

  var rows = comparison_rows(styles, advice.by_style, slots)
  rows.push(["Cost of batching", advice.cost.decimal(slots)])
  rows
}

fn split_rows(styles: Styles, advice: BatchAdvice, slots: Slots) -> List<List<Text>> {
  proved require can_show_batches(advice, styles, slots)

  // The top five splits are in order, each with its own value.
  claim result.size == min(advice.ranking.size, 5)
  claim every at, row in result {
    row == ["  {shares(styles, advice.ranking[at].split)}", advice.ranking[at].value.decimal(slots)]
  }

  advice.ranking.first_items(listed_splits)
    .map(each => ["  {shares(styles, each.split)}", each.value.decimal(slots)])
}

// Writes a split as in "2 x photo, 1 x poll".
fn shares(styles: Styles, split: Split) -> Text {
  // Each style that has posts is named beside its own count, in the order entered.
  spec first = if split.posts[0] > 0 { "{split.posts[0]} x {styles[0].name}" } else { "" }
  spec comma = if split.posts[0] > 0 { ", " } else { "" }
  spec second = if split.posts[1] > 0 { "{comma}{split.posts[1]} x {styles[1].name}" } else { "" }
  spec last_comma = if split.posts[0] + split.posts[1] > 0 { ", " } else { "" }
  spec has_third = styles.size == 3 and split.posts[2] > 0
  spec third = if has_third { "{last_comma}{split.posts[2]} x {styles[2].name}" } else { "" }
  claim result == first + second + third

  var text = ""
  for at, style in styles {
    if split.posts[at] == 0 { continue }
    if not text.is_empty() { text.add(", ") }
    text.add("{split.posts[at]} x {style.name}")
  }

  text
}

// Names go on the left, and figures on the right.
fn aligned(rows: [List<Text>]) -> Text {
  unicode.format_table(rows, [:left, :right, :right, :right, :right, :right])
}
