// Words the full report. Nothing is rounded before it gets here.
import unicode
import ./advice { Advice }
import ./batch_advice { BatchAdvice }
import ./batches { Sizes }
import ./chance { chances_of_being_best }
import ./fraction { Fraction, divide_exactly }
import ./outlook { Outlook, outlook_for }
import ./split { Split }
import ./styles { Styles, beliefs_of }
import ./tally { Slots }

const listed_splits = 5

// It uses no ports, so no clock, file or random number can sway the advice.
pub fn report(styles: Styles, slots: Slots?, sizes: Sizes?, is_brief: Bool) -> Text uses nothing {
  // Every section is given these styles' own chances and outlook.
  spec own_chances = chances_of_being_best(beliefs_of(styles))
  spec own_outlook = outlook_for(beliefs_of(styles), slots, sizes)
  claim result
    == headline(styles, own_outlook)
      + (if own_outlook?.batched is some(batched) { batch_list(batched.batches) } else { "" })
      + "\n"
      + aligned(style_rows(styles, own_chances, own_outlook))
      + (if own_outlook is some(ahead) and ahead.batched is some(batched) {
        "\nBest splits of the next batch\n" + aligned(split_rows(styles, batched, ahead.slots))
      } else {
        ""
      })
      + (if own_outlook is some(ahead) {
        "\n" + comparison_title(ahead.slots) + aligned(comparison_rows(styles, ahead))
      } else {
        ""
      })
      + if is_brief { "" } else { "\n" + exact_values(styles, own_chances, own_outlook) }

  // There's always a report, given enough memory, stack and time. The library's gcd isn't proved,
  // so `divide_exactly` checks that it divides each fraction that's put in lowest terms.
  claim never panics except ["deep recursion", divide_exactly]
  claim terminates

  beliefs = beliefs_of(styles)
  chances = chances_of_being_best(beliefs)
  outlook = outlook_for(beliefs, slots, sizes)

  var text = headline(styles, outlook)
  if outlook?.batched is some(batched) { text.add(batch_list(batched.batches)) }
  text.add("\n" + aligned(style_rows(styles, chances, outlook)))
  if outlook is some(ahead) {
    if ahead.batched is some(batched) {
      text.add("\nBest splits of the next batch\n")
      text.add(aligned(split_rows(styles, batched, ahead.slots)))
    }

    text.add("\n" + comparison_title(ahead.slots) + aligned(comparison_rows(styles, ahead)))
  }

  if not is_brief { text.add("\n" + exact_values(styles, chances, outlook)) }
  text
}

pub fn headline(styles: Styles, outlook: Outlook?) -> Text {
  proved require if outlook is some(ahead) { ahead.can_be_shown(styles.size) }

  // It names the next batch's split, or else the next post's style.
  claim if outlook is some(ahead) {
    result
      == if ahead.batched is some(batched) {
        split_headline(styles, batched)
      } else {
        style_headline(styles, ahead.advice)
      }
  }

  ahead = outlook else return "No slots remain, so there's no next post.\n"
  batched = ahead.batched else return style_headline(styles, ahead.advice)
  split_headline(styles, batched)
}

fn style_headline(styles: Styles, advice: Advice) -> Text {
  proved require advice.values_if_next.size == styles.size

  // It names the advised style, and then any others that are exactly as good.
  spec others = tied_names(styles, advice)
  claim result
    == "Run next: {styles[advice.next].name}" + match others {
      [] => "\n"
      [one] => " (exactly tied with {one})\n"
      else => " (exactly tied with {others[0]} and {others[1]})\n"
    }

  tied = tied_names(styles, advice)
  tie = if tied.is_empty() { "" } else { " (exactly tied with {tied.join(" and ")})" }
  "Run next: {styles[advice.next].name}{tie}\n"
}

fn tied_names(styles: Styles, advice: Advice) -> List<Text> {
  require advice.values_if_next.size == styles.size
  claim result.size <= 2
  claim result
    == range_list(0, styles.size)
      .filter(
        at => at != advice.next
          and advice.values_if_next[at].is_equal_to(advice.values_if_next[advice.next])
      )
      .map(at => styles[at].name)

  var tied = List<Text>()
  for at, style in styles {
    if at != advice.next and advice.is_best(at) { tied.push(style.name) }
  }

  tied
}

fn split_headline(styles: Styles, advice: BatchAdvice) -> Text {
  // It gives the top split, and counts any others that are exactly as good.
  claim result
    == "Run next: {shares(styles, advice.ranking[0].split)}"
      + if advice.ties() == 0 {
        "\n"
      } else {
        " (exactly tied with {advice.ties().with_noun("other split", "other splits")})\n"
      }

  others = advice.ties().with_noun("other split", "other splits")
  tie = if advice.ties() == 0 { "" } else { " (exactly tied with {others})" }
  "Run next: {shares(styles, advice.ranking[0].split)}{tie}\n"
}

// Writes a split as in "2 x photo, 1 x poll".
fn shares(styles: Styles, split: Split) -> Text {
  // Each style that has posts is named beside its own count, in the order entered.
  spec first = if split.posts[0] > 0 { "{split.posts[0]} x {styles[0].name}" } else { "" }
  spec comma = if split.posts[0] > 0 { ", " } else { "" }
  spec second = if split.posts[1] > 0 { "{comma}{split.posts[1]} x {styles[1].name}" } else { "" }
  spec last_comma = if split.posts[0] + split.posts[1] > 0 { ", " } else { "" }
  spec has_third = styles.size == 3 and split.posts[2] > 0
  spec third = if has_third { "{last_comma}{split.posts[2]} x {styles[2].name}" } else { "" }
  claim result == first + second + third

  var text = ""
  for at, style in styles {
    if split.posts[at] == 0 { continue }
    if not text.is_empty() { text.add(", ") }
    text.add("{split.posts[at]} x {style.name}")
  }

  text
}

fn batch_list(batches: [Slots]) -> Text {
  sizes = batches.map(size => "{size}")
  "Batches: {sizes.join(", ")}\n"
}

fn style_rows(styles: Styles, chances: [Fraction], outlook: Outlook?) -> List<List<Text>> {
  proved require chances.size == styles.size and every chance in chances { chance.is_within(1) }
  proved require if outlook is some(ahead) { ahead.can_be_shown(styles.size) }

  // Below the header, each style has one row, with its own name and its own figures.
  claim result.size == styles.size + 1
  claim every at, style in styles {
    row = result[at + 1]
    row[..5] == [
      style.name,
      "{style.successes}",
      "{style.failures}",
      "{style.start.successes}:{style.start.failures}",
      chances[at].percent(),
    ]
      and if outlook is some(ahead) {
        row[5..] == [ahead.advice.values_if_next[at].decimal(ahead.slots)]
      } else {
        row.size == 5
      }
  }

  var header: List<Text> = ["Style", "Successes", "Failures", "Belief", "Chance best"]
  if outlook is not none { header.push("Expected if next") }

  var rows: List<List<Text>> = [header]
  for at, style in styles {
    var row: List<Text> = [
      style.name,
      "{style.successes}",
      "{style.failures}",
      "{style.start.successes}:{style.start.failures}",
      chances[at].percent(),
    ]
    if outlook is some(ahead) {
      row.push(ahead.advice.values_if_next[at].decimal(ahead.slots))
    }

    rows.push(row)
  }

  rows
}

fn split_rows(styles: Styles, advice: BatchAdvice, slots: Slots) -> List<List<Text>> {
  proved require every each in advice.ranking { each.value.is_within(slots) }

  // The top five splits are in order, each with its own value.
  claim result.size == min(advice.ranking.size, 5)
  claim every at, row in result {
    row == ["  {shares(styles, advice.ranking[at].split)}", advice.ranking[at].value.decimal(slots)]
  }

  advice.ranking.first_items(listed_splits)
    .map(each => ["  {shares(styles, each.split)}", each.value.decimal(slots)])
}

fn comparison_title(slots: Slots) -> Text {
  "Expected successes in {slots.with_noun("slot", "slots")}\n"
}

fn comparison_rows(styles: Styles, outlook: Outlook) -> List<List<Text>> {
  proved require outlook.can_be_shown(styles.size)

  // Each way of filling the slots has one row, with its own value.
  spec own = outlook.advice
  spec ways = 2 + styles.size  // following the advice, taking turns, and sticking with each style
  claim result.size > ways
  claim result[0] == ["  following the advice", own.values_if_next[own.next].decimal(outlook.slots)]
  claim result[1] == ["  taking turns", own.taking_turns.decimal(outlook.slots)]
  claim every at, style in styles {
    result[at + 2] == ["  sticking with {style.name}", own.sticking[at].decimal(outlook.slots)]
  }

  // Below those come just the gain, and any cost of batching.
  claim if outlook.batched is some(batched) {
    result[ways..] == [gain_row(outlook), ["Cost of batching", batched.cost.decimal(outlook.slots)]]
  } else {
    result[ways..] == [gain_row(outlook)]
  }

  advice = outlook.advice
  slots = outlook.slots
  var rows: List<List<Text>> = [
    ["  following the advice", advice.expected().decimal(slots)],
    ["  taking turns", advice.taking_turns.decimal(slots)],
  ]
  for at, style in styles {
    rows.push(["  sticking with {style.name}", advice.sticking[at].decimal(slots)])
  }

  rows.push(gain_row(outlook))
  if outlook.batched is some(batched) {
    rows.push(["Cost of batching", batched.cost.decimal(slots)])
  }

  rows
}

// The label and the figure, which the summary shows too.
pub fn gain_row(outlook: Outlook) -> List<Text> {
  proved require outlook.advice.expected().is_at_least(outlook.advice.taking_turns)
  claim result
    == ["Gain over taking turns", outlook.advice.gain_over_taking_turns().decimal(outlook.slots)]

  ["Gain over taking turns", outlook.advice.gain_over_taking_turns().decimal(outlook.slots)]
}

fn exact_values(styles: Styles, chances: [Fraction], outlook: Outlook?) -> Text {
  proved require chances.size == styles.size

  // Each style has one line, with its own name and its own chance.
  claim result
    == "Exact values\n"
      + "  chance that {styles[0].name} is best: {chances[0].exact()}\n"
      + "  chance that {styles[1].name} is best: {chances[1].exact()}\n"
      + (if styles.size == 3 {
        "  chance that {styles[2].name} is best: {chances[2].exact()}\n"
      } else {
        ""
      })
      + (if outlook?.advice is some(advice) {
        "  expected successes: {advice.values_if_next[advice.next].exact()}\n"
          + "  gain over taking turns: {advice.gain_over_taking_turns().exact()}\n"
      } else {
        ""
      })
      + if outlook?.batched is some(batched) {
        "  cost of batching: {batched.cost.exact()}\n"
      } else {
        ""
      }

  var text = "Exact values\n"
  for at, style in styles {
    text.add("  chance that {style.name} is best: {chances[at].exact()}\n")
  }

  if outlook?.advice is some(advice) {
    text.add("  expected successes: {advice.expected().exact()}\n")
    text.add("  gain over taking turns: {advice.gain_over_taking_turns().exact()}\n")
  }

  if outlook?.batched is some(batched) { text.add("  cost of batching: {batched.cost.exact()}\n") }
  text
}

// Names go on the left, and figures on the right.
fn aligned(rows: [List<Text>]) -> Text {
  unicode.format_table(rows, [:left, :right, :right, :right, :right, :right])
}
