// Words the answer. Nothing is rounded before it gets here.
import unicode
import ./advice { Advice, advise }
import ./belief { Beliefs }
import ./chance { chances_of_being_best }
import ./fraction { Fraction }
import ./styles { Styles }
import ./tally { Slots }

// With no slots left there's nothing to advise, but there are still the chances to report.
// It uses no ports, so no clock, file or random number can sway the advice.
pub fn report(styles: Styles, slots: Slots?, is_brief: Bool) -> Text uses nothing {
  beliefs: Beliefs = styles.map(style => style.belief())
  chances = chances_of_being_best(beliefs)
  advice = slots.map(count => advise(beliefs, count))

  var sections: List<Text> = [headline(styles, advice), style_table(styles, chances, advice, slots)]
  if advice is some(given) and slots is some(count) {
    sections.push(comparison(styles, given, count))
  }

  if not is_brief { sections.push(exact_values(styles, chances, advice)) }
  sections.join("\n")
}

fn headline(styles: Styles, advice: Advice?) -> Text {
  given = advice else return "No slots remain, so there's no next post.\n"
  var tied = List<Text>()
  for at, style in styles {
    if at != given.next and given.is_best(at) { tied.push(style.name) }
  }

  tie = if tied.is_empty() { "" } else { " (exactly tied with {tied.join(" and ")})" }
  "Run next: {styles[given.next].name}{tie}\n"
}

fn style_table(styles: Styles, chances: [Fraction], advice: Advice?, slots: Slots?) -> Text {
  var header: List<Text> = ["Style", "Successes", "Failures", "Belief", "Chance best"]
  if advice is not none { header.push("Expected if next") }

  var rows: List<List<Text>> = [header]
  for at, style in styles {
    var row: List<Text> = [
      style.name,
      "{style.successes}",
      "{style.failures}",
      "{style.start.successes}:{style.start.failures}",
      chances[at].percent(),
    ]
    if advice is some(given) and slots is some(count) {
      row.push(given.values_if_next[at].decimal(count))
    }

    rows.push(row)
  }

  unicode.format_table(rows, [:left, :right, :right, :right, :right, :right])
}

fn comparison(styles: Styles, advice: Advice, slots: Slots) -> Text {
  var rows: List<List<Text>> = [
    ["  following the advice", advice.expected().decimal(slots)],
    ["  taking turns", advice.taking_turns.decimal(slots)],
  ]
  for at, style in styles {
    rows.push(["  sticking with {style.name}", advice.sticking[at].decimal(slots)])
  }

  rows.push(["Gain over taking turns", advice.gain_over_taking_turns().decimal(slots)])
  "Expected successes in {slots.with_noun("slot", "slots")}\n"
    + unicode.format_table(rows, [:left, :right])
}

fn exact_values(styles: Styles, chances: [Fraction], advice: Advice?) -> Text {
  var text = "Exact values\n"
  for at, style in styles {
    text.add("  chance that {style.name} is best: {chances[at].exact()}\n")
  }

  if advice is some(given) {
    text.add("  expected successes: {given.expected().exact()}\n")
    text.add("  gain over taking turns: {given.gain_over_taking_turns().exact()}\n")
  }

  text
}
