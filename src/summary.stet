// Words the report's pick, chances and gain as lines that can be pasted into a message.
import ./batches { Sizes }
import ./chance { chances_of_being_best }
import ./outlook { outlook_for }
import ./percents { whole_percents }
import ./report { gain_row, headline }
import ./styles { Styles, beliefs_of }
import ./tally { Slots }

pub fn summary(styles: Styles, slots: Slots?, sizes: Sizes?) -> Text uses nothing {
  // It has the report's own headline and gain, around these styles' own chances.
  spec own_percents = whole_percents(chances_of_being_best(beliefs_of(styles)))
  spec own_outlook = outlook_for(beliefs_of(styles), slots, sizes)
  claim result
    == headline(styles, own_outlook)
      + chance_line(styles, own_percents)
      + if own_outlook is some(ahead) { "{gain_row(ahead)[0]}: {gain_row(ahead)[1]}\n" } else { "" }

  // Styles with the same record and starting belief get the same percent.
  claim every a, style in styles {
    every b, other in styles {
      if style.belief() == other.belief() { own_percents[a] == own_percents[b] }
    }
  }

  // There's always a summary, given enough memory, stack and time.
  claim never panics except ["deep recursion"]
  claim terminates

  beliefs = beliefs_of(styles)
  percents = whole_percents(chances_of_being_best(beliefs))
  outlook = outlook_for(beliefs, slots, sizes)

  var text = headline(styles, outlook) + chance_line(styles, percents)
  if outlook is some(ahead) { text.add(gain_row(ahead).join(": ") + "\n") }
  text
}

fn chance_line(styles: Styles, percents: [Int]) -> Text {
  require percents.size == styles.size

  // Each style is named beside its own percent, in the order entered.
  claim result
    == "Chance best: {styles[0].name} {percent_text(percents[0])}"
      + ", {styles[1].name} {percent_text(percents[1])}"
      + (if styles.size == 3 { ", {styles[2].name} {percent_text(percents[2])}" } else { "" })
      + "\n"

  var text = "Chance best: "
  for at, style in styles {
    if at > 0 { text.add(", ") }
    text.add("{style.name} {percent_text(percents[at])}")
  }

  text + "\n"
}

// No style is ever sure to be best, or sure not to be, and rounding mustn't make it look so.
fn percent_text(percent: Int) -> Text {
  claim if 0 < percent < 100 { result == "{percent}%" }
  claim if percent == 0 { result == "<1%" }
  claim if percent == 100 { result == ">99%" }
  claim result != "0%" and result != "100%"

  match percent {
    0 => "<1%"
    100 => ">99%"
    else => "{percent}%"
  }
}
