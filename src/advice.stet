// Picks the next post, and sets it beside the two simple ways to fill the slots.
import ./belief { Beliefs }
import ./fraction { Fraction }
import ./plan
import ./tally { Slots }

// Each fraction is a number of successes to expect from the remaining slots, and each list of them
// has one for each style.
pub data Advice {
  next: Size,  // the first style whose value is highest
  values_if_next: List<Fraction>,
  sticking: List<Fraction>,
  taking_turns: Fraction,
}

pub fn advise(beliefs: Beliefs, slots: Slots) -> Advice {
  values_if_next = plan.values_if_next(beliefs, slots)
  Advice {
    next: first_highest(values_if_next),
    values_if_next,
    sticking: beliefs.map(belief => belief.success_rate().times(slots)),
    taking_turns: value_of_taking_turns(beliefs, slots),
  }
}

pub fn Advice.expected(self) -> Fraction { @values_if_next[@next] }

pub fn Advice.gain_over_taking_turns(self) -> Fraction { @expected().sub(@taking_turns) }

// Whether running this style next is exactly as good as the advice.
pub fn Advice.is_best(self, style: Size) -> Bool {
  @values_if_next[style].compare(@expected()) == 0
}

fn first_highest(values: [Fraction]) -> Size {
  require values.size > 0

  var highest: Size = 0
  for at, value in values {
    if value.compare(values[highest]) > 0 { highest = at }
  }

  highest
}

// A plan that ignores results expects each post to succeed at today's rate for its style.
fn value_of_taking_turns(beliefs: Beliefs, slots: Slots) -> Fraction {
  var total = Fraction.of(0, 1)
  for slot in 0..slots {
    total = total.add(beliefs[slot % beliefs.size].success_rate())
  }

  total
}
