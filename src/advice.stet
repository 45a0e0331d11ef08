// Picks the next post, and sets it beside the two simple ways to fill the slots.
import ./belief { Beliefs }
import ./expectation { best_worth, certainty, weight, weights_follow_beliefs, worth_if_next }
import ./fraction { Fraction, numerators_add, numerators_subtract }
import ./guarantees {
  choice_is_within_slots, no_schedule_is_better, schedule_worth, sticking_is_at_most,
  sticking_schedule,
}
import ./plan
import ./symmetry { twins_are_worth_the_same }
import ./tally { Slots, StyleIndex, Tally }

// Each fraction is a number of successes to expect from the remaining slots, and each list of them
// has one for each style.
pub data Advice {
  next: StyleIndex,  // the first style whose value is highest
  values_if_next: List<Fraction>,
  sticking: List<Fraction>,
  taking_turns: Fraction,
} where next < values_if_next.size == sticking.size

pub fn advise(beliefs: Beliefs, slots: Slots) -> Advice {
  spec whole = certainty(beliefs, slots)
  claim result.values_if_next.size == result.sticking.size == beliefs.size
  claim result.next < beliefs.size

  // There's always an answer, given enough memory and stack.
  claim never panics except ["deep recursion"]
  claim terminates

  // The next post starts a best plan, and `no_strategy_is_better` says that nothing beats one.
  claim worth_if_next(beliefs, slots, Tally {}, result.next) == best_worth(beliefs, slots, Tally {})
  claim result.expected().equals(best_worth(beliefs, slots, Tally {}), whole)

  // Each style is given its own value.
  claim every style, value in result.values_if_next {
    value.equals(worth_if_next(beliefs, slots, Tally {}, style), whole)
  }

  // An exact tie goes to the style that was entered first: any earlier one is strictly worse.
  claim every style in 0..result.next {
    worth_if_next(beliefs, slots, Tally {}, style) < best_worth(beliefs, slots, Tally {})
  }

  // The simple ways are valued fairly, and the advice is never below them.
  spec by_turns = schedule_worth(beliefs, slots, Tally {}, turns(beliefs.size, slots))
  claim result.taking_turns.equals(by_turns, whole)
  claim every style, value in result.sticking {
    value.equals(
      slots * beliefs[style].successes,
      beliefs[style].successes + beliefs[style].failures,
    )
  }

  claim result.expected().is_at_least(result.taking_turns)
  claim every value in result.sticking { result.expected().is_at_least(value) }

  // Nothing expects fewer successes than none, or more than there are slots.
  claim every value in result.values_if_next { value.is_within(slots) }
  claim every value in result.sticking { value.is_within(slots) }
  claim result.taking_turns.is_within(slots)

  // The gain is exactly what the advice expects beyond taking turns.
  claim result.gain_over_taking_turns()
    .equals(best_worth(beliefs, slots, Tally {}) - by_turns, whole)

  // Styles with the same belief get the same values.
  claim every a in 0..beliefs.size {
    every b in 0..beliefs.size {
      if beliefs[a] == beliefs[b] {
        result.values_if_next[a].compare(result.values_if_next[b]) == 0
          and result.sticking[a] == result.sticking[b]
      }
    }
  }

  prove every a in 0..beliefs.size {
    every b in 0..beliefs.size {
      if beliefs[a] == beliefs[b] {
        worth_if_next(beliefs, slots, Tally {}, a) == worth_if_next(beliefs, slots, Tally {}, b)
      }
    }
  } by {
    twins_are_worth_the_same(beliefs, slots, a, b)
  }

  prove every style in 0..beliefs.size {
    0 <= worth_if_next(beliefs, slots, Tally {}, style) <= slots * whole
  } by {
    choice_is_within_slots(beliefs, slots, Tally {}, style)
  }

  values_if_next = plan.values_if_next(beliefs, slots)
  advice = Advice {
    next: first_highest(values_if_next),
    values_if_next,
    sticking: values_of_sticking(beliefs, slots),
    taking_turns: value_of_schedule(beliefs, slots, turns(beliefs.size, slots)),
  }

  spec best = best_worth(beliefs, slots, Tally {})
  proof numerators_subtract(advice.expected(), advice.taking_turns, best, by_turns, whole)
  advice
}

pub fn Advice.expected(self) -> Fraction { @values_if_next[@next] }

pub fn Advice.gain_over_taking_turns(self) -> Fraction {
  claim (result.numerator.value() >= 0) == @expected().is_at_least(@taking_turns)

  @expected().sub(@taking_turns)
}

// Whether running this style next is exactly as good as the advice.
pub fn Advice.is_best(self, style: Size) -> Bool {
  require style < @values_if_next.size
  claim result == @values_if_next[style].is_equal_to(@values_if_next[@next])

  @values_if_next[style].compare(@expected()) == 0
}

pub fn first_highest(values: [Fraction]) -> Size {
  require values.size > 0
  proved require every value in values {
    value.denominator.value() == values[0].denominator.value()
  }

  claim result < values.size
  claim every value in values { values[result].numerator.value() >= value.numerator.value() }
  claim every at in 0..result {
    values[result].numerator.value() > values[at].numerator.value()
  }

  var highest: Size = 0
  for at, value in values {
    if value.compare(values[highest]) > 0 { highest = at }
  }

  highest
}

pub fn turns(style_count: Size, slots: Slots) -> List<StyleIndex> {
  require 1 <= style_count <= 3
  claim result.size == slots and every slot, style in result { style == slot % style_count }

  var schedule = List<StyleIndex>()
  for slot in 0..slots { schedule.push(slot % style_count) }
  schedule
}

spec fn is_at_most_best(value: Fraction, beliefs: Beliefs, slots: Slots) -> Bool {
  value.numerator.value() * certainty(beliefs, slots)
    <= best_worth(beliefs, slots, Tally {}) * value.denominator.value()
}

fn values_of_sticking(beliefs: Beliefs, slots: Slots) -> List<Fraction> {
  claim result.size == beliefs.size
  claim every style, value in result {
    value.equals(
      slots * beliefs[style].successes,
      beliefs[style].successes + beliefs[style].failures,
    )
  }

  claim every style, value in result { value == beliefs[style].success_rate().times(slots) }
  claim every value in result {
    is_at_most_best(value, beliefs, slots) and value.is_within(slots)
  }

  var values = List<Fraction>()
  for style, belief in beliefs {
    value = belief.success_rate().times(slots)
    prove is_at_most_best(value, beliefs, slots) by {
      no_schedule_is_better(beliefs, slots, Tally {}, sticking_schedule(slots, style))
      sticking_is_at_most(best_worth(beliefs, slots, Tally {}), beliefs, slots, style)
    }

    values.push(value)
  }

  values
}

// A plan that ignores results expects each post to succeed at today's rate for its style.
fn value_of_schedule(beliefs: Beliefs, slots: Slots, schedule: [StyleIndex]) -> Fraction {
  require schedule.size == slots, every style in schedule { style < beliefs.size }
  spec whole = certainty(beliefs, slots)
  claim result.equals(schedule_worth(beliefs, slots, Tally {}, schedule), whole)
  claim is_at_most_best(result, beliefs, slots) and result.is_within(slots)

  proof no_schedule_is_better(beliefs, slots, Tally {}, schedule)
  var total = Fraction.of(0, 1)
  for slot, style in schedule {
    // The total is the worth of the slots so far, with another denominator.
    invariant total.equals(schedule_worth(beliefs, slots, Tally {}, schedule[..slot]), whole)
    invariant total.is_within(slot)

    rate = beliefs[style].success_rate()
    spec so_far = schedule_worth(beliefs, slots, Tally {}, schedule[..slot])
    spec added = weight(beliefs, slots, Tally {}.after_success(style))
    proof weights_follow_beliefs(beliefs, slots, Tally {}, style)
    proof numerators_add(total, rate, so_far, added, whole)
    total = total.add(rate)
  }

  total
}
