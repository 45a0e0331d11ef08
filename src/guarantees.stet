// Why the best plan keeps the promises that advice.stet claims. These are only proofs.
import ./belief { Belief }
import ./expectation {
  best_worth, certainty, posts_in, successes_in, weight, weights_follow_beliefs, worth_if_next,
}
import ./tally { Slots, StyleIndex, Tally }

// Any way of choosing posts: each choice may depend on all the results before it.
pub spec type Strategy = stop | run(StyleIndex, if_success: Strategy, if_failure: Strategy)

// This is none unless the strategy fills exactly the remaining slots, with styles that exist.
pub spec fn strategy_worth(
  beliefs: [Belief],
  slots: Slots,
  tally: Tally,
  strategy: Strategy,
) -> Int? {
  :run(style, if_success, if_failure) = strategy else {
    return if posts_in(tally) == slots {
      weight(beliefs, slots, tally) * successes_in(tally)
    } else {
      none
    }
  }

  if style >= beliefs.size or posts_in(tally) >= slots { return none }
  won = try strategy_worth(beliefs, slots, tally.after_success(style), if_success)
  lost = try strategy_worth(beliefs, slots, tally.after_failure(style), if_failure)
  won + lost
}

pub proof fn no_strategy_is_better(
  beliefs: [Belief],
  slots: Slots,
  tally: Tally,
  strategy: Strategy,
) {
  claim if strategy_worth(beliefs, slots, tally, strategy) is some(worth) {
    worth <= best_worth(beliefs, slots, tally)
  }

  if strategy is :run(style, if_success, if_failure) and posts_in(tally) < slots {
    no_strategy_is_better(beliefs, slots, tally.after_success(style), if_success)
    no_strategy_is_better(beliefs, slots, tally.after_failure(style), if_failure)
  }
}

// Makes a best choice at every tally.
spec fn best_strategy(beliefs: [Belief], slots: Slots, tally: Tally) -> Strategy {
  decreases slots - posts_in(tally)

  if posts_in(tally) >= slots { return :stop }
  style = best_choice(beliefs, slots, tally)
  :run(
    style,
    best_strategy(beliefs, slots, tally.after_success(style)),
    best_strategy(beliefs, slots, tally.after_failure(style)),
  )
}

spec fn best_choice(beliefs: [Belief], slots: Slots, tally: Tally) -> StyleIndex {
  best = best_worth(beliefs, slots, tally)
  if worth_if_next(beliefs, slots, tally, 0) == best { return 0 }
  if worth_if_next(beliefs, slots, tally, 1) == best { 1 } else { 2 }
}

// The best worth isn't just a ceiling: a real strategy reaches it.
pub proof fn best_worth_is_reached(beliefs: [Belief], slots: Slots, tally: Tally) {
  require beliefs.size >= 2, posts_in(tally) <= slots
  claim strategy_worth(beliefs, slots, tally, best_strategy(beliefs, slots, tally))
    == best_worth(beliefs, slots, tally)
  decreases slots - posts_in(tally)

  if posts_in(tally) < slots {
    style = best_choice(beliefs, slots, tally)
    best_worth_is_reached(beliefs, slots, tally.after_success(style))
    best_worth_is_reached(beliefs, slots, tally.after_failure(style))
  }
}

// What some posts that are fixed in advance add, if each succeeds at its style's rate at this
// tally.
pub spec fn schedule_worth(
  beliefs: [Belief],
  slots: Slots,
  tally: Tally,
  schedule: [StyleIndex],
) -> Int {
  style = schedule.last() else return 0
  if posts_in(tally) >= slots { return 0 }
  schedule_worth(beliefs, slots, tally, schedule[..schedule.size - 1])
    + weight(beliefs, slots, tally.after_success(style))
}

// Runs the schedule's posts whatever their results are. It takes them from the end, as
// `schedule_worth` does.
pub spec fn scheduled_strategy(schedule: [StyleIndex]) -> Strategy {
  style = schedule.last() else return :stop
  rest = scheduled_strategy(schedule[..schedule.size - 1])
  :run(style, rest, rest)
}

// Adding up today's rates gives what the schedule expects, over every way that it can turn out.
pub proof fn schedule_is_valued_fairly(
  beliefs: [Belief],
  slots: Slots,
  tally: Tally,
  schedule: [StyleIndex],
) {
  require schedule.size == slots - posts_in(tally)
  require every style in schedule { style < beliefs.size }
  claim strategy_worth(beliefs, slots, tally, scheduled_strategy(schedule))
    == weight(beliefs, slots, tally) * successes_in(tally)
      + schedule_worth(beliefs, slots, tally, schedule)

  if schedule.last() is some(style) {
    rest = schedule[..schedule.size - 1]
    weights_follow_beliefs(beliefs, slots, tally, style)
    if rest.size > 0 { rates_hold_on_average(beliefs, slots, tally, style, rest) }
    schedule_is_valued_fairly(beliefs, slots, tally.after_success(style), rest)
    schedule_is_valued_fairly(beliefs, slots, tally.after_failure(style), rest)
  }
}

pub proof fn no_schedule_is_better(
  beliefs: [Belief],
  slots: Slots,
  tally: Tally,
  schedule: [StyleIndex],
) {
  require schedule.size == slots - posts_in(tally)
  require every style in schedule { style < beliefs.size }
  claim weight(beliefs, slots, tally) * successes_in(tally)
      + schedule_worth(beliefs, slots, tally, schedule)
    <= best_worth(beliefs, slots, tally)

  schedule_is_valued_fairly(beliefs, slots, tally, schedule)
  no_strategy_is_better(beliefs, slots, tally, scheduled_strategy(schedule))
}

// One post's result moves a rate up or down, but leaves it the same on average.
proof fn rates_hold_on_average(
  beliefs: [Belief],
  slots: Slots,
  tally: Tally,
  style: StyleIndex,
  schedule: [StyleIndex],
) {
  require style < beliefs.size, posts_in(tally) + 2 <= slots
  claim schedule_worth(beliefs, slots, tally, schedule)
    == schedule_worth(beliefs, slots, tally.after_success(style), schedule)
      + schedule_worth(beliefs, slots, tally.after_failure(style), schedule)

  if schedule.last() is some(later) {
    rates_hold_on_average(beliefs, slots, tally, style, schedule[..schedule.size - 1])
    weights_follow_beliefs(beliefs, slots, tally.after_success(later), style)
    prove tally.after_success(later).after_success(style)
      == tally.after_success(style).after_success(later)
    prove tally.after_success(later).after_failure(style)
      == tally.after_failure(style).after_success(later)
  }
}

pub spec fn sticking_schedule(slots: Slots, style: StyleIndex) -> [StyleIndex] {
  List<StyleIndex>.filled(slots, style)
}

// Sticking with a style expects its rate times the slots. So that's no more than any worth that's
// at least its schedule's, such as the best one with or without batches.
pub proof fn sticking_is_at_most(worth: Int, beliefs: [Belief], slots: Slots, style: StyleIndex) {
  require style < beliefs.size
  require schedule_worth(beliefs, slots, Tally {}, sticking_schedule(slots, style)) <= worth

  spec belief = beliefs[style]
  spec posts = belief.successes + belief.failures
  claim slots * belief.successes * certainty(beliefs, slots) <= worth * posts

  worth_of_one_style(beliefs, slots, style, sticking_schedule(slots, style))
  weights_follow_beliefs(beliefs, slots, Tally {}, style)

  // Each slot adds the weight of one success, which is the rate times the certainty.
  spec won = weight(beliefs, slots, Tally {}.after_success(style))
  prove slots * won <= worth
  prove slots * belief.successes * certainty(beliefs, slots) == slots * won * posts
}

proof fn worth_of_one_style(
  beliefs: [Belief],
  slots: Slots,
  style: StyleIndex,
  schedule: [StyleIndex],
) {
  require every scheduled in schedule { scheduled == style }
  claim schedule_worth(beliefs, slots, Tally {}, schedule)
    == schedule.size * weight(beliefs, slots, Tally {}.after_success(style))

  if schedule.size > 0 {
    worth_of_one_style(beliefs, slots, style, schedule[..schedule.size - 1])
  }
}

// No run has more successes than slots, so no plan expects more.
pub proof fn choice_is_within_slots(
  beliefs: [Belief],
  slots: Slots,
  tally: Tally,
  style: StyleIndex,
) {
  require style < beliefs.size, beliefs.size >= 2, posts_in(tally) < slots
  claim 0 <= worth_if_next(beliefs, slots, tally, style) <= slots * weight(beliefs, slots, tally)
  decreases (slots - posts_in(tally), 0)

  weights_follow_beliefs(beliefs, slots, tally, style)
  best_is_within_slots(beliefs, slots, tally.after_success(style))
  best_is_within_slots(beliefs, slots, tally.after_failure(style))
}

pub proof fn best_is_within_slots(beliefs: [Belief], slots: Slots, tally: Tally) {
  require beliefs.size >= 2, posts_in(tally) <= slots
  claim 0 <= best_worth(beliefs, slots, tally) <= slots * weight(beliefs, slots, tally)
  decreases (slots - posts_in(tally), 1)

  if posts_in(tally) < slots {
    // The best is one of the choices, and each of those is in range.
    prove every style in 0..min(beliefs.size, 3) {
      0 <= worth_if_next(beliefs, slots, tally, style) <= slots * weight(beliefs, slots, tally)
    } by {
      choice_is_within_slots(beliefs, slots, tally, style)
    }
  } else {
    prove weight(beliefs, slots, tally) >= 0
  }
}
