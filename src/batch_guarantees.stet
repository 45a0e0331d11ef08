// Why the best plan in batches keeps the promises that batch_advice.stet claims. These are only
// proofs.
import ./batch_expectation {
  any_post_can_go_first, batched_worth, best_split, best_split_fills, no_split_is_better,
  split_worth,
}
import ./belief { Beliefs }
import ./expectation { best_worth, posts_in, worth_if_next }
import ./guarantees {
  Strategy, schedule_is_valued_fairly, schedule_worth, scheduled_strategy, strategy_worth,
}
import ./split { Split }
import ./tally { Slots, StyleIndex, Tally, max_slots }

// Whether a strategy settles each batch's split before it sees any of that batch's results.
pub spec fn keeps_to_batches(strategy: Strategy, style_count: Int, batches: [Slots]) -> Bool {
  decreases (batches.size, 0)

  if batches.size == 0 { return strategy is :stop }
  any split: Split {
    split.fills(batches[0], style_count) and runs_split(strategy, style_count, split, batches[1..])
  }
}

// Whether it runs just this split's posts, in any order and whatever their results, and then keeps
// to the later batches.
pub spec fn runs_split(strategy: Strategy, style_count: Int, split: Split, later: [Slots]) -> Bool {
  decreases (later.size, 1 + split.size())

  if split.size() == 0 { return keeps_to_batches(strategy, style_count, later) }
  :run(style, if_success, if_failure) = strategy else return false
  split.posts[style] > 0
    and runs_split(if_success, style_count, split.without_post(style), later)
    and runs_split(if_failure, style_count, split.without_post(style), later)
}

pub proof fn no_batched_strategy_is_better(
  beliefs: Beliefs,
  slots: Slots,
  tally: Tally,
  batches: [Slots],
  strategy: Strategy,
) {
  require posts_in(tally) + batches.sum() == slots,
    keeps_to_batches(strategy, beliefs.size, batches)
  claim strategy_worth(beliefs, slots, tally, strategy) is some(worth)
    and worth <= batched_worth(beliefs, slots, tally, batches)
  decreases (batches.size, 0)

  if batches.size > 0 {
    prove every split: Split {
      if split.fills(batches[0], beliefs.size)
          and runs_split(strategy, beliefs.size, split, batches[1..]) {
        strategy_worth(beliefs, slots, tally, strategy) is some(worth)
          and worth <= batched_worth(beliefs, slots, tally, batches)
      }
    } by {
      no_run_of_split_is_better(beliefs, slots, tally, split, batches[1..], strategy)
      no_split_is_better(beliefs, slots, tally, split, batches)
    }
  }
}

proof fn no_run_of_split_is_better(
  beliefs: Beliefs,
  slots: Slots,
  tally: Tally,
  split: Split,
  later: [Slots],
  strategy: Strategy,
) {
  require split.fills(slots - posts_in(tally) - later.sum(), beliefs.size),
    runs_split(strategy, beliefs.size, split, later)
  claim strategy_worth(beliefs, slots, tally, strategy) is some(worth)
    and worth <= split_worth(beliefs, slots, tally, split, later)
  decreases (later.size, 1 + split.size())

  if split.size() == 0 {
    no_batched_strategy_is_better(beliefs, slots, tally, later, strategy)
  } else if strategy is :run(style, if_success, if_failure) {
    rest = split.without_post(style)
    any_post_can_go_first(beliefs, slots, tally, split, later, style)
    no_run_of_split_is_better(beliefs, slots, tally.after_success(style), rest, later, if_success)
    no_run_of_split_is_better(beliefs, slots, tally.after_failure(style), rest, later, if_failure)
  }
}

// Runs this split, and then a best split of each later batch.
pub spec fn split_strategy(
  beliefs: Beliefs,
  slots: Slots,
  tally: Tally,
  split: Split,
  later: [Slots],
) -> Strategy {
  decreases (later.size, split.size())

  if posts_in(tally) >= slots { return :stop }
  if split.size() == 0 {
    size = later.first() else return :stop
    next = best_split(beliefs, slots, tally, Split {}, size, later[1..])
    return split_strategy(beliefs, slots, tally, next, later[1..])
  }

  style = split.first_style()
  :run(
    style,
    split_strategy(beliefs, slots, tally.after_success(style), split.without_post(style), later),
    split_strategy(beliefs, slots, tally.after_failure(style), split.without_post(style), later),
  )
}

// A split's worth isn't just a ceiling: a real strategy that keeps to the batches reaches it.
pub proof fn split_worth_is_reached(
  beliefs: Beliefs,
  slots: Slots,
  tally: Tally,
  split: Split,
  later: [Slots],
) {
  require split.fills(slots - posts_in(tally) - later.sum(), beliefs.size)

  spec strategy = split_strategy(beliefs, slots, tally, split, later)
  claim runs_split(strategy, beliefs.size, split, later)
  claim strategy_worth(beliefs, slots, tally, strategy)
    == split_worth(beliefs, slots, tally, split, later)

  decreases (later.size, split.size())

  if split.size() > 0 {
    style = split.first_style()
    split_worth_is_reached(
      beliefs,
      slots,
      tally.after_success(style),
      split.without_post(style),
      later,
    )
    split_worth_is_reached(
      beliefs,
      slots,
      tally.after_failure(style),
      split.without_post(style),
      later,
    )
  } else if later.size > 0 {
    next = best_split(beliefs, slots, tally, Split {}, later[0], later[1..])
    best_split_fills(beliefs, slots, tally, Split {}, later[0], later[1..])
    split_worth_is_reached(beliefs, slots, tally, next, later[1..])
  }
}

// Batches expect no fewer successes than none, and no more than choosing a post at a time.
pub proof fn batching_never_gains(beliefs: Beliefs, slots: Slots, tally: Tally, batches: [Slots]) {
  require posts_in(tally) + batches.sum() == slots
  claim 0 <= batched_worth(beliefs, slots, tally, batches) <= best_worth(beliefs, slots, tally)
  decreases (batches.size, 0, 0)

  if batches.size > 0 {
    best_split_fills(beliefs, slots, tally, Split {}, batches[0], batches[1..])
    split = best_split(beliefs, slots, tally, Split {}, batches[0], batches[1..])
    split_never_gains(beliefs, slots, tally, split, batches[1..])
  }
}

pub proof fn split_never_gains(
  beliefs: Beliefs,
  slots: Slots,
  tally: Tally,
  split: Split,
  later: [Slots],
) {
  require split.fills(slots - posts_in(tally) - later.sum(), beliefs.size)
  claim 0 <= split_worth(beliefs, slots, tally, split, later) <= best_worth(beliefs, slots, tally)
  decreases (later.size, 1, split.size())

  if split.size() == 0 {
    batching_never_gains(beliefs, slots, tally, later)
  } else {
    style = split.first_style()
    split_never_gains(beliefs, slots, tally.after_success(style), split.without_post(style), later)
    split_never_gains(beliefs, slots, tally.after_failure(style), split.without_post(style), later)
  }
}

// Posts that are fixed in advance keep to any batches, so they can't beat the best splits.
pub proof fn no_schedule_beats_batches(
  beliefs: Beliefs,
  slots: Slots,
  batches: [Slots],
  schedule: [StyleIndex],
) {
  require schedule.size == slots == batches.sum(), every style in schedule { style < beliefs.size }
  claim schedule_worth(beliefs, slots, Tally {}, schedule)
    <= batched_worth(beliefs, slots, Tally {}, batches)

  schedule_runs_its_split(schedule, beliefs.size, 0, batches)
  schedule_is_valued_fairly(beliefs, slots, Tally {}, schedule)
  no_batched_strategy_is_better(beliefs, slots, Tally {}, batches, scheduled_strategy(schedule))
}

// The split of a schedule's last posts, which `scheduled_strategy` runs first.
spec fn split_of_last(schedule: [StyleIndex], count: Int) -> Split {
  claim result.size() <= max(count, 0)

  if not (0 < count <= min(schedule.size, max_slots)) { return Split {} }
  split_of_last(schedule[..schedule.size - 1], count - 1).with_post(schedule[schedule.size - 1])
}

proof fn schedule_runs_its_split(
  schedule: [StyleIndex],
  style_count: Int,
  count: Int,
  later: [Slots],
) {
  require 0 <= count <= max_slots, schedule.size == count + later.sum()
  require every style in schedule { style < style_count }

  spec split = split_of_last(schedule, count)
  claim split.fills(count, style_count)
  claim runs_split(scheduled_strategy(schedule), style_count, split, later)

  decreases (later.size, count)

  if count > 0 {
    rest = schedule[..schedule.size - 1]
    schedule_runs_its_split(rest, style_count, count - 1, later)
  } else if later.size > 0 {
    schedule_runs_its_split(schedule, style_count, later[0], later[1..])
  }
}

// Batches of one are the same as choosing a post at a time.
pub proof fn single_post_costs_nothing(
  beliefs: Beliefs,
  slots: Slots,
  tally: Tally,
  style: StyleIndex,
  later: [Slots],
) {
  require posts_in(tally) + 1 + later.sum() == slots, every size in later { size == 1 }
  claim split_worth(beliefs, slots, tally, Split {}.with_post(style), later)
    == worth_if_next(beliefs, slots, tally, style)
  decreases (later.size, 1)

  single_posts_cost_nothing(beliefs, slots, tally.after_success(style), later)
  single_posts_cost_nothing(beliefs, slots, tally.after_failure(style), later)
}

proof fn single_posts_cost_nothing(beliefs: Beliefs, slots: Slots, tally: Tally, batches: [Slots]) {
  require posts_in(tally) + batches.sum() == slots, every size in batches { size == 1 }
  claim batched_worth(beliefs, slots, tally, batches) == best_worth(beliefs, slots, tally)
  decreases (batches.size, 0)

  batching_never_gains(beliefs, slots, tally, batches)
  if batches.size > 0 {
    prove every style in 0..beliefs.size {
      worth_if_next(beliefs, slots, tally, style) <= batched_worth(beliefs, slots, tally, batches)
    } by {
      single_post_costs_nothing(beliefs, slots, tally, style, batches[1..])
      no_split_is_better(beliefs, slots, tally, Split {}.with_post(style), batches)
    }
  }
}
