// Why the best plan in batches keeps the promises that batch_advice.stet claims. These are only
// proofs.
import ./batch_expectation { batched_worth, best_split, best_split_fills, split_worth }
import ./belief { Beliefs }
import ./expectation { best_worth, posts_in, weight }
import ./split { Split }
import ./tally { Slots, Tally }

// Batches expect no fewer successes than none, and no more than choosing a post at a time.
pub proof fn batching_never_gains(beliefs: Beliefs, slots: Slots, tally: Tally, batches: [Slots]) {
  require posts_in(tally) + batches.sum() == slots
  claim 0 <= batched_worth(beliefs, slots, tally, batches) <= best_worth(beliefs, slots, tally)
  decreases (batches.size, 0, 0)

  if batches.size > 0 {
    best_split_fills(beliefs, slots, tally, Split {}, batches[0], batches[1..])
    split = best_split(beliefs, slots, tally, Split {}, batches[0], batches[1..])
    split_never_gains(beliefs, slots, tally, split, batches[1..])
  } else {
    prove weight(beliefs, slots, tally) >= 0
  }
}

pub proof fn split_never_gains(
  beliefs: Beliefs,
  slots: Slots,
  tally: Tally,
  split: Split,
  later: [Slots],
) {
  require split.fills(slots - posts_in(tally) - later.sum(), beliefs.size)
  claim 0 <= split_worth(beliefs, slots, tally, split, later) <= best_worth(beliefs, slots, tally)
  decreases (later.size, 1, split.size())

  if split.size() == 0 {
    batching_never_gains(beliefs, slots, tally, later)
  } else {
    style = split.first_style()
    split_never_gains(beliefs, slots, tally.after_success(style), split.without_post(style), later)
    split_never_gains(beliefs, slots, tally.after_failure(style), split.without_post(style), later)
  }
}
