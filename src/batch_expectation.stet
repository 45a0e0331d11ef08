// What "expected successes" means in batches, for claims. None of this is built into the program.
// Worths are over `certainty`, as in expectation.stet.
import ./belief { Beliefs }
import ./expectation { posts_in, successes_in, weight }
import ./split { Split }
import ./tally { Slots, StyleIndex, Tally, max_slots }

// Adds up chance times successes over every way that these batches can go on from this tally, if
// each is split in the best way.
pub spec fn batched_worth(beliefs: Beliefs, slots: Slots, tally: Tally, batches: [Slots]) -> Int {
  decreases (batches.size, 0, 0)

  if batches.size == 0 { return weight(beliefs, slots, tally) * successes_in(tally) }
  split = best_split(beliefs, slots, tally, Split {}, batches[0], batches[1..])
  split_worth(beliefs, slots, tally, split, batches[1..])
}

// The same, if all of this split's posts run first, whatever their results.
pub spec fn split_worth(
  beliefs: Beliefs,
  slots: Slots,
  tally: Tally,
  split: Split,
  later: [Slots],
) -> Int {
  decreases (later.size, 1, split.size())

  if split.size() == 0 { return batched_worth(beliefs, slots, tally, later) }
  if posts_in(tally) >= slots { return 0 }
  style = split.first_style()
  split_worth(beliefs, slots, tally.after_success(style), split.without_post(style), later)
    + split_worth(beliefs, slots, tally.after_failure(style), split.without_post(style), later)
}

// A best way to fill up `chosen` to this size, as `no_split_is_better` shows.
pub spec fn best_split(
  beliefs: Beliefs,
  slots: Slots,
  tally: Tally,
  chosen: Split,
  size: Slots,
  later: [Slots],
) -> Split {
  opaque

  decreases (later.size, 2, size - chosen.size())

  if chosen.size() >= size { return chosen }
  first = best_split(beliefs, slots, tally, chosen.with_post(0), size, later)
  second = best_split(beliefs, slots, tally, chosen.with_post(1), size, later)
  of_two = better_split(beliefs, slots, tally, first, second, later)
  if beliefs.size < 3 { return of_two }
  third = best_split(beliefs, slots, tally, chosen.with_post(2), size, later)
  better_split(beliefs, slots, tally, of_two, third, later)
}

spec fn better_split(
  beliefs: Beliefs,
  slots: Slots,
  tally: Tally,
  a: Split,
  b: Split,
  later: [Slots],
) -> Split {
  decreases (later.size, 2, 0)

  worth_of_a = split_worth(beliefs, slots, tally, a, later)
  if worth_of_a >= split_worth(beliefs, slots, tally, b, later) { a } else { b }
}

pub proof fn best_split_fills(
  beliefs: Beliefs,
  slots: Slots,
  tally: Tally,
  chosen: Split,
  size: Slots,
  later: [Slots],
) {
  require chosen.size() <= size, beliefs.size == 3 or chosen.posts[2] == 0
  claim best_split(beliefs, slots, tally, chosen, size, later).fills(size, beliefs.size)
  decreases size - chosen.size()

  if chosen.size() < size {
    best_split_fills(beliefs, slots, tally, chosen.with_post(0), size, later)
    best_split_fills(beliefs, slots, tally, chosen.with_post(1), size, later)
    if beliefs.size == 3 {
      best_split_fills(beliefs, slots, tally, chosen.with_post(2), size, later)
    }
  }
}

pub proof fn no_split_is_better(
  beliefs: Beliefs,
  slots: Slots,
  tally: Tally,
  split: Split,
  batches: [Slots],
) {
  require batches.size > 0, split.fills(batches[0], beliefs.size)
  claim split_worth(beliefs, slots, tally, split, batches[1..])
    <= batched_worth(beliefs, slots, tally, batches)

  no_filling_is_better(beliefs, slots, tally, Split {}, split, batches[0], batches[1..])
}

proof fn no_filling_is_better(
  beliefs: Beliefs,
  slots: Slots,
  tally: Tally,
  chosen: Split,
  split: Split,
  size: Slots,
  later: [Slots],
) {
  require split.fills(size, beliefs.size), split.includes(chosen)

  spec best = best_split(beliefs, slots, tally, chosen, size, later)
  claim split_worth(beliefs, slots, tally, split, later)
    <= split_worth(beliefs, slots, tally, best, later)

  decreases size - chosen.size()

  if split.posts[0] > chosen.posts[0] {
    no_filling_is_better(beliefs, slots, tally, chosen.with_post(0), split, size, later)
  } else if split.posts[1] > chosen.posts[1] {
    no_filling_is_better(beliefs, slots, tally, chosen.with_post(1), split, size, later)
  } else if split.posts[2] > chosen.posts[2] {
    no_filling_is_better(beliefs, slots, tally, chosen.with_post(2), split, size, later)
  }
}

// The order of a batch's posts makes no difference.
pub proof fn any_post_can_go_first(
  beliefs: Beliefs,
  slots: Slots,
  tally: Tally,
  split: Split,
  later: [Slots],
  style: StyleIndex,
) {
  require split.posts[style] > 0, posts_in(tally) + split.size() <= slots

  spec rest = split.without_post(style)
  claim split_worth(beliefs, slots, tally, split, later)
    == split_worth(beliefs, slots, tally.after_success(style), rest, later)
      + split_worth(beliefs, slots, tally.after_failure(style), rest, later)

  decreases split.size()

  first = split.first_style()
  if first != style {
    others = split.without_post(first)
    any_post_can_go_first(beliefs, slots, tally.after_success(first), others, later, style)
    any_post_can_go_first(beliefs, slots, tally.after_failure(first), others, later, style)
    results_commute(tally, first, style)
    prove rest.first_style() == first and rest.without_post(first) == others.without_post(style)
  }
}

proof fn results_commute(tally: Tally, a: StyleIndex, b: StyleIndex) {
  require posts_in(tally) + 2 <= max_slots
  claim tally.after_success(a).after_success(b) == tally.after_success(b).after_success(a)
  claim tally.after_success(a).after_failure(b) == tally.after_failure(b).after_success(a)
  claim tally.after_failure(a).after_success(b) == tally.after_success(b).after_failure(a)
  claim tally.after_failure(a).after_failure(b) == tally.after_failure(b).after_failure(a)
}
