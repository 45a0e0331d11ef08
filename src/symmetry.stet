// Why styles with the same belief get the same value. These are only proofs.
import ./batch_expectation {
  any_post_can_go_first, batched_worth, best_split, best_split_fills, no_split_is_better,
  split_worth,
}
import ./belief { Beliefs }
import ./expectation { best_worth, posts_in, successes_in, weight, worth_if_next }
import ./split { Split }
import ./tally { Slots, StyleIndex, Tally }

pub proof fn twins_are_worth_the_same(
  beliefs: Beliefs,
  slots: Slots,
  a: StyleIndex,
  b: StyleIndex,
) {
  require a < beliefs.size, b < beliefs.size, beliefs[a] == beliefs[b]
  claim worth_if_next(beliefs, slots, Tally {}, a) == worth_if_next(beliefs, slots, Tally {}, b)

  mirrored_choices_agree(beliefs, slots, a, b, Tally {}, Tally {}, a)
}

spec fn swapped(style: StyleIndex, a: StyleIndex, b: StyleIndex) -> StyleIndex {
  if style == a { b } else if style == b { a } else { style }
}

// Whether one tally is the other with the results of styles a and b exchanged.
spec fn are_mirrored(tally: Tally, mirror: Tally, a: StyleIndex, b: StyleIndex) -> Bool {
  every style in 0..3 {
    mirror.successes[swapped(style, a, b)] == tally.successes[style]
      and mirror.failures[swapped(style, a, b)] == tally.failures[style]
  }
}

proof fn mirrored_totals_agree(
  beliefs: Beliefs,
  slots: Slots,
  a: StyleIndex,
  b: StyleIndex,
  tally: Tally,
  mirror: Tally,
) {
  require a < beliefs.size, b < beliefs.size, beliefs[a] == beliefs[b]
  require are_mirrored(tally, mirror, a, b)
  claim posts_in(tally) == posts_in(mirror) and successes_in(tally) == successes_in(mirror)
  claim weight(beliefs, slots, tally) == weight(beliefs, slots, mirror)
}

proof fn mirrored_tallies_agree(
  beliefs: Beliefs,
  slots: Slots,
  a: StyleIndex,
  b: StyleIndex,
  tally: Tally,
  mirror: Tally,
) {
  require a < beliefs.size, b < beliefs.size, beliefs[a] == beliefs[b]
  require are_mirrored(tally, mirror, a, b)
  claim best_worth(beliefs, slots, tally) == best_worth(beliefs, slots, mirror)
  decreases (slots - posts_in(tally), 1)

  if posts_in(tally) < slots {
    mirrored_choices_agree(beliefs, slots, a, b, tally, mirror, 0)
    mirrored_choices_agree(beliefs, slots, a, b, tally, mirror, 1)
    mirrored_choices_agree(beliefs, slots, a, b, tally, mirror, 2)
  }
}

proof fn mirrored_choices_agree(
  beliefs: Beliefs,
  slots: Slots,
  a: StyleIndex,
  b: StyleIndex,
  tally: Tally,
  mirror: Tally,
  style: StyleIndex,
) {
  require a < beliefs.size, b < beliefs.size, beliefs[a] == beliefs[b]
  require are_mirrored(tally, mirror, a, b), posts_in(tally) < slots

  spec other = swapped(style, a, b)
  claim worth_if_next(beliefs, slots, tally, style) == worth_if_next(beliefs, slots, mirror, other)

  decreases (slots - posts_in(tally), 0)

  mirrored_totals_agree(beliefs, slots, a, b, tally, mirror)
  mirrored_tallies_agree(
    beliefs,
    slots,
    a,
    b,
    tally.after_success(style),
    mirror.after_success(other),
  )
  mirrored_tallies_agree(
    beliefs,
    slots,
    a,
    b,
    tally.after_failure(style),
    mirror.after_failure(other),
  )
}

// The same split, with the shares of styles a and b exchanged.
pub spec fn swap_shares(split: Split, a: StyleIndex, b: StyleIndex) -> Split {
  var other = split
  other.posts[a] = split.posts[b]
  other.posts[b] = split.posts[a]
  other
}

pub proof fn twins_can_swap_shares(
  beliefs: Beliefs,
  slots: Slots,
  a: StyleIndex,
  b: StyleIndex,
  split: Split,
  later: [Slots],
) {
  require a < beliefs.size, b < beliefs.size, beliefs[a] == beliefs[b]
  require split.size() + later.sum() == slots
  claim split_worth(beliefs, slots, Tally {}, split, later)
    == split_worth(beliefs, slots, Tally {}, swap_shares(split, a, b), later)

  mirrored_splits_agree(beliefs, slots, a, b, Tally {}, Tally {}, split, later)
}

proof fn mirrored_splits_agree(
  beliefs: Beliefs,
  slots: Slots,
  a: StyleIndex,
  b: StyleIndex,
  tally: Tally,
  mirror: Tally,
  split: Split,
  later: [Slots],
) {
  require a < beliefs.size, b < beliefs.size, beliefs[a] == beliefs[b]
  require are_mirrored(tally, mirror, a, b), posts_in(tally) + split.size() + later.sum() == slots

  spec other_split = swap_shares(split, a, b)
  claim split_worth(beliefs, slots, tally, split, later)
    == split_worth(beliefs, slots, mirror, other_split, later)

  decreases (later.size, 1 + split.size())

  if split.size() == 0 {
    mirror_is_no_worse(beliefs, slots, a, b, tally, mirror, later)
    mirror_is_no_worse(beliefs, slots, a, b, mirror, tally, later)
  } else {
    style = split.first_style()
    other = swapped(style, a, b)
    rest = split.without_post(style)
    any_post_can_go_first(beliefs, slots, mirror, other_split, later, other)
    prove swap_shares(rest, a, b) == other_split.without_post(other)
    mirrored_splits_agree(
      beliefs,
      slots,
      a,
      b,
      tally.after_success(style),
      mirror.after_success(other),
      rest,
      later,
    )
    mirrored_splits_agree(
      beliefs,
      slots,
      a,
      b,
      tally.after_failure(style),
      mirror.after_failure(other),
      rest,
      later,
    )
  }
}

// The mirror can run the tally's best split, with the shares swapped.
proof fn mirror_is_no_worse(
  beliefs: Beliefs,
  slots: Slots,
  a: StyleIndex,
  b: StyleIndex,
  tally: Tally,
  mirror: Tally,
  batches: [Slots],
) {
  require a < beliefs.size, b < beliefs.size, beliefs[a] == beliefs[b]
  require are_mirrored(tally, mirror, a, b), posts_in(tally) + batches.sum() == slots
  claim batched_worth(beliefs, slots, tally, batches)
    <= batched_worth(beliefs, slots, mirror, batches)
  decreases (batches.size, 0)

  mirrored_totals_agree(beliefs, slots, a, b, tally, mirror)
  if batches.size > 0 {
    best = best_split(beliefs, slots, tally, Split {}, batches[0], batches[1..])
    best_split_fills(beliefs, slots, tally, Split {}, batches[0], batches[1..])
    mirrored_splits_agree(beliefs, slots, a, b, tally, mirror, best, batches[1..])
    no_split_is_better(beliefs, slots, mirror, swap_shares(best, a, b), batches)
  }
}
