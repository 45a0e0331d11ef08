// The steps from a ranking of splits to the claims in batch_advice.stet. These are only proofs.
part of batch_advice

// Whether each style has the value of the best split that gives it a post.
spec fn are_by_style(values: [Fraction], ranking: [SplitValue], style_count: Int) -> Bool {
  values.size == style_count <= 3
    and every style, value in values { is_best_with(value, ranking, style) }
}

proof fn some_split_has_style(
  ranking: [SplitValue],
  beliefs: Beliefs,
  slots: Slots,
  batches: [Slots],
  style: StyleIndex,
) {
  require is_ranking(ranking, beliefs, slots, batches), style < beliefs.size
  claim any each in ranking { each.split.posts[style] > 0 }

  alone = swap_shares(Split { posts: [u8(batches[0]), 0, 0] }, 0, style)
  prove alone.fills(batches[0], beliefs.size) and alone.posts[style] > 0
}

proof fn some_style_has_top_value(
  values: [Fraction],
  ranking: [SplitValue],
  beliefs: Beliefs,
  slots: Slots,
  batches: [Slots],
) {
  require is_ranking(ranking, beliefs, slots, batches), are_by_style(values, ranking, beliefs.size)

  spec top = ranking[0].value.numerator.value()
  claim any value in values { value.numerator.value() == top }
  claim every value in values { value.numerator.value() <= top }

  // The top split gives some style a post, so it's that style's best.
  spec in_top = ranking[0].split.first_style()
  prove every each in ranking { each.value.numerator.value() <= top }
  prove is_best_with(values[in_top], ranking, in_top)
}

// The top split has the best worth in batches, which is from 0 to the best without them.
proof fn top_split_is_in_range(
  top: Fraction,
  unbatched: Advice,
  ranking: [SplitValue],
  beliefs: Beliefs,
  slots: Slots,
  batches: [Slots],
) {
  spec whole = certainty(beliefs, slots)
  spec best = batched_worth(beliefs, slots, Tally {}, batches)
  spec best_unbatched = best_worth(beliefs, slots, Tally {})

  require is_ranking(ranking, beliefs, slots, batches)
  require top.numerator.value() == ranking[0].value.numerator.value()
  require top.denominator.value() == whole, unbatched.expected().equals(best_unbatched, whole)

  claim top.numerator.value() == best and unbatched.expected().is_at_least(top)
  claim unbatched.expected().sub(top).equals(best_unbatched - best, whole)
  claim every each in ranking { each.value.is_within(slots) }

  top_split_is_best(ranking, beliefs, slots, batches)
  splits_are_within_slots(ranking, beliefs, slots, batches)
  batching_never_gains(beliefs, slots, Tally {}, batches)
  numerators_subtract(unbatched.expected(), top, best_unbatched, best, whole)
}

// Taking turns and sticking with one style are both schedules, which keep to any batches.
proof fn simple_ways_never_beat_batches(
  top: Fraction,
  unbatched: Advice,
  beliefs: Beliefs,
  slots: Slots,
  batches: [Slots],
) {
  spec best = batched_worth(beliefs, slots, Tally {}, batches)

  require batches.sum() == slots, unbatched == advise(beliefs, slots)
  require top.numerator.value() == best, top.denominator.value() == certainty(beliefs, slots)

  claim top.is_at_least(unbatched.taking_turns)
  claim every value in unbatched.sticking { top.is_at_least(value) }

  no_schedule_beats_batches(beliefs, slots, batches, turns(beliefs.size, slots))
  prove every style, value in unbatched.sticking { top.is_at_least(value) } by {
    no_schedule_beats_batches(beliefs, slots, batches, sticking_schedule(slots, style))
    sticking_is_at_most(best, beliefs, slots, style)

    // That's about the style's rate times the slots, which is the value of sticking with it.
    order_by_equal_fraction(top, value, slots * beliefs[style].successes, beliefs[style].posts())
  }
}

proof fn twins_keep_equal_values(
  values: [Fraction],
  ranking: [SplitValue],
  beliefs: Beliefs,
  slots: Slots,
  batches: [Slots],
) {
  require is_ranking(ranking, beliefs, slots, batches), are_by_style(values, ranking, beliefs.size)
  claim every a in 0..beliefs.size {
    every b in 0..beliefs.size {
      if beliefs[a] == beliefs[b] { values[a].is_equal_to(values[b]) and can_swap(ranking, a, b) }
    }
  } by {
    twins_rank_alike(ranking, beliefs, slots, batches, a, b)
    best_with_twin_is_no_worse(ranking, a, b, values[a], values[b])
  }
}

proof fn batches_of_one_keep_values(
  values: [Fraction],
  ranking: [SplitValue],
  beliefs: Beliefs,
  slots: Slots,
  batches: [Slots],
) {
  require is_ranking(ranking, beliefs, slots, batches), are_by_style(values, ranking, beliefs.size)
  claim every style, value in values {
    if every size in batches { size == 1 } {
      value.numerator.value() == worth_if_next(beliefs, slots, Tally {}, style)
    }
  } by {
    single_posts_keep_their_values(ranking, beliefs, slots, batches, style, value)
  }
}
