// Puts the splits of the next batch in order, from the best down.
import ./batch_expectation { batched_worth, best_split, best_split_fills, no_split_is_better }
import ./batch_guarantees { single_post_costs_nothing, split_never_gains }
import ./batch_plan { SplitValue, has_every_split, values_of_splits }
import ./belief { Beliefs }
import ./expectation { worth_if_next }
import ./fraction { Fraction }
import ./guarantees { best_is_within_slots }
import ./split { Split }
import ./symmetry { swap_shares, twins_can_swap_shares }
import ./tally { Slots, StyleIndex, Tally }

pub fn rank_splits(beliefs: Beliefs, slots: Slots, batches: [Slots]) -> List<SplitValue> {
  proved require batches.size > 0 and batches.sum() == slots
  claim is_ranking(result, beliefs, slots, batches)

  var ranking = values_of_splits(beliefs, slots, batches)
  prove Split { posts: [u8(batches[0]), 0, 0] }.fills(batches[0], beliefs.size)
  ranking.sort_with((a, b) => ranks_above(a, b))
  ranking
}

// The values share a denominator. In a tie, more posts for the first style rank higher, and then
// more for the second.
fn ranks_above(a: SplitValue, b: SplitValue) -> Bool {
  order = a.value.numerator.compare(b.value.numerator)
  if order != 0 { return order > 0 }
  (a.split.posts[0], a.split.posts[1]) > (b.split.posts[0], b.split.posts[1])
}

// Whether these are all the splits of the first batch, with their own values, from the best down.
pub spec fn is_ranking(
  ranking: [SplitValue],
  beliefs: Beliefs,
  slots: Slots,
  batches: [Slots],
) -> Bool {
  ranking.size > 0
    and batches.size > 0
    and batches.sum() == slots
    and has_every_split(ranking, batches[0], beliefs.size)
    and (every each in ranking { each.is_right(beliefs, slots, batches) })
    and every later, lower in ranking {
      every at in 0..later { comes_before(ranking[at], lower) }
    }
}

spec fn comes_before(higher: SplitValue, lower: SplitValue) -> Bool {
  lead = higher.value.numerator.value() - lower.value.numerator.value()
  more_of_first = higher.split.posts[0] - lower.split.posts[0]
  more_of_second = higher.split.posts[1] - lower.split.posts[1]
  lead > 0 or (lead == 0 and (more_of_first > 0 or (more_of_first == 0 and more_of_second > 0)))
}

pub fn best_with(ranking: [SplitValue], style: StyleIndex) -> Fraction {
  best = ranking.first_where(each => each.split.posts[style] > 0)
    else panic("some split gives the style a post")
  best.value
}

// Whether this is the highest value of the splits that give the style a post.
pub spec fn is_best_with(value: Fraction, ranking: [SplitValue], style: StyleIndex) -> Bool {
  (any each in ranking { each.split.posts[style] > 0 and each.value == value })
    and every each in ranking {
      if each.split.posts[style] > 0 { each.value.numerator.value() <= value.numerator.value() }
    }
}

// Whether each split has the same value with the shares of these two styles swapped.
pub spec fn can_swap(ranking: [SplitValue], a: StyleIndex, b: StyleIndex) -> Bool {
  every each in ranking {
    any other in ranking {
      other.split == swap_shares(each.split, a, b)
        and other.value.numerator.value() == each.value.numerator.value()
        and other.value.denominator.value() == each.value.denominator.value()
    }
  }
}

pub proof fn top_split_is_best(
  ranking: [SplitValue],
  beliefs: Beliefs,
  slots: Slots,
  batches: [Slots],
) {
  require is_ranking(ranking, beliefs, slots, batches)
  claim ranking[0].value.numerator.value() == batched_worth(beliefs, slots, Tally {}, batches)

  best = best_split(beliefs, slots, Tally {}, Split {}, batches[0], batches[1..])
  best_split_fills(beliefs, slots, Tally {}, Split {}, batches[0], batches[1..])
  prove any each in ranking { each.split == best }
  no_split_is_better(beliefs, slots, Tally {}, ranking[0].split, batches)
}

pub proof fn splits_are_within_slots(
  ranking: [SplitValue],
  beliefs: Beliefs,
  slots: Slots,
  batches: [Slots],
) {
  require is_ranking(ranking, beliefs, slots, batches)
  claim every each in ranking { each.value.is_within(slots) }

  best_is_within_slots(beliefs, slots, Tally {})
  prove every each in ranking { each.value.is_within(slots) } by {
    split_never_gains(beliefs, slots, Tally {}, each.split, batches[1..])
  }
}

pub proof fn twins_rank_alike(
  ranking: [SplitValue],
  beliefs: Beliefs,
  slots: Slots,
  batches: [Slots],
  a: StyleIndex,
  b: StyleIndex,
) {
  require is_ranking(ranking, beliefs, slots, batches)
  require a < beliefs.size, b < beliefs.size, beliefs[a] == beliefs[b]
  claim can_swap(ranking, a, b)

  prove every each in ranking {
    any other in ranking {
      other.split == swap_shares(each.split, a, b)
        and other.value.numerator.value() == each.value.numerator.value()
        and other.value.denominator.value() == each.value.denominator.value()
    }
  } by {
    twins_can_swap_shares(beliefs, slots, a, b, each.split, batches[1..])
    prove swap_shares(each.split, a, b).fills(batches[0], beliefs.size)
  }
}

pub proof fn best_with_twin_is_no_worse(
  ranking: [SplitValue],
  a: StyleIndex,
  b: StyleIndex,
  with_a: Fraction,
  with_b: Fraction,
) {
  require can_swap(ranking, a, b),
    is_best_with(with_a, ranking, a),
    is_best_with(with_b, ranking, b)
  claim with_a.numerator.value() <= with_b.numerator.value()
}

pub proof fn single_posts_keep_their_values(
  ranking: [SplitValue],
  beliefs: Beliefs,
  slots: Slots,
  batches: [Slots],
  style: StyleIndex,
  value: Fraction,
) {
  require is_ranking(ranking, beliefs, slots, batches), is_best_with(value, ranking, style)
  require every size in batches { size == 1 }
  claim value.numerator.value() == worth_if_next(beliefs, slots, Tally {}, style)

  single_post_costs_nothing(beliefs, slots, Tally {}, style, batches[1..])
}
