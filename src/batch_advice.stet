// Picks the next batch's split, and sets it beside the advice without batches.
import ./advice { Advice, advise, first_highest, turns }
import ./batch_expectation { batched_worth }
import ./batch_guarantees { batching_never_gains, no_schedule_beats_batches }
import ./batch_plan { SplitValue }
import ./batches { Sizes, cut_into_batches }
import ./belief { Beliefs }
import ./expectation { best_worth, certainty, worth_if_next }
import ./fraction { Fraction, numerators_subtract, order_by_equal_fraction }
import ./guarantees { sticking_is_at_most, sticking_schedule }
import ./ranking {
  best_with, best_with_twin_is_no_worse, can_swap, is_best_with, is_ranking, rank_splits,
  single_posts_keep_their_values, splits_are_within_slots, top_split_is_best, twins_rank_alike,
}
import ./split { Split }
import ./symmetry { swap_shares }
import ./tally { Slots, StyleIndex, Tally }

part batch_advice_proof

pub data BatchAdvice {
  batches: List<Slots>,
  ranking: List<SplitValue>,  // every split of the next batch, from the best to the worst
  by_style: Advice,           // A style's value is that of the best split that gives it a post.
  cost: Fraction,             // how many more successes to expect without batches
} where ranking.size > 0

pub fn advise_in_batches(beliefs: Beliefs, slots: Slots, sizes: Sizes) -> BatchAdvice {
  spec whole = certainty(beliefs, slots)
  spec without_batches = advise(beliefs, slots)
  claim result.batches == cut_into_batches(slots, sizes)
  claim result.by_style.values_if_next.size == beliefs.size

  // There's always an answer, given enough memory and stack.
  claim never panics except ["deep recursion"]
  claim terminates

  // Every split is ranked, with its own value. `split_worth_is_reached` says that a real plan
  // reaches that value, and `no_batched_strategy_is_better` that nothing beats the top one.
  claim is_ranking(result.ranking, beliefs, slots, result.batches)
  claim result.ranking[0].value.equals(
    batched_worth(beliefs, slots, Tally {}, result.batches),
    whole,
  )

  // The advice expects the top split's value, and each style that of its best split.
  claim result.by_style.expected().is_equal_to(result.ranking[0].value)
  claim every style, value in result.by_style.values_if_next {
    is_best_with(value, result.ranking, style)
  }

  // The simple ways are valued as before. The advice is never below them, or above single posts.
  claim result.by_style.taking_turns == without_batches.taking_turns
  claim result.by_style.sticking == without_batches.sticking
  claim result.by_style.expected().is_at_least(result.by_style.taking_turns)
  claim every value in result.by_style.sticking { result.by_style.expected().is_at_least(value) }
  claim without_batches.expected().is_at_least(result.by_style.expected())

  // The cost is exactly what single posts expect beyond the batches.
  claim result.cost.equals(
    best_worth(beliefs, slots, Tally {}) - batched_worth(beliefs, slots, Tally {}, result.batches),
    whole,
  )

  // Nothing expects fewer successes than none, or more than there are slots.
  claim every each in result.ranking { each.value.is_within(slots) }
  claim every value in result.by_style.values_if_next { value.is_within(slots) }
  claim every value in result.by_style.sticking { value.is_within(slots) }
  claim result.by_style.taking_turns.is_within(slots) and result.cost.numerator.value() >= 0

  // Styles with the same belief get the same values, and can swap their shares of any split.
  claim every a in 0..beliefs.size {
    every b in 0..beliefs.size {
      if beliefs[a] == beliefs[b] {
        result.by_style.values_if_next[a].is_equal_to(result.by_style.values_if_next[b])
          and can_swap(result.ranking, a, b)
      }
    }
  }

  // With batches of one, each style has the same value as without batches.
  claim if every size in sizes { size == 1 } {
    every style, value in result.by_style.values_if_next {
      value.is_equal_to(without_batches.values_if_next[style])
    }
  }

  unbatched = advise(beliefs, slots)
  batches = cut_into_batches(slots, sizes)
  ranking = rank_splits(beliefs, slots, batches)
  by_style = advice_by_style(beliefs, slots, batches, ranking, unbatched)
  cost = unbatched.expected().sub(by_style.expected())

  proof top_split_is_in_range(by_style.expected(), unbatched, ranking, beliefs, slots, batches)
  proof simple_ways_never_beat_batches(by_style.expected(), unbatched, beliefs, slots, batches)
  proof twins_keep_equal_values(by_style.values_if_next, ranking, beliefs, slots, batches)
  proof batches_of_one_keep_values(by_style.values_if_next, ranking, beliefs, slots, batches)
  BatchAdvice { batches, ranking, by_style, cost }
}

// How many other splits are exactly as good as the top one.
pub fn BatchAdvice.ties(self) -> Int {
  claim result == @ranking[1..].count(other => other.value.is_equal_to(@ranking[0].value))

  @ranking[1..].count(other => other.value.compare(@ranking[0].value) == 0)
}

fn advice_by_style(
  beliefs: Beliefs,
  slots: Slots,
  batches: [Slots],
  ranking: [SplitValue],
  unbatched: Advice,
) -> Advice {
  proved require is_ranking(ranking, beliefs, slots, batches)
    and unbatched.sticking.size == beliefs.size
  claim result.values_if_next.size == beliefs.size
  claim result.taking_turns == unbatched.taking_turns and result.sticking == unbatched.sticking
  claim every style, value in result.values_if_next {
    is_best_with(value, ranking, style) and value.denominator.value() == certainty(beliefs, slots)
  }

  claim result.expected().numerator.value() == ranking[0].value.numerator.value()

  var values_if_next = List<Fraction>()
  for style in 0..beliefs.size {
    proof some_split_has_style(ranking, beliefs, slots, batches, style)
    values_if_next.push(best_with(ranking, style))
  }

  proof some_style_has_top_value(values_if_next, ranking, beliefs, slots, batches)
  Advice { ..unbatched, next: first_highest(values_if_next), values_if_next }
}
