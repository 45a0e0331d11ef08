import ./batches { cut_into_batches }
import ./examples { SmallBeliefs, SmallSizes, beliefs_from_counts }
import ./plan

type Counts = List<(Int, Int)>

fn exact_values(counts: Counts, batches: List<Slots>) -> List<(List<Int>, Text)> {
  values_of_splits(beliefs_from_counts(counts), batches.sum(), batches)
    .map(each => (List.filled_by(counts.size, at => Int(each.split.posts[at])), each.value.exact()))
    .sorted()
}

test "cases that were worked by hand" {
  // With one batch, nothing is learned in time, and each post succeeds at today's rate.
  expect exact_values([(2, 1), (1, 3)], [2])
    == [([0, 2], "1/2"), ([1, 1], "11/12"), ([2, 0], "4/3")]

  // Two posts expect 1. The last expects 3/4 after two successes of one style, and otherwise 1/2.
  // After one post of each, it expects 1/3 if both failed, and otherwise 2/3.
  expect exact_values([(1, 1), (1, 1)], [2, 1])
    == [([0, 2], "19/12"), ([1, 1], "19/12"), ([2, 0], "19/12")]
}

// A split's value is the successes to expect if all its posts run, whatever their results, and each
// later batch is then split as well as possible. The model works that out in fractions, with no
// weights, tallies or stages.
fn model_splits(style_count: Int, size: Int) -> List<List<Int>> {
  if style_count == 1 { return [[size]] }
  var splits = List<List<Int>>()
  for first in 0..=size {
    for rest in model_splits(style_count - 1, size - first) { splits.push([first] + rest) }
  }

  splits
}

fn model_value(counts: Counts, split: List<Int>, later: [Slots]) -> Fraction {
  style = split.find_where(posts => posts > 0) else return model_best(counts, later)
  (successes, failures) = counts[style]
  var won = copy counts, lost = copy counts, rest = copy split
  won[style] = (successes + 1, failures)
  lost[style] = (successes, failures + 1)
  rest[style] -= 1
  if_won = model_value(won, rest, later).add(Fraction.of(1, 1))
  if_lost = model_value(lost, rest, later)
  sum = if_won.times(successes).add(if_lost.times(failures))
  Fraction { ..sum, denominator: sum.denominator.mul_int(successes + failures) }
}

fn model_best(counts: Counts, batches: [Slots]) -> Fraction {
  var best = Fraction.of(0, 1)
  size = batches.first() else return best
  for split in model_splits(counts.size, size) {
    value = model_value(counts, split, batches[1..])
    if value.compare(best) > 0 { best = value }
  }

  best
}

fn model_values(counts: Counts, batches: [Slots]) -> List<(List<Int>, Text)> {
  model_splits(counts.size, batches[0])
    .map(split => (split, model_value(counts, split, batches[1..]).exact()))
}

type FewSlots = Int where 1 <= it <= 5

test "every split's value matches the model" (
  small: SmallBeliefs,
  slots: FewSlots,
  sizes: SmallSizes,
) {
  set_time_limit(120s)
  counts = small.counts()
  batches = cut_into_batches(slots, sizes.sizes())
  expect exact_values(counts, batches) == model_values(counts, batches)
}

test "the largest counts stay exact" {
  counts: Counts = [(1 << 33, 1 << 33), ((1 << 33) - 1, 1 << 33), (1, 1 << 33)]
  expect exact_values(counts, [2, 2]) == model_values(counts, [2, 2])
}

test "batches of one have the values of choosing a post at a time" (
  small: SmallBeliefs,
  slots: FewSlots,
) {
  one_at_a_time = plan.values_if_next(small.beliefs(), slots)
  values = values_of_splits(small.beliefs(), slots, cut_into_batches(slots, [1]))
  expect values.size == one_at_a_time.size
  for style, value in one_at_a_time {
    expect values.has(SplitValue { split: Split {}.with_post(style), value })
  }
}
