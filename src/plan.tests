import ./examples { SmallBeliefs, beliefs_from_counts }

fn exact_values(counts: [(Int, Int)], slots: Slots) -> List<Text> {
  values_if_next(beliefs_from_counts(counts), slots).map(value => value.exact())
}

test "cases that were worked by hand" {
  expect exact_values([(2, 1), (1, 3)], 1) == ["2/3", "1/4"]

  // The first post expects 1/2. The second stays after a success (2/3), or else switches (1/2).
  expect exact_values([(1, 1), (1, 1)], 2) == ["13/12", "13/12"]
}

test "an unknown style is worth trying only if there's time to use what's learned" {
  short = values_if_next(beliefs_from_counts([(55, 45), (1, 1)]), 1)
  long = values_if_next(beliefs_from_counts([(55, 45), (1, 1)]), 10)
  expect short[0].compare(short[1]) > 0
  expect long[0].compare(long[1]) < 0
}

// The model is the textbook recursion over every sequence of results, with no weights or tallies.
fn model_value(counts: [(Int, Int)], slots: Int, style: Int) -> Fraction {
  (successes, failures) = counts[style]
  var won = copy counts, lost = copy counts
  won[style] = (successes + 1, failures)
  lost[style] = (successes, failures + 1)
  if_won = model_best(won, slots - 1).add(Fraction.of(1, 1))
  if_lost = model_best(lost, slots - 1)
  sum = if_won.times(successes).add(if_lost.times(failures))
  Fraction { ..sum, denominator: sum.denominator.mul_int(successes + failures) }
}

fn model_best(counts: [(Int, Int)], slots: Int) -> Fraction {
  var best = Fraction.of(0, 1)
  if slots == 0 { return best }
  for style in 0..counts.size {
    value = model_value(counts, slots, style)
    if value.compare(best) > 0 { best = value }
  }

  best
}

fn model_values(counts: [(Int, Int)], slots: Int) -> List<Text> {
  List.filled_by(counts.size, style => model_value(counts, slots, style).exact())
}

type FewSlots = Int where 1 <= it <= 4

test "the values match the textbook recursion" (small: SmallBeliefs, slots: FewSlots) {
  counts = small.counts()
  expect exact_values(counts, slots) == model_values(counts, slots)
}

test "the largest counts stay exact" {
  counts = [(1 << 33, 1 << 33), ((1 << 33) - 1, 1 << 33), (1, 1 << 33)]
  expect exact_values(counts, 3) == model_values(counts, 3)
}
