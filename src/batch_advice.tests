import ./examples { SmallBeliefs, SmallCount, SmallSizes, beliefs_from_counts }

type FewSlots = Int where 1 <= it <= 8

fn BatchAdvice.splits(self) -> List<[u8; 3]> { @ranking.map(each => each.split.posts) }

test "two unknown styles and two batches of two" {
  advice = advise_in_batches(beliefs_from_counts([(1, 1), (1, 1)]), 4, [2])
  expect advice.batches == [2, 2]
  expect advice.splits() == [[2, 0, 0], [1, 1, 0], [0, 2, 0]] and advice.ties() == 2
  expect advice.by_style.expected().exact() == "13/6"
  expect advice.by_style.gain_over_taking_turns().exact() == "1/6"
  expect advice.cost.exact() == "1/9"
}

test "a tie goes to more posts for the first style, and then for the second" {
  advice = advise_in_batches(beliefs_from_counts([(1, 1), (2, 2), (3, 3)]), 2, [2])
  expect advice.splits() == [[2, 0, 0], [1, 1, 0], [1, 0, 1], [0, 2, 0], [0, 1, 1], [0, 0, 2]]
  expect advice.ties() == 5
}

test "a style's value is that of the best split that gives it a post" {
  advice = advise_in_batches(beliefs_from_counts([(1, 3), (1, 1), (3, 1)]), 3, [3])
  expect advice.by_style.values_if_next.map(value => value.exact()) == ["7/4", "2", "9/4"]
}

test "a lead that's too small for a float still decides" {
  many = 1 << 32
  advice = advise_in_batches(beliefs_from_counts([(many - 1, 1), (many, 1)]), 2, [2])
  expect advice.splits() == [[0, 2, 0], [1, 1, 0], [2, 0, 0]] and advice.ties() == 0
}

test "batches never expect less than turns or sticking, or more than single posts" (
  small: SmallBeliefs,
  slots: FewSlots,
  sizes: SmallSizes,
) {
  advice = advise_in_batches(small.beliefs(), slots, sizes.sizes())
  top = advice.ranking[0].value
  unbatched = advise(small.beliefs(), slots)
  expect advice.by_style.expected() == top
  expect top.compare(unbatched.taking_turns) >= 0
  for value in unbatched.sticking { expect top.compare(value) >= 0 }
  expect top.compare(unbatched.expected()) <= 0
  expect top.add(advice.cost).compare(unbatched.expected()) == 0
}

test "batches of one give the same advice, at no cost" (small: SmallBeliefs, slots: FewSlots) {
  advice = advise_in_batches(small.beliefs(), slots, [1])
  expect advice.by_style == advise(small.beliefs(), slots)
  expect advice.ranking[0].split.posts[advice.by_style.next] == 1
  expect advice.cost.exact() == "0"
}

test "identical styles can swap their shares of any split" (
  twin: (SmallCount, SmallCount),
  slots: FewSlots,
  sizes: SmallSizes,
) {
  (first, second) = each((0, 1), (0, 2), (1, 2))
  var counts = [(2, 3), (2, 3), (2, 3)]
  counts[first] = twin
  counts[second] = twin

  advice = advise_in_batches(beliefs_from_counts(counts), slots, sizes.sizes())
  expect advice.by_style.values_if_next[first] == advice.by_style.values_if_next[second]
  for ranked in advice.ranking {
    var swapped = copy ranked
    swapped.split.posts.swap(first, second)
    expect advice.ranking.has(swapped)
  }
}
