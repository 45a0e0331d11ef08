import ./examples { SmallBeliefs, beliefs_from_counts }

type FewSlots = Int where 1 <= it <= 7

test "two unknown styles and two slots" {
  advice = advise(beliefs_from_counts([(1, 1), (1, 1)]), 2)
  expect advice.next == 0 and advice.is_best(1)
  expect advice.expected().exact() == "13/12"
  expect advice.taking_turns.exact() == "1"
  expect advice.gain_over_taking_turns().exact() == "1/12"
}

test "turns go in the order of entry" {
  advice = advise(beliefs_from_counts([(1, 3), (1, 1), (3, 1)]), 4)
  expect advice.taking_turns.exact() == "7/4"
  expect advice.sticking.map(value => value.exact()) == ["1", "2", "3"]
  expect advice.next == 2
}

test "a lead that's too small for a float still decides" {
  many = 1 << 32
  advice = advise(beliefs_from_counts([(many - 1, 1), (many, 1)]), 1)
  expect advice.next == 1 and not advice.is_best(0)
}

test "the advice is never below taking turns or sticking" (small: SmallBeliefs, slots: FewSlots) {
  advice = advise(small.beliefs(), slots)
  expect advice.gain_over_taking_turns().numerator.sign() >= 0
  for value in advice.sticking { expect advice.expected().compare(value) >= 0 }
}

test "identical styles get equal values, and the first wins the tie" {
  twin = (each(1..4), each(1..4))
  other = each(0..3)
  var counts = [twin, twin, twin]
  counts[other] = (2, 3)
  first = if other == 0 { 1 } else { 0 }
  second = if other == 2 { 1 } else { 2 }

  advice = advise(beliefs_from_counts(counts), 6)
  expect advice.values_if_next[first] == advice.values_if_next[second]
  expect advice.sticking[first] == advice.sticking[second]
  expect advice.next != second
}
