// Why styles with the same belief get the same value. These are only proofs.
import ./belief { Beliefs }
import ./expectation { best_worth, posts_in, successes_in, weight, worth_if_next }
import ./tally { Slots, StyleIndex, Tally }

pub proof fn twins_are_worth_the_same(
  beliefs: Beliefs,
  slots: Slots,
  a: StyleIndex,
  b: StyleIndex,
) {
  require a < beliefs.size, b < beliefs.size, beliefs[a] == beliefs[b]
  claim worth_if_next(beliefs, slots, Tally {}, a) == worth_if_next(beliefs, slots, Tally {}, b)

  mirrored_choices_agree(beliefs, slots, a, b, Tally {}, Tally {}, a)
}

spec fn swapped(style: StyleIndex, a: StyleIndex, b: StyleIndex) -> StyleIndex {
  if style == a { b } else if style == b { a } else { style }
}

// Whether one tally is the other with the results of styles a and b exchanged.
spec fn are_mirrored(tally: Tally, mirror: Tally, a: StyleIndex, b: StyleIndex) -> Bool {
  every style in 0..3 {
    mirror.successes[swapped(style, a, b)] == tally.successes[style]
      and mirror.failures[swapped(style, a, b)] == tally.failures[style]
  }
}

proof fn mirrored_totals_agree(
  beliefs: Beliefs,
  slots: Slots,
  a: StyleIndex,
  b: StyleIndex,
  tally: Tally,
  mirror: Tally,
) {
  require a < beliefs.size, b < beliefs.size, beliefs[a] == beliefs[b]
  require are_mirrored(tally, mirror, a, b)
  claim posts_in(tally) == posts_in(mirror) and successes_in(tally) == successes_in(mirror)
  claim weight(beliefs, slots, tally) == weight(beliefs, slots, mirror)
}

proof fn mirrored_tallies_agree(
  beliefs: Beliefs,
  slots: Slots,
  a: StyleIndex,
  b: StyleIndex,
  tally: Tally,
  mirror: Tally,
) {
  require a < beliefs.size, b < beliefs.size, beliefs[a] == beliefs[b]
  require are_mirrored(tally, mirror, a, b)
  claim best_worth(beliefs, slots, tally) == best_worth(beliefs, slots, mirror)
  decreases (slots - posts_in(tally), 1)

  if posts_in(tally) < slots {
    mirrored_choices_agree(beliefs, slots, a, b, tally, mirror, 0)
    mirrored_choices_agree(beliefs, slots, a, b, tally, mirror, 1)
    mirrored_choices_agree(beliefs, slots, a, b, tally, mirror, 2)
  }
}

proof fn mirrored_choices_agree(
  beliefs: Beliefs,
  slots: Slots,
  a: StyleIndex,
  b: StyleIndex,
  tally: Tally,
  mirror: Tally,
  style: StyleIndex,
) {
  require a < beliefs.size, b < beliefs.size, beliefs[a] == beliefs[b]
  require are_mirrored(tally, mirror, a, b), posts_in(tally) < slots

  spec other = swapped(style, a, b)
  claim worth_if_next(beliefs, slots, tally, style) == worth_if_next(beliefs, slots, mirror, other)

  decreases (slots - posts_in(tally), 0)

  mirrored_totals_agree(beliefs, slots, a, b, tally, mirror)
  mirrored_tallies_agree(
    beliefs,
    slots,
    a,
    b,
    tally.after_success(style),
    mirror.after_success(other),
  )
  mirrored_tallies_agree(
    beliefs,
    slots,
    a,
    b,
    tally.after_failure(style),
    mirror.after_failure(other),
  )
}
