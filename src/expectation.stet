// What "expected successes" means, for claims. None of this is built into the program.
//
// Claims only have whole numbers, so a chance is written as a weight over `certainty`, and an
// expectation as a worth over `certainty`.
import ./belief { Belief }
import ./tally { Slots, StyleIndex, Tally }

pub spec fn rising(first: Int, count: Int) -> Int {
  claim if first >= 1 { result >= 1 }

  if count <= 0 { 1 } else { rising(first, count - 1) * (first + count - 1) }
}

pub spec fn style_weight(belief: Belief, slots: Int, successes: Int, failures: Int) -> Int {
  used = successes + failures
  rising(belief.successes, successes) * rising(belief.failures, failures)
    * rising(belief.successes + belief.failures + used, slots - used)
}

pub spec fn weight_factor(beliefs: [Belief], slots: Slots, tally: Tally, style: StyleIndex) -> Int {
  if style >= beliefs.size { return 1 }
  style_weight(beliefs[style], slots, tally.successes[style], tally.failures[style])
}

// The chance that given posts have one particular sequence of results with this tally. The lemma
// `weights_follow_beliefs` shows that this formula is that chance.
pub spec fn weight(beliefs: [Belief], slots: Slots, tally: Tally) -> Int {
  weight_factor(beliefs, slots, tally, 0) * weight_factor(beliefs, slots, tally, 1)
    * weight_factor(beliefs, slots, tally, 2)
}

pub spec fn certainty(beliefs: [Belief], slots: Slots) -> Int {
  claim result >= 1

  weight(beliefs, slots, Tally {})
}

pub spec fn successes_in(tally: Tally) -> Int {
  tally.successes[0] + tally.successes[1] + tally.successes[2]
}

pub spec fn posts_in(tally: Tally) -> Int {
  successes_in(tally) + tally.failures[0] + tally.failures[1] + tally.failures[2]
}

// Adds up chance times successes over every way that the run can go on from this tally, if each
// choice is the best one.
pub spec fn best_worth(beliefs: [Belief], slots: Slots, tally: Tally) -> Int {
  decreases (slots - posts_in(tally), 1)

  if posts_in(tally) >= slots { return weight(beliefs, slots, tally) * successes_in(tally) }
  of_two = max(worth_if_next(beliefs, slots, tally, 0), worth_if_next(beliefs, slots, tally, 1))
  if beliefs.size < 3 { of_two } else { max(of_two, worth_if_next(beliefs, slots, tally, 2)) }
}

// The same, if this style runs next.
pub spec fn worth_if_next(beliefs: [Belief], slots: Slots, tally: Tally, style: StyleIndex) -> Int {
  decreases (slots - posts_in(tally), 0)

  if posts_in(tally) >= slots { return 0 }
  best_worth(beliefs, slots, tally.after_success(style))
    + best_worth(beliefs, slots, tally.after_failure(style))
}

// Bayes' rule: a post's two results share out the weight, in proportion to the successes and
// failures that its style has had so far, real and imagined.
pub proof fn weights_follow_beliefs(
  beliefs: [Belief],
  slots: Slots,
  tally: Tally,
  style: StyleIndex,
) {
  require style < beliefs.size, posts_in(tally) < slots

  spec successes = beliefs[style].successes + tally.successes[style]
  spec failures = beliefs[style].failures + tally.failures[style]
  spec before = weight(beliefs, slots, tally)
  spec won = weight(beliefs, slots, tally.after_success(style))
  spec lost = weight(beliefs, slots, tally.after_failure(style))
  claim won * (successes + failures) == before * successes
  claim won + lost == before

  style_weight_splits(beliefs[style], slots, tally.successes[style], tally.failures[style])
}

proof fn style_weight_splits(belief: Belief, slots: Int, successes: Int, failures: Int) {
  require successes >= 0, failures >= 0, successes + failures < slots

  spec posts = belief.successes + belief.failures + successes + failures
  spec before = style_weight(belief, slots, successes, failures)
  spec won = style_weight(belief, slots, successes + 1, failures)
  claim won * posts == before * (belief.successes + successes)
  claim won + style_weight(belief, slots, successes, failures + 1) == before

  rising_from_first(posts, slots - successes - failures)
}

proof fn rising_from_first(first: Int, count: Int) {
  require count >= 1

  claim rising(first, count) == first * rising(first + 1, count - 1)
}
