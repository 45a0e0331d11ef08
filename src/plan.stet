// Finds the best expected successes, by working backward over every tally.
//
// Any one sequence of results has a chance that depends only on its tally. Over a denominator that
// all tallies share, that chance is a whole number, which is called the tally's weight. A tally's
// worth is its weight times the successes that the whole run expects once it's there. So a post's
// worth is just the sum of the worths of its two results, and nothing is divided or rounded.
import big { Integer }
import ./belief { Belief, Beliefs }
import ./expectation { best_worth, certainty, rising, style_weight, worth_if_next }
import ./fraction { Fraction }
import ./tally { Slots, StyleIndex, Tally, all_tallies, is_possible }

// The worth of each tally that has a certain number of posts.
type Layer = Map<Tally, Integer>

// For each style, the successes to expect if it runs next and every later choice is the best one.
pub fn values_if_next(beliefs: Beliefs, slots: Slots) -> List<Fraction> {
  claim result.size == beliefs.size
  claim every style, value in result {
    value.numerator.value() == worth_if_next(beliefs, slots, Tally {}, style)
      and value.denominator.value() == certainty(beliefs, slots)
  }

  weights = Weights(beliefs, slots)
  var layer = last_layer(beliefs, slots, weights)
  for posts in reverse 1..slots {
    invariant is_right(layer, beliefs, slots) and is_complete(layer, beliefs.size, posts)

    layer = layer_before(beliefs, slots, layer, posts)
  }

  denominator = weights.of(Tally {})
  prove denominator.value() == certainty(beliefs, slots)
  var values = List<Fraction>()
  for style in 0..beliefs.size {
    values.push(Fraction { numerator: worth_of_running(layer, Tally {}, style), denominator })
  }

  values
}

spec fn is_right(layer: Layer, beliefs: [Belief], slots: Slots) -> Bool {
  every tally, worth in layer { worth.value() == best_worth(beliefs, slots, tally) }
}

spec fn is_complete(layer: Layer, style_count: Int, posts: Int) -> Bool {
  every tally: Tally {
    if is_possible(tally, style_count, posts) { layer.has(tally) }
  }
}

fn last_layer(beliefs: Beliefs, slots: Slots, weights: Weights) -> Layer {
  proved require weights.are_for(beliefs, slots)
  claim is_right(result, beliefs, slots) and is_complete(result, beliefs.size, slots)

  var layer = Layer()
  for tally in all_tallies(beliefs.size, slots) {
    layer[tally] = weights.of(tally).mul_int(tally.total_successes())
  }

  layer
}

fn layer_before(beliefs: Beliefs, slots: Slots, next: Layer, posts: Size) -> Layer {
  require posts < slots
  proved require is_right(next, beliefs, slots) and is_complete(next, beliefs.size, posts + 1)
  claim is_right(result, beliefs, slots) and is_complete(result, beliefs.size, posts)

  var layer = Layer()
  for tally in all_tallies(beliefs.size, posts) {
    of_two = larger(worth_of_running(next, tally, 0), worth_of_running(next, tally, 1))
    layer[tally] = if beliefs.size < 3 {
      of_two
    } else {
      larger(of_two, worth_of_running(next, tally, 2))
    }
  }

  layer
}

fn larger(take a: Integer, take b: Integer) -> Integer {
  if a.compare(b) >= 0 { a } else { b }
}

fn worth_of_running(next: Layer, tally: Tally, style: StyleIndex) -> Integer {
  proved require next.has(tally.after_success(style)) and next.has(tally.after_failure(style))

  success = next.get(tally.after_success(style)) else panic("a layer has every tally")
  failure = next.get(tally.after_failure(style)) else panic("a layer has every tally")
  success.add(failure)
}

// A tally's weight has a factor for each style, which is `factors[style][successes][failures]`.
pub type Weights { factors: List<List<List<Integer>>> }

pub spec fn Weights.are_for(self, beliefs: [Belief], slots: Slots) -> Bool {
  @factors.size == beliefs.size and every style, rows in @factors {
    rows.size == slots + 1 and every successes, row in rows {
      row.size == slots - successes + 1 and every failures, factor in row {
        factor.value() == style_weight(beliefs[style], slots, successes, failures)
      }
    }
  }
}

pub fn Weights.new(beliefs: Beliefs, slots: Slots) -> Weights {
  claim result.are_for(beliefs, slots)

  Weights {
    factors: beliefs.map(belief => List.filled_by(slots + 1, successes => {
      List.filled_by(slots - successes + 1, failures => factor(belief, slots, successes, failures))
    })),
  }
}

pub fn Weights.of(self, tally: Tally) -> Integer {
  of_two = @factor(tally, 0).mul(@factor(tally, 1))
  if @factors.size < 3 { of_two } else { of_two.mul(@factor(tally, 2)) }
}

fn Weights.factor(self, tally: Tally, style: StyleIndex) -> read Integer {
  @factors[style][tally.successes[style]][tally.failures[style]]
}

// The last part makes up the denominator for the slots that this style didn't use.
fn factor(belief: Belief, slots: Slots, successes: Int, failures: Int) -> Integer {
  claim result.value() == style_weight(belief, slots, successes, failures)

  used = successes + failures
  rising_product(belief.successes, successes)
    .mul(rising_product(belief.failures, failures))
    .mul(rising_product(belief.posts() + used, slots - used))
}

// The product of `count` consecutive numbers, from `first` up.
fn rising_product(first: Int, count: Size) -> Integer {
  claim result.value() == rising(first, count)

  var product = Integer.from_int(1)
  for step in 0..count { product = product.mul_int(first + step) }
  product
}
