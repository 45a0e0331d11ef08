// Finds the best expected successes, by working backward over every tally.
//
// Any one sequence of results has a chance that depends only on its tally. Over a denominator that
// all tallies share, that chance is a whole number, which is called the tally's weight. A tally's
// worth is its weight times the successes that the whole run expects once it's there. So a post's
// worth is just the sum of the worths of its two results, and nothing is divided or rounded.
import big { Integer }
import ./belief { Belief, Beliefs }
import ./fraction { Fraction }
import ./tally { Slots, StyleIndex, Tally, all_tallies }

// The worth of each tally that has a certain number of posts.
type Layer = Map<Tally, Integer>

// For each style, the successes to expect if it runs next and every later choice is the best one.
pub fn values_if_next(beliefs: Beliefs, slots: Slots) -> List<Fraction> {
  weights = Weights(beliefs, slots)
  var layer = last_layer(weights, beliefs.size, slots)
  for posts in reverse 1..slots { layer = layer_before(layer, beliefs.size, posts) }

  var values = List<Fraction>()
  for style in 0..beliefs.size {
    values.push(Fraction {
      numerator: worth_of_running(layer, Tally {}, style),
      denominator: weights.of(Tally {}),
    })
  }

  values
}

fn last_layer(weights: Weights, style_count: Int, slots: Slots) -> Layer {
  var layer = Layer()
  for tally in all_tallies(style_count, slots) {
    layer[tally] = weights.of(tally).mul_int(tally.total_successes())
  }

  layer
}

fn layer_before(next: Layer, style_count: Int, posts: Size) -> Layer {
  var layer = Layer()
  for tally in all_tallies(style_count, posts) {
    var best = worth_of_running(next, tally, 0)
    for style in 1..style_count {
      worth = worth_of_running(next, tally, style)
      if worth.compare(best) > 0 { best = worth }
    }

    layer[tally] = best
  }

  layer
}

fn worth_of_running(next: Layer, tally: Tally, style: StyleIndex) -> Integer {
  success = next.get(tally.after_success(style)) else panic("a layer has every tally")
  failure = next.get(tally.after_failure(style)) else panic("a layer has every tally")
  success.add(failure)
}

// A tally's weight has a factor for each style, which is `factors[style][successes][failures]`.
type Weights { factors: List<List<List<Integer>>> }

fn Weights.new(beliefs: Beliefs, slots: Slots) -> Weights {
  Weights {
    factors: beliefs.map(belief => List.filled_by(slots + 1, successes => {
      List.filled_by(slots - successes + 1, failures => factor(belief, slots, successes, failures))
    })),
  }
}

fn Weights.of(self, tally: Tally) -> Integer {
  var weight = Integer.from_int(1)
  for style, factors in @factors {
    weight = weight.mul(factors[tally.successes[style]][tally.failures[style]])
  }

  weight
}

// The last part makes up the denominator for the slots that this style didn't use.
fn factor(belief: Belief, slots: Slots, successes: Int, failures: Int) -> Integer {
  used = successes + failures
  rising_product(belief.successes, successes)
    .mul(rising_product(belief.failures, failures))
    .mul(rising_product(belief.posts() + used, slots - used))
}

// The product of `count` consecutive numbers, from `first` up.
fn rising_product(first: Int, count: Size) -> Integer {
  var product = Integer.from_int(1)
  for step in 0..count { product = product.mul_int(first + step) }
  product
}
