// The exact chance that each style really has the highest success rate.
//
// A belief with s successes and f failures says that the rate is distributed like the s-th lowest
// of s + f - 1 uniform random draws. When all the styles' draws are sorted together, every order
// is equally likely, so the chance is found by counting the orders in which a style's rate is last.
import big { Integer }
import ./belief { Belief, Beliefs }
import ./fraction { Fraction, divide_exactly }

pub fn chances_of_being_best(beliefs: Beliefs) -> List<Fraction> {
  claim result.size == beliefs.size
  claim twins_agree(beliefs, result)

  var chances = List<Fraction>()
  for style, belief in beliefs {
    // Long records take a while, so a style's twin reuses its answer.
    twin = beliefs[..style].find(belief)
    chances.push(if twin is some(earlier) { chances[earlier] } else { chance_of(beliefs, style) })
  }

  chances
}

spec fn twins_agree(beliefs: [Belief], chances: [Fraction]) -> Bool {
  every a in 0..min(beliefs.size, chances.size) {
    every b in 0..a {
      if beliefs[a] == beliefs[b] { chances[a] == chances[b] }
    }
  }
}

fn chance_of(beliefs: Beliefs, style: Size) -> Fraction {
  var rivals: List<Belief> = copy beliefs
  own = rivals.remove(style)
  if rivals.size == 1 {
    chance_over_one(own, rivals[0])
  } else {
    chance_over_two(own, rivals[0], rivals[1])
  }
}

fn chance_over_one(own: Belief, rival: Belief) -> Fraction {
  var orders = Orders(own, draws(rival)), wins = Integer.from_int(0)
  for below in rival.successes..=draws(rival) { wins = wins.add(orders.with_below(below)) }
  Fraction { numerator: wins, denominator: orders.total() }
}

fn chance_over_two(own: Belief, first: Belief, second: Belief) -> Fraction {
  rival_draws = draws(first) + draws(second)
  var own_orders = Orders(own, rival_draws), wins = Integer.from_int(0)
  var first_orders = Orders(first, draws(second)), second_orders = Orders(second, draws(first))

  // This counts the orders of the rivals' draws that have both rates among the lowest `below`.
  var both_below = Integer.from_int(0)
  for below in first.successes + second.successes..=rival_draws {
    // The new ones are those in which the higher of the two rates is exactly at that place.
    both_below = both_below.add(first_orders.with_below(below - first.successes))
    both_below = both_below.add(second_orders.with_below(below - second.successes))
    wins = wins.add(own_orders.with_below(below).mul(both_below))
  }

  Fraction { numerator: wins, denominator: own_orders.total().mul(first_orders.total()) }
}

fn draws(belief: Belief) -> Size { belief.posts() - 1 }

// Counts the ways to interleave a style's draws with some others, by how many of the others are
// below its rate. Each count comes from the one before, and only the latest is kept, since a long
// record has many counts of many digits.
type Orders { belief: Belief, others: Size, below: Size, count: Integer }

fn Orders.new(belief: Belief, others: Size) -> Orders {
  Orders { belief, others, below: 0, count: interleavings(belief.failures - 1, others) }
}

fn Orders.total(self) -> Integer { interleavings(draws(@belief), @others) }

// This is interleavings(successes - 1, below) times interleavings(failures - 1, others - below).
fn Orders.with_below(edit self, below: Size) -> Integer {
  require below >= @below

  if below > @others { return Integer.from_int(0) }
  while @below < below {
    above = @others - @below
    grown = @count.mul_int(@belief.successes + @below).mul_int(above)
    @count =
      divide_exactly(grown, Integer.from_int(@below + 1).mul_int(@belief.failures - 1 + above))
    @below += 1
  }

  @count
}

// The ways to merge two rows of these sizes while keeping each in order: a binomial coefficient.
fn interleavings(left: Size, right: Size) -> Integer {
  var ways = Integer.from_int(1)
  for taken in 1..=min(left, right) {
    ways = divide_exactly(ways.mul_int(max(left, right) + taken), Integer.from_int(taken))
  }

  ways
}
